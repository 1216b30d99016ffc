# Notes

## Rules that must always hold
1. No node is lost or repeated: an ordering has each node exactly once, whichever candidate it is.
2. I can always get back: the inverse restores the original order, and the data that I rearranged.
3. I get the best candidate, and nothing moves unless that helps. No candidate is better on the measure that I chose. If my order has any held nodes in their places and nothing beats it on that measure, I get it back unchanged, whatever the other two measures are. When I get a new numbering, no candidate that ties with it on my measure does better on the other two, taken in the order that README.md gives.
4. What's reported is true. The ordering, the method and the measures that I get all belong to the same candidate. Each measure, for any candidate, is what I'd get by counting it myself from all of my links, including those of held nodes.
5. A link to a node that doesn't exist is refused, and never dropped silently. So is a held node that doesn't exist, or is listed twice.
6. Every graph gets an answer: no call hangs or panics, unless I give it a size or an index that isn't valid, or a profile is too large for an Int.
7. No shape of graph makes the search slow: each piece is only searched a fixed number of times. Time stays in proportion to the graph's size, however many pieces it has, and however many nodes are held.
8. Inside the piece-by-piece ordering, no piece does worse on my measure than it would in its own order or in either sweep's. When I hold nodes, the pieces are those of the graph that's left.
9. The held nodes are exactly where I asked, in my order, and no other node is held, even if it's a hub.
10. My program can prove an ordering's size from the graph's, and a list's from the one that I rearranged, so it can be released under `must only panic explicitly`. That needs every `proved require` here to read only fields and spec functions, all the way down.

## Other rules
- The search for a piece's pair begins at its node with the fewest neighbors. Of the nodes that are farthest from there, it tries the lowest of each degree, for the five lowest degrees. It keeps the one with the deepest levels, then the narrowest, then the first, and moves there if that's deeper than where it was. It stops after 20 moves. Of the last two nodes, the one with the narrower levels is the end, and on a tie the far one is.
- Two sweeps use the pair, and each is fixed at just one end of it: Sloan's begins exactly at the first node, and reverse Cuthill-McKee finishes exactly at the second. Each sweep's other end may be some other node.
- Sloan's weights are fixed at the ones that he recommends: 1 for distance, and 2 for the nodes that a step would open.
- Where a sweep ranks two nodes the same, it takes the lower number first (before reversing, for Cuthill-McKee). So the same graph always gets the same ordering.
- Outward, inward and both ways may mix the nodes of different pieces, and they sweep a free hub like any other node.
