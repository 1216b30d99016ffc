# Notes

## Open questions about the spec
None.

## Rules that must always hold
1. No node is lost or repeated: an ordering has each node exactly once, whichever candidate it is.
2. I can always get back: the inverse restores the original order, and the data that I rearranged.
3. None of the candidates (four, or seven when I hold nodes) is better than the one I get, on the measure that I chose. I never get a worse order than I gave, unless mine doesn't have the held nodes in their places.
4. If my order has any held nodes in their places, and nothing beats it on my measure, I get it back unchanged, even on a tie, whatever the other two measures are.
5. Each measure that's reported, for any candidate, is what I'd get by counting it myself from all of my links, including those of held nodes.
6. A link to a node that doesn't exist is refused, and never dropped silently. So is a held node that doesn't exist, or is listed twice.
7. Every graph gets an answer: no call hangs or panics, unless I give it a size or an index that isn't valid, or a profile is too large for an Int.
8. No shape of graph makes the search slow: each piece is only searched a fixed number of times. Time stays in proportion to the graph's size, however many pieces it has, and however many nodes are held.
9. Inside the piece-by-piece ordering, no piece does worse on my measure than it would in its own order or in either sweep's. When I hold nodes, the pieces are those of the graph that's left.
10. The held nodes are exactly where I asked, in my order, and no other node is held, even if it's a hub.
11. When I get a new numbering, no candidate that ties with it on my measure does better on the other two. For bandwidth, those are profile and then wavefront. For profile, they're wavefront and then bandwidth. For wavefront, they're profile and then bandwidth.
12. The ordering, the method and the measures that I get all belong to the same candidate.
13. My program can prove an ordering's size from the graph's, and a list's from the one that I rearranged, so it can be released under `must only panic explicitly`. That needs every `proved require` here to call only spec functions, all the way down.

## Other rules
- The incoming order is the numbering that the graph came with: 0, 1, 2 and so on. When nodes are held, the incoming candidate has them in their places, and the free nodes from the lowest to the highest.
- A node is open from the step at which it or its first neighbor is placed, through the step at which it's placed itself. So a lone node counts as 1.
- Backward reach doesn't count the node itself, so a graph with no links has a profile of 0.
- Piece by piece, each piece takes the order that does best on the chosen measure, counted for that piece alone: its own (its nodes from the lowest to the highest, with no others between them), its reverse Cuthill-McKee order or its Sloan order. A tie goes to the first of those.
- For the whole graph, a tie on all three measures goes to the incoming order, then to reverse Cuthill-McKee, then to Sloan, and then to piece by piece. When nodes are held, those four are followed by outward, then inward, and then both ways.
- If my numbering doesn't have the held nodes in their places, the incoming candidate is a new numbering too. So the other two measures settle its ties, as they do any candidate's.
- The other measures never break a tie between one piece's three orders.
- Reverse Cuthill-McKee, Sloan and piece by piece keep each piece together, and put the pieces in the order of their lowest nodes. Outward, inward and both ways may mix them. A node with no links is a piece of its own.
- The search for a piece's pair begins at its node with the fewest neighbors. Of the nodes that are farthest from there, it tries the lowest of each degree, for the five lowest degrees. It keeps the one with the deepest levels, then the narrowest, then the first, and moves there if that's deeper than where it was. It stops after 20 moves. Of the last two nodes, the one with the narrower levels is the end, and on a tie the far one is.
- Two sweeps use the pair, and each is fixed at just one end of it: Sloan's begins exactly at the first node, and reverse Cuthill-McKee finishes exactly at the second. Each sweep's other end may be some other node.
- Sloan's weights are fixed at the ones that he recommends: 1 for distance, and 2 for the nodes that a step would open.
- Where a sweep ranks two nodes the same, it takes the lower number first (before reversing, for Cuthill-McKee). So the same graph always gets the same ordering.
- When nodes are held, the first four candidates order the free nodes just as they would the graph that's left without the held nodes and their links. So a piece chooses its order without counting its links to held nodes.
- Outward begins a queue with the first list in order, leaving out its hubs. Each node of the queue adds its free neighbors that aren't there yet, by the fewest free neighbors and then the lowest number. The free nodes are placed in that order, and those never reached follow in the reverse Cuthill-McKee candidate's order. A free hub is swept like any other node.
- Inward is the same sweep, begun with the last list read backwards, and places what it reaches in reverse. Those never reached go before, in the reverse Cuthill-McKee candidate's order.
- Both ways makes outward's sweep from the whole first list, hubs included, and then inward's from the whole last list, hubs included, over the free nodes that are still unplaced. So a piece of the graph that's left goes with the first list if both reach it. Those never reached go between, in the reverse Cuthill-McKee candidate's order.
- A hub has 16 neighbors or more, and over half of them have at most a quarter as many as it has. That's counted in the whole graph, whatever is held, without repeats or loops.
- Held lists are refused for their earliest fault, reading the first list and then the last. A repeat is at fault where it appears again.
