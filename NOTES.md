# Notes

## Open questions about the spec
- **What is "the incoming order"?** It's taken to be the numbers that the graph came with: 0, 1, 2 and so on.
- **When is a node "open"?** From the step at which it or its first neighbor is placed, through the step at which it's placed itself. That's the usual wavefront, so a lone node counts as 1. Some tools leave out the node that's being placed.
- **Does "backward reach" count the node itself?** Not here, so a graph with no links has a profile of 0. Some tools add 1 for each node.
- **Is the best ordering chosen for each piece, or for the whole graph?** For the whole graph, so one method numbers all of the pieces. That can spoil a piece that was already good: a star of 101 nodes with its hub in the middle, beside a scrambled path, gets a bandwidth of 99, where choosing for each piece would give 50.
- **Must a sweep begin and finish exactly at its pair?** Not here: as in the textbooks, each sweep is fixed at just one of the two (see below). Fixing both would make it a different method.
- **How long may the search for a pair go on?** It stops after 20 moves, so that no shape of graph can make it slow. Meshes and random graphs have needed 9 at most. A ring with tails of growing lengths can use a move for each tail. At a million nodes, the limit saves it about a minute, but its bandwidth was up to 31% wider.

## Rules that must always hold
1. No node is lost or repeated: an ordering has each node exactly once.
2. I can always get back: the inverse restores the original order, and the data that I rearranged.
3. I never get a worse order than I gave, and no candidate is better than the one I get, on the measure that I chose.
4. If nothing beats my order, I get it back unchanged, even on a tie.
5. Each measure that's reported is what I'd get by counting it myself from my links.
6. A link to a node that doesn't exist is refused, and never dropped silently.
7. Every graph gets an answer: no call hangs or panics, unless I give it a size or an index that isn't valid, or a profile is too large for an Int.
8. No shape of graph makes the search slow: each piece is only searched a fixed number of times.

## Other rules
- If the two sweeps tie, and both beat the incoming order, reverse Cuthill-McKee wins. The other measures never break a tie.
- A sweep keeps each piece together, and puts the pieces in the order of their lowest nodes. A node with no links is a piece of its own.
- The search for a piece's pair begins at its node with the fewest neighbors. Of the nodes that are farthest from there, it tries the lowest of each degree, for the five lowest degrees. It keeps the one with the deepest levels, then the narrowest, then the first, and moves there if that's deeper than where it was, up to 20 times. Of the last two nodes, the one with the narrower levels is the end, and on a tie the far one is.
- Sloan's sweep begins exactly at a pair's first node, and reverse Cuthill-McKee finishes exactly at its second. Each sweep's other end may be some other node.
- Sloan's weights are fixed at the ones that he recommends: 1 for distance, and 2 for the nodes that a step would open.
- Where a sweep ranks two nodes the same, it takes the lower number first (before reversing, for Cuthill-McKee). So the same graph always gets the same ordering.
