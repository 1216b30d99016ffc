# Reviews

## 2027-01-07, at bd7b723
**No bug found.** Measures below are (bandwidth, profile, wavefront).

### For the owner to decide
Both of these follow the written rules, but could hurt a user.

1. **Holding a hub whose neighbors are close together can give 100 times the bandwidth.** Take a disc-shaped mesh of 100 rings of 16 nodes. Node 1 + 16r + k is at place k of ring r, and is linked to those beside it in its ring and to place k of the next ring. Node 0 is the center, and is linked to all of ring 0. With the center held last, `reorder_holding` for bandwidth gives (1600, 26560, 18). Numbering the rings from the outside in has a bandwidth of 16. With rings of 15, the same call finds that order, and gives (15, 22317, 16). The difference is that 16 neighbors make the center a hub, and outward and inward leave hubs out.

   README.md's advice to choose another measure doesn't cure it. Number the same disc from the rim in (node v becomes 1601 - v, and the center stays 0), hold the center first, and ask for profile. That gives (1600, 50023, 33), where rings from the inside out have (16, 25480, 17). Should a sweep from a held hub be tried too?
2. **A ground node that's already last keeps a scrambled numbering.** This is the open question in NOTES.md. Take case 8 of the ticket on ties, but give place k the number 77k mod 1800, and the ground node the number 1800. Hold it last, and ask for bandwidth. The numbering comes back unchanged with (1800, 1108115, 1005), though Sloan has (1800, 47215, 32). Those are the very figures that the ticket complains of, but SPEC.md asks for this answer. Should the other measures settle this tie too?

### What was tried
All of it went through a separate program that added the package with `stet add`.
- 53,214 cases were compared with a separate Python version of the rules in README.md and NOTES.md, and none differed. That covered the hubs, the pairs, both sweeps, every candidate's measures and the winner, for each goal, with and without holding. The cases were every graph of up to 5 nodes with up to one node held at each end, 20,000 graphs of up to 70 nodes (random links, trees, meshes, rings, repeated pieces, added hubs, and held lists both in and out of place), and four rings with tails, made to run the search up to and past its 20 moves.
- In those cases, `arrange` and `restore` were checked on texts, as was `arrange_matrix` below 15 nodes, and `renumbered` with the inverse.
- The empty graph, the largest and smallest Ints as nodes, held lists with two faults, bad orderings and a ragged table each did what README.md says. So did its two examples.
- 18 large cases of up to a million nodes all finished, including a clique, a hypercube, a power-law graph, a million repeats of one link, and meshes with a ground node, half their nodes or all of them held. A scrambled band of width 5 and a scrambled square of side 1000 got those bandwidths back. The slowest call took 25 seconds, for three million random links.
- The scrambled mesh and the random graph took three to four times as long as README.md says, while the 200,000 small pieces took about the same. test/large.stet took 100 seconds.
