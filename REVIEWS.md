# Reviews

## 2027-01-07, at bd7b723
**No bug found.** Measures below are (bandwidth, profile, wavefront).

### For the owner to decide
Both of these follow the written rules, but could hurt a user.

1. **Holding a hub whose neighbors are close together can give 100 times the bandwidth.** Take a disc-shaped mesh of 100 rings of 16 nodes. Node 1 + 16r + k is at place k of ring r, and is linked to those beside it in its ring and to place k of the next ring. Node 0 is the center, and is linked to all of ring 0. With the center held last, `reorder_holding` for bandwidth gives (1600, 26560, 18). Numbering the rings from the outside in has a bandwidth of 16. With rings of 15, the same call finds that order, and gives (15, 22317, 16). The difference is that 16 neighbors make the center a hub, and outward and inward leave hubs out.

   README.md's advice to choose another measure doesn't cure it. Number the same disc from the rim in (node v becomes 1601 - v, and the center stays 0), hold the center first, and ask for profile. That gives (1600, 50023, 33), where rings from the inside out have (16, 25480, 17). Should a sweep from a held hub be tried too?
2. **A ground node that's already last keeps a scrambled numbering.** This is the open question in NOTES.md. Take case 8 of the ticket on ties, but give place k the number 77k mod 1800, and the ground node the number 1800. Hold it last, and ask for bandwidth. The numbering comes back unchanged with (1800, 1108115, 1005), though Sloan has (1800, 47215, 32). Those are the very figures that the ticket complains of, but SPEC.md asks for this answer. Should the other measures settle this tie too?

### What was tried
All of it went through a separate program that added the package with `stet add`.
- 53,214 cases were compared with a separate Python version of the rules in README.md and NOTES.md, and none differed. That covered the hubs, the pairs, both sweeps, every candidate's measures and the winner, for each goal, with and without holding. The cases were every graph of up to 5 nodes with up to one node held at each end, 20,000 graphs of up to 70 nodes (random links, trees, meshes, rings, repeated pieces, added hubs, and held lists both in and out of place), and four rings with tails, made to run the search up to and past its 20 moves.
- In those cases, `arrange` and `restore` were checked on texts, as was `arrange_matrix` below 15 nodes, and `renumbered` with the inverse.
- The empty graph, the largest and smallest Ints as nodes, held lists with two faults, bad orderings and a ragged table each did what README.md says. So did its two examples.
- 18 large cases of up to a million nodes all finished, including a clique, a hypercube, a power-law graph, a million repeats of one link, and meshes with a ground node, half their nodes or all of them held. A scrambled band of width 5 and a scrambled square of side 1000 got those bandwidths back. The slowest call took 25 seconds, for three million random links.
- The scrambled mesh and the random graph took three to four times as long as README.md says, while the 200,000 small pieces took about the same. test/large.stet took 100 seconds.

## 2027-01-07, at 5f6018c
**No bug found.** This is a second review of the same code, which looked where the first didn't.

### For the owner to decide
These follow the written rules too, but could hurt a user. The two questions above are still open.

1. **Holding the ends of two separate parts can spoil one of them.** Take the paths 0 - 1 - … - 999 and 1000 - 1001 - … - 1999. Hold 999 first, and 1000 last. For every measure, `reorder_holding` gives (999, 2995, 3). Turning each path round has (1, 1998, 2). No hub is involved. Outward turns only the first path, and inward only the second. Should a candidate sweep from both lists?
2. **A wide tree gets 25 times the profile that it needs, and holding its hubs doubles that.** Link each node v from 1 to 10100 to (v - 1) / 100, rounded down, which makes a root with 100 branches of 100 leaves. For every measure, `reorder` gives (9900, 500051, 100). Putting each branch just after its leaves, and the root last, has (10000, 20000, 3). README.md's example, `last: hubs(graph)`, holds the 100 branches and gives (10100, 1005050, 101). The node to hold is the root, which gives (10001, 20001, 3) for profile, but `hubs` doesn't list it. Should README.md say that holding the hubs can do worse than a plain `reorder`?
3. **`hubs` doesn't list a ground node with few links, though it misleads both sweeps.** Take a mesh of 2000 rows of 5, with no diagonals, whose place k has the number 77k mod 10000. Link node 10000 to places 0, 1000, … 9000. `hubs` is empty, and `reorder` for profile gives (6011, 575224, 131). Holding node 10000 last gives (10000, 59965, 7), so the cure exists, but the user has to find the node. Should README.md say so?

### What was tried
The calls came from separate programs that added the package with `stet add`.
- 31 graphs with a known good numbering were each scrambled in 8 ways. They included finite element meshes with several unknowns for each point or with higher-order elements, a tube, a torus, trees, several parts with held interfaces, and ground nodes. Every result's measures equaled a recount. Plain meshes got at most 1.9 times the known figure on the chosen measure. The large gaps all came with a ground node or with separate held parts.
- 3,000 random graphs of up to 500 nodes were reordered, with and without holding, and the 6,000 results were fed back in. Each came back unchanged or strictly better, and `unmoved` equaled the first call's measures. A second call can help: in another 1,000 graphs it lowered the profile of 191, by up to 15%.
- The helpers are only proved for Ints, so `arrange` was tried on floats (with NaN and -0), bytes, Bools, optionals, records, borrowed text and frozen values. All were right. So were a sparse matrix product in the new numbering, 24 tasks sharing a graph, and a graph and an ordering whose input lists were edited afterwards.
- In a built program, each call that takes an ordering panicked for a size that was one too small or too large, as README.md says, and so did a negative size. The demo's charts were right.
- Eight shapes were timed at three sizes, up to four million nodes or 40 million links, including ten ground nodes at once, a wide tree, and a graph with thousands of different degrees. Four times the size took at most about 10 times as long, and about 4 times the memory. Holding took at most 1.6 times as long as `reorder`.
- README.md's times held here: 1.8 seconds for the scrambled mesh, and 7.0 for the random links. A build of test/large.stet ran in 41 seconds. The code hasn't changed, so the slow times above were probably that machine's.
- A caller's `stet prove deps` and `stet release` passed, and so did `stet publish`. Two things could bother a caller who writes proofs, though neither changes an answer:
  - `stet publish` warns that claims in src/sloan.stet use the proofs folder, so programs that trust the package will have to prove the claims that they rely on. It also notes that there's no LICENSE file.
  - Under `must only panic explicitly`, a caller's release couldn't prove the size in `sloan(graph).arrange(items)`, given `items.size == graph.node_count`, until the caller tested it. The same went for `reverse_cuthill_mckee`, but not for `reorder` or `reorder_holding`. That may be a limit of the prover.
