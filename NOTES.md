# Notes

## Open questions about the spec
None.

## Rules that must always hold
1. No set that has my forced nodes is denser than the one that I'm given, and that one has them all.
2. The density that I'm told is exactly the set's weight divided by its size. A later layer's weight includes its edges to the layers before it.
3. When several sets tie for densest, I get their union.
4. Each later layer is the densest part of what was left, with ties united in the same way.
5. Every node is in exactly one layer, and the layers' densities strictly fall.
6. A valid graph always gets an answer, with no refusal, panic or hang, and an invalid one never does. The one exception is an extract whose limit leaves nothing of it, which is refused.
7. A refusal names a fault that my input really has.
8. Every node is in exactly one knot, and every edge's weight is counted exactly once, in a knot's own weight or in a link.
9. A knot is all in one piece, and no positive weight joins two knots of one layer.
10. Without forced nodes, each knot's density is exactly its layer's.
11. An extract stands by itself. If I keep only its nodes, renumbered in order, and the edges among them, I get the same knots for those nodes, with the same weights and densities.
12. An extract never has more nodes than its limit, and has each knot whole or not at all.
13. A limit never adds a node, and one that the extract already meets changes nothing.
14. Each chosen node is either in the extract or listed as left out, and never both.
15. A knot is left out only while the extract is over its limit, and never while a remaining knot links to it.
16. Raising a limit never takes a node out of the extract.

## Other rules
- A graph with no nodes has no layers and no knots.
- There's no limit on a graph's size.
- Forced nodes all go in the first layer, and count toward its size.
- Forced or chosen nodes can be given in any order, and one that's given twice counts once.
- Knots are ranked by own density, highest first. Ties go to the earlier layer, and then to the knot with the lowest node.
- Without a limit, an extract has the chosen nodes' knots, and those that their links lead to, however many links away. It has nothing else.
- The chosen nodes that were left out are listed in ascending order, each once.
- If the input has several faults, the first bad edge is reported, then the total weight, and then the first bad forced node. Within an edge, `a` comes first, then `b`, and then its weight. `find` only says that there are no nodes if nothing else is wrong.
- `extract` reports the first bad edge, then the total weight, then the first bad chosen node, and then an empty choice, even if the graph has no nodes. A limit that leaves nothing comes after all of those.
