# Notes

## Open questions about the spec
None.

## Rules that must always hold
1. Each layer is the densest set of the nodes that were left, or the union of those that tie. For the first layer, only sets that have all the forced nodes count.
2. A density is exactly the set's weight divided by its size, and forced nodes count toward that size. A later layer's weight includes its edges to the layers before it.
3. Every node is in exactly one layer, and the layers' densities strictly fall.
4. A valid input always gets an answer, with no panic or hang, unless it's an extract whose limit leaves nothing. An invalid one is always refused, and the refusal names a fault that it really has.
5. Every node is in exactly one knot. A knot is all in one piece, and no positive weight joins two knots of one layer.
6. Every edge's weight is counted exactly once, in a knot's own weight or in a link.
7. Without forced nodes, each knot's density is exactly its layer's.
8. An extract stands by itself. Keeping only its nodes, renumbered in order, and the edges among them gives the same knots for those nodes, with the same weights and densities.
9. An extract never has more nodes than its limit. A limit only leaves out whole knots, only while the extract is over it, and never one that a remaining knot links to. Raising or removing a limit never takes a node out.
10. Each chosen node is either in the extract or listed as left out, and never both.

## Other rules
- A graph with no nodes has no layers and no knots.
- There's no limit on a graph's size.
- Forced or chosen nodes can be given in any order, and one that's given twice counts once.
- If the input has several faults, the first bad edge is reported, then the total weight, and then the first bad forced or chosen node. Within an edge, `a` comes first, then `b`, and then its weight. Only after all of those does `find` report a graph with no nodes, or `extract` an empty choice, which it does even if the graph has no nodes. A limit that leaves nothing comes last.
