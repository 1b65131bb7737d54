# Notes

## Open questions about the spec
- **Can a weight be negative?** "Whole number" is read as 0 or more, and a negative weight is refused. With negative weights the problem is NP-hard, and a minimum cut can't solve it.
- **What do forced nodes do to the layers?** They all go in the first layer, which is the densest set that has them, and they count toward its size. The spec promises full coverage and falling densities only without forced nodes, but on this reading both hold with them too.
- **Should a very large graph be refused?** The spec gives no limit, so none is set, and a graph that doesn't fit in memory stops the program. The alternative is a limit that the caller passes, with a `Problem` for going over it.

## Rules that must always hold
1. No set that has my forced nodes is denser than the one that I'm given, and that one has them all.
2. The density that I'm told is exactly the set's weight divided by its size. A later layer's weight includes its edges to the layers before it.
3. When several sets tie for densest, I get their union.
4. Each later layer is the densest part of what was left, with ties united in the same way.
5. Every node is in exactly one layer, and the layers' densities strictly fall.
6. A valid graph always gets an answer, with no refusal, panic or hang, and an invalid one never does.
7. A refusal names a fault that my input really has.

## Other rules
- A graph with no nodes has no layers.
- Forced nodes can be given in any order, and one that's given twice counts once.
- If the input has several faults, the first bad edge is reported, then the total weight, and then the first bad forced node. Within an edge, `a` comes first, then `b`, and then its weight. `find` only says that there are no nodes if nothing else is wrong.
