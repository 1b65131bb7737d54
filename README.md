# densest
A Stet package that finds the set of a graph's nodes with the most edge weight per node, exactly, and divides the rest into layers of falling density. It tests candidate densities with minimum cuts, in whole numbers throughout.

Add it to your program, where DIR is this folder:

    stet add DIR graphs/densest

```stet
import graphs/densest { Edge }

fn main() {
  // A triangle with a tail. Node 4 has no edges.
  edges = [
    Edge { a: 0, b: 1, weight: 3 },
    Edge { a: 1, b: 2, weight: 2 },
    Edge { a: 2, b: 0, weight: 2 },
    Edge { a: 2, b: 3 },  // The weight is 1 unless you give one.
  ]

  best = densest.find(5, edges)
  Console.print("{best.nodes} at {best.density}")  // [0, 1, 2] at 7/3

  around = densest.find(5, edges, forced: [4])
  Console.print("{around.nodes} at {around.density}")  // [0, 1, 2, 4] at 7/4

  // [0, 1, 2] at 7/3, then [3] at 1, then [4] at 0
  for layer in densest.layers(5, edges) { Console.print("{layer.nodes} at {layer.density}") }
}
```
demo/main.stet does the same for nodes that have names.

| Call | What it returns |
|-|-|
| `find(node_count, edges, forced = [])` | The densest set that has all the forced nodes, as a `Layer`. If several tie, it's their union. |
| `layers(node_count, edges, forced = [])` | That set, then the densest set of the nodes that are left, and so on until none are. |

A `Layer` has its `nodes` in ascending order, its `weight`, which includes its edges to earlier layers, and its `density`. That's a `Fraction` in lowest terms, with `numerator`, `denominator`, `is_below(other)` and `to_float()`.

Nodes are numbered from 0. Edges are undirected, repeated ones add up, and one from a node to itself counts once. Both calls fail with a `Problem` if a node isn't in the graph, a weight is negative, or the weights add up to more than 2^63 - 1. `find` also fails on a graph with no nodes.

## What you can rely on
**These rules are proved,** for `find` and `layers` on every input.
- A valid graph gets an answer: the call ends, and doesn't panic or overflow.
- A call fails only for the reasons above, and such input never gets an answer. The `Problem` names a fault that the input really has, and it's the first in the order that NOTES.md gives.
- The first layer has every forced node, and no set that has them all is denser.
- Each later layer is the densest set of the nodes that were left, counting its edges to the earlier layers.
- Any set that ties with a layer is part of it.
- Each layer's weight is right, and its density is exactly that weight divided by its size.
- `layers` puts every node in exactly one layer, and the densities strictly fall, with or without forced nodes.

The proofs don't say how long a call takes or how much memory it needs. A graph that's too large for memory stops the program, and doesn't give a `Problem`. Each node takes about 70 bytes even if it has no edges, so number your nodes without large gaps, as the demo does. Each answer is also checked as it's made, in linear time, against the flows that the search leaves. That check is proved to pass.

**These are only tested:** the wording of each `Problem`, how a `Fraction` is printed or turned into a float, and speed. There are limits on processor time for six paths and trees of 500,000 nodes, five long graphs with cycles of 200,000, and sixteen random patterns of 150,000. Other graphs may be slower.

The tests also compare the package with trying every set, on all simple graphs of five nodes and on random weighted ones of up to nine. They run it on sixteen shapes of 50,000 nodes, with and without forced nodes, and with weights that add up to exactly the limit.

`stet add` takes about half a minute the first time. It proves only some of the claims again on your machine, and `stet prove deps` proves them all. It counts 3 guards and 7 loops as unproved, and says that claims may rule those out. To use the claims that do, write `claim never panics` and `claim terminates` on your function that calls the package. A program that says `must not panic` or `must terminate` can't use it yet.

| To read | See |
|-|-|
| The claims, and the terms that they use | densest.stet, layer.stet and input.stet |
| Why an answer that passes the check is right | evidence.stet and its parts in proofs/ |
| Why the flow ends in a minimum cut | cut.stet, its parts and trial.stet |
| Why the search ends and passes the check | search.stet and its parts |
| A file's code without its proofs | `stet doc FILE --code` |

## Speed
bench/main.stet gave these times on one core, for a million nodes. Its memory peaked at 850 MB.

| Graph | Edges | `find` | `layers` |
|-|-:|-:|-:|
| Random, with weights | 5 million | 15 s | 15 s |
| With hubs, like a social network | 5 million | 22 s | 26 s |
| Grids | 2 million | up to 7 s | up to 17 s |
| Paths and trees, with no repeated edges | 1 million | up to 0.5 s | up to 2.6 s |
| Paths with repeated or extra edges, a ladder and a fan | up to 2 million | up to 33 s | up to 35 s |
| A long, thin ribbon of even density | 3 million | 39 s | 38 s |

Long graphs of nearly even density are the slowest, since weight has to flow from end to end. From half a million nodes to four million, a ladder, a fan and a path with repeated edges took 7 to 14 times as long.
