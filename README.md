# densest
A Stet package that finds the set of a graph's nodes with the most edge weight per node, exactly, and divides the rest into layers of falling density. It also ranks the separate knots in those layers, and extracts the part around a node. It tests candidate densities with minimum cuts, in whole numbers throughout.

Add it to your program, where DIR is this folder:

    stet add DIR graphs/densest

```stet
import graphs/densest { Edge }

fn main() {
  // A triangle with a tail. Node 4 has no edges.
  edges = [
    Edge { a: 0, b: 1, weight: 3 },
    Edge { a: 1, b: 2, weight: 2 },
    Edge { a: 2, b: 0, weight: 2 },
    Edge { a: 2, b: 3 },  // The weight is 1 unless you give one.
  ]

  best = densest.find(5, edges)
  Console.print("{best.nodes} at {best.density}")  // [0, 1, 2] at 7/3

  around = densest.find(5, edges, forced: [4])
  Console.print("{around.nodes} at {around.density}")  // [0, 1, 2, 4] at 7/4

  // [0, 1, 2] at 7/3, then [3] at 1, then [4] at 0
  for layer in densest.layers(5, edges) { Console.print("{layer.nodes} at {layer.density}") }
}
```
demo/main.stet does the same for nodes that have names.

| Call | What it returns |
|-|-|
| `find(node_count, edges, forced = [])` | The densest set that has all the forced nodes, as a `Layer`. If several tie, it's their union. |
| `layers(node_count, edges, forced = [])` | That set, then the densest set of the nodes that are left, and so on until none are. |
| `knots(node_count, edges, forced = [])` | Every connected part of every layer, as a ranked list of `Knot`s. |
| `extract(node_count, edges, chosen, limit = none)` | The chosen nodes' knots, the knots that those link to, and so on, as one `Extract`. With a limit, it's cut down to at most that many nodes. |

A `Layer` has its `nodes` in ascending order, its `weight`, which includes its edges to earlier layers, and its `density`. That's a `Fraction` in lowest terms, with `numerator`, `denominator`, `is_below(other)` and `to_float()`.

Nodes are numbered from 0. Edges are undirected, repeated ones add up, and one from a node to itself counts once. Each call fails with a `Problem` if a node isn't in the graph, a weight is negative, or the weights add up to more than 2^63 - 1. `find` also fails on a graph with no nodes, and `extract` if no nodes are chosen or its limit leaves nothing.

## Knots and extracts
One layer can hold groups that have nothing to do with each other. Two nodes are in the same *knot* when a path of edges of positive weight joins them without leaving their layer.

```stet
import graphs/densest { Edge }

fn main() {
  // A heavy pair that node 2 hangs on, and two unrelated pairs that share a layer.
  edges = [
    Edge { a: 0, b: 1, weight: 20 },
    Edge { a: 1, b: 2, weight: 7 },
    Edge { a: 3, b: 4, weight: 6 },
    Edge { a: 5, b: 6, weight: 6 },
  ]

  // [0, 1] at 10, [3, 4] at 3, [5, 6] at 3, and then [2] at 0, which hangs on knot 0 by 7
  for knot in densest.knots(7, edges) {
    Console.print("{knot.nodes} at {knot.own_density}")
    for link in knot.links { Console.print("  hangs on knot {link.knot} by {link.weight}") }
  }

  hanging = densest.extract(7, edges, chosen: [2])
  Console.print("{hanging.nodes} at {hanging.density}")  // [0, 1, 2] at 9

  // [0, 1] at 10, without [2]
  short = densest.extract(7, edges, chosen: [2], limit: 2)
  Console.print("{short.nodes} at {short.density}, without {short.left_out}")

  pair = densest.extract(7, edges, chosen: [3])
  Console.print("{pair.nodes} at {pair.density}")  // [3, 4] at 3

  best = densest.find(7, edges, forced: [3])
  Console.print("{best.nodes} at {best.density}")  // [0, 1, 2, 3] at 27/4
}
```

**Choose a node** to see the group that it's in, and what that group hangs on. Choosing doesn't change the layers. **Force a node** when the answer has to include it, and you want the densest set that does. That changes the layers, and may give you a far-off dense set plus your node, as it does for node 3 above.

| A `Knot`'s field | What it holds |
|-|-|
| `nodes`, `layer` | Its nodes in ascending order, and its layer's position, from 0. |
| `own_weight`, `own_density` | The weight of the edges with both ends in it, and that divided by its size. |
| `links` | A `Link` for each knot of an earlier layer that it shares positive weight with. A link has that `knot`'s position in the list, from 0, and the total `weight` between the two. They're in ascending order of position. |
| `weight`, `density` | Its own weight plus its links', and that divided by its size. |

Knots are ranked by own density, highest first. Ties go to the earlier layer, and then to the knot with the lowest node. So a link may point further down the list.

An `Extract` has its `nodes` in ascending order, the `weight` of all the edges among them, and its `density`. Its `left_out` lists the chosen nodes that a limit left out, ascending and each once.

**Give a limit** if an extract could be too large to hand over. That's the most nodes that it may have, as a `Limit`, which is an Int from 0 up. While an extract is over it, the lowest-ranked of its knots that none of its remaining knots links to is left out. That may free a knot of any rank, so they're all looked at again each time. It stops as soon as it fits, and what remains still stands by itself. Holding a chosen node doesn't protect a knot, and none is put back to fill spare room. Knots go whole, so one large knot can still leave an extract well short of its limit. If even its top knot is too large, the call fails with `:limit_too_low`. A negative limit isn't a `Limit`, so like a negative `node_count`, it panics in your own code before the call.

## What you can rely on
**These rules are proved,** on every input.
- Each of the four calls ends, with an answer or a `Problem`. It doesn't panic or overflow.
- A call fails only for the reasons above, and always does when one applies. The `Problem` names a fault that the input really has. If there are several, it's the first in the order that NOTES.md gives.
- The first layer, which is what `find` returns, has every forced node, and no set that has them all is denser.
- Each later layer is the densest set of the nodes that were left, counting its edges to the earlier layers.
- When several sets tie to be the next layer, that layer is their union. For the first layer, only sets that have every forced node count.
- Each layer's weight is right, and its density is exactly that weight divided by its size.
- `layers` puts every node in exactly one layer, and the densities strictly fall, with or without forced nodes.
- `knots` puts every node in exactly one knot, which is part of the layer that it names. A knot is all in one piece, and no positive weight joins two knots of one layer.
- Each knot's weights, densities, links and rank are as described above, and every edge's weight is counted exactly once, in an own weight or a link.
- Without forced nodes, each knot's density is exactly its layer's.
- Without a limit, an extract has the chosen nodes' knots, all that their links lead to, and nothing else.
- With a limit, it loses just the knots that "Give a limit" says it does. The limit is refused if the extract's highest-ranked knot doesn't fit, and not otherwise.
- An extract never has more nodes than its limit. It has each knot whole or not at all, and never without those that it links to. Its weight and density are right.
- An extract that's been cut down is short of its limit by less than one of the knots that it lost.
- A limit never adds a node, and one that the extract already meets changes nothing. Raising a limit never takes a node out, or gets the call refused.
- Each chosen node is either in the extract or listed as left out, and never both. No other node is listed.

The proofs don't say how long a call takes or how much memory it needs. A graph that's too large for memory stops the program, and doesn't give a `Problem`. Each node takes about 70 bytes even if it has no edges, or about 230 in `knots` and `extract`, so number your nodes without large gaps, as the demo does. The layers are also checked as they're made, in linear time, against the flows that the search leaves. That check is proved to pass.

**These are only tested.**
- An extract stands by itself. If you keep only its nodes, renumbered in order, and the edges among them, you get the same knots, with the same weights and densities. Layers and links are renumbered too. That's tried on random graphs of up to 60 nodes, with every limit and with none, and on twenty shapes of 300 with none.
- The wording of each `Problem`, and how a `Fraction` is printed or turned into a float.
- Speed. There are limits on processor time for six paths and trees of 500,000 nodes, five long graphs with cycles of 200,000, and sixteen random patterns of 150,000. `knots` and `extract` have them for five graphs of 200,000, and an extract with a limit for two. All four calls have them for six ladders with light rungs and grids that are heavier one way, of up to a million nodes, and `layers` for 24 more that are drawn at random. Other graphs may be slower.

The tests also compare the package with trying every set, on all simple graphs of five nodes and on random weighted ones of up to nine. They run `find` and `layers` on twenty shapes of 50,000 nodes, with and without forced nodes, and with weights that add up to exactly the limit.

`stet add` takes a minute or two the first time. It proves only some of the claims again on your machine, and `stet prove deps` proves them all. It counts 4 guards and 10 loops as unproved, and says that claims may rule those out. To use the claims that do, write `claim never panics` and `claim terminates` on your function that calls the package. A program that says `must not panic` or `must terminate` can't use it yet.

| To read | See |
|-|-|
| The claims, and the terms that they use | densest.stet, proved.stet, layer.stet, knot.stet, extract.stet, partition.stet and input.stet |
| Why an answer that passes the check is right | evidence.stet and its parts in proofs/ |
| Why the flow ends in a minimum cut | cut.stet, its parts and trial.stet |
| Why the search ends and passes the check | search.stet and its parts |
| Why the knots and extracts are right | partition.stet, ranking.stet, gathering.stet and their parts |
| A file's code without its proofs | `stet doc FILE --code` |

## Speed
bench/main.stet gave these times on one core, for a million nodes. Its memory peaked at 900 MB.

| Graph | Edges | `find` | `layers` |
|-|-:|-:|-:|
| Paths and trees, with no repeated edges | 1 million | up to 0.6 s | up to 2.6 s |
| A full grid, with weight 1 across and 10 down | 2 million | 0.9 s | 0.9 s |
| A ladder of three heavy rails, with rungs of weight 1 | 1.7 million | 2.1 s | 2.2 s |
| Full square grids, with unit or random weights | 2 million | up to 12 s | up to 25 s |
| Random, with weights | 5 million | 18 s | 18 s |
| With hubs, like a social network | 5 million | 26 s | 31 s |
| Paths with repeated or extra edges, a ladder with heavy rungs, and a fan | up to 2 million | up to 33 s | up to 33 s |
| A long, thin ribbon of even density | 3 million | 59 s | 60 s |
| A grid of unit weights, with a random 1% of its edges missing | 2 million | **107 s** | **109 s** |
| Each node joined to two of the 60 before it, by weights from 1,000,000 to 1,000,099 | 2 million | **195 s** | **195 s** |

Another machine may take half as long. `knots` and `extract` run `layers`, and then need up to about a second more for a million nodes, even if each is a knot. A limit added less than half a second, with nearly a million knots left out.

**Some graphs can still take minutes.** They're large and of nearly even density, with many cycles and no short way across, so that weight has to flow a long way by many routes. At about a million nodes, allow minutes for:
- Grids and other lattices that have gaps or small differences in weight. That includes a grid that's heavier one way, once some of its edges are missing.
- Networks where each newcomer joins a few recent nodes, and other long ribbons.

The time for such a graph can depend on how it's numbered and listed, and it grows faster than the graph does. From half a million nodes to four million, a ladder with heavy rungs, a fan and a path with repeated edges took 7 to 14 times as long, so those take minutes too at that size.

Full grids that have one weight across and another down took at most 4 s, in each of some 300 sizes and listings of up to a million nodes. Ladders of two to four heavy rails with light rungs mostly took a second or two. The slowest of some 550 took 11 s for half a million nodes, and 33 s for 900,000, both with forced nodes.
