# densest
This Stet package finds the busiest group in a network, such as the people who call each other most or the accounts that trade most among themselves. It's for analysts who need an answer that they can defend, so the answer is exact, and is proved to be the best one.

You give it a graph whose edges have whole-number weights. It returns the *densest* set of nodes, which is the one with the most edge weight per node. It can also divide the rest of the graph into layers of falling density, rank the separate groups in those layers, and extract the part that backs up a finding about a node.

## Finding the densest set
Run this in your program's folder, where DIR is the folder that holds this package. It takes a minute or two the first time.

    stet add DIR graphs/densest

Then put this in src/main.stet, and run it with `stet run src/main.stet`.

```stet
import graphs/densest { Edge }

fn main() {
  // A triangle with a tail. Node 4 has no edges.
  edges = [
    Edge { a: 0, b: 1, weight: 3 },
    Edge { a: 1, b: 2, weight: 2 },
    Edge { a: 2, b: 0, weight: 2 },
    Edge { a: 2, b: 3 },  // The weight is 1 unless you give one.
  ]

  best = densest.find(5, edges)
  Console.print("{best.nodes} at {best.density}")  // [0, 1, 2] at 7/3

  around = densest.find(5, edges, forced: [4])
  Console.print("{around.nodes} at {around.density}")  // [0, 1, 2, 4] at 7/4

  // [0, 1, 2] at 7/3, then [3] at 1, then [4] at 0
  for layer in densest.layers(5, edges) { Console.print("{layer.nodes} at {layer.density}") }
}
```
demo/main.stet does the same for nodes that have names. To try it, run `stet run demo/main.stet` in this folder.

| Call | What it returns |
|-|-|
| `find(node_count, edges, forced = [])` | The densest set that has all the forced nodes, as a `Layer`. If several tie, it's their union. |
| `layers(node_count, edges, forced = [])` | That set, then the densest set of the nodes that are left, and so on until none are. |
| `knots(node_count, edges, forced = [])` | Every connected part of every layer, as a ranked list of `Knot`s. |
| `extract(node_count, edges, chosen, limit = none)` | The chosen nodes' knots, the knots that those link to, and so on, as one `Extract`. With a limit, it's trimmed to at most that many nodes. |

A `Layer` has its `nodes` in ascending order, its `weight`, which includes its edges to earlier layers, and its `density`. That's a `Fraction` in lowest terms, with `numerator`, `denominator`, `is_below(other)` and `to_float()`.

Nodes are numbered from 0. Edges are undirected, repeated ones add up, and one from a node to itself counts once. Each call fails with a `Problem` if a node isn't in the graph, a weight is negative, or the weights add up to more than 2^63 - 1. `find` also fails on a graph with no nodes, and `extract` if no nodes are chosen or its limit leaves nothing.

## Knots and extracts
One layer can hold groups that have nothing to do with each other. Two nodes are in the same *knot* when a path of edges of positive weight joins them without leaving their layer.

```stet
import graphs/densest { Edge }

fn main() {
  // A heavy pair that node 2 hangs on, and two unrelated pairs that share a layer.
  edges = [
    Edge { a: 0, b: 1, weight: 20 },
    Edge { a: 1, b: 2, weight: 7 },
    Edge { a: 3, b: 4, weight: 6 },
    Edge { a: 5, b: 6, weight: 6 },
  ]

  // [0, 1] at 10, [3, 4] at 3, [5, 6] at 3, and then [2] at 0, which hangs on knot 0 by 7
  for knot in densest.knots(7, edges) {
    Console.print("{knot.nodes} at {knot.own_density}")
    for link in knot.links { Console.print("  hangs on knot {link.knot} by {link.weight}") }
  }

  hanging = densest.extract(7, edges, chosen: [2])
  Console.print("{hanging.nodes} at {hanging.density}")  // [0, 1, 2] at 9

  // [0, 1] at 10, without [2]
  short = densest.extract(7, edges, chosen: [2], limit: 2)
  Console.print("{short.nodes} at {short.density}, without {short.left_out}")

  pair = densest.extract(7, edges, chosen: [3])
  Console.print("{pair.nodes} at {pair.density}")  // [3, 4] at 3

  best = densest.find(7, edges, forced: [3])
  Console.print("{best.nodes} at {best.density}")  // [0, 1, 2, 3] at 27/4
}
```

**Choose a node** to see the group that it's in, and what that group hangs on. Choosing doesn't change the layers. **Force a node** when the answer has to include it, and you want the densest set that does. That changes the layers, and may give you a far-off dense set plus your node, as it does for node 3 above.

| A `Knot`'s field | What it holds |
|-|-|
| `nodes`, `layer` | Its nodes in ascending order, and its layer's position, from 0. |
| `own_weight`, `own_density` | The weight of the edges with both ends in it, and that divided by its size. |
| `links` | A `Link` for each knot of an earlier layer that it shares positive weight with. A link has that `knot`'s position in the list, from 0, and the total `weight` between the two. They're in ascending order of position. |
| `weight`, `density` | Its own weight plus its links', and that divided by its size. |

Knots are ranked by own density, highest first. Ties go to the earlier layer, and then to the knot with the lowest node. So a link may point further down the list.

An `Extract` has its `nodes` in ascending order, the `weight` of all the edges among them, and its `density`. Its `left_out` lists the chosen nodes that a limit left out, ascending and each once.

### Limiting an extract
Give a `limit` if an extract could be too large to hand over. That's the most nodes that it may have. The extract is then trimmed in these steps:

1. If it fits, nothing more is left out.
2. Otherwise, of its knots that none of its remaining knots links to, the lowest-ranked one is left out.
3. That may free a knot of any rank, so it starts again from step 1.

Holding a chosen node doesn't protect a knot. Knots go whole, and none is put back to fill spare room, so one large knot can leave an extract well short of its limit. If even the extract's highest-ranked knot is too large, the call fails with `:limit_too_low`.

A `Limit` is an Int from 0 up. So a negative one, like a negative `node_count`, panics in your own code before the call.

## What is proved
These rules are proved for every input.

- **Every call ends,** without a panic or an overflow. It fails just when one of the reasons above applies, and its `Problem` names a fault that the input really has. NOTES.md says which comes first if there are several.
- **Each layer is the densest** set of the nodes that were left, or the union of those that tie. For the first layer, which `find` returns, only sets that have every forced node count.
- **The layers divide the graph.** Every node is in exactly one, their weights and densities are exact, and the densities strictly fall.
- **The knots divide the layers.** Every node is in exactly one knot, and each knot's nodes, weights, densities, links and rank are as described above. Every edge's weight is counted exactly once. Without forced nodes, each knot is exactly as dense as its layer.
- **An extract has just the knots that it should.** Those are the chosen nodes' knots and all that their links lead to, less any that the steps for a limit leave out. It never has part of a knot, or a knot without those that it links to. Its weight and density are exact, and it lists just the chosen nodes that it lacks.
- **A limit is kept.** An extract never has more nodes than its limit, and one that was trimmed is short of it by less than one of the knots that it lost. A limit that the extract already meets changes nothing. Raising or removing a limit never takes a node out, or gets the call refused.

The layers are also checked on every call, in linear time, and that check is proved to pass.

## What is only tested
- **An extract stands by itself.** If you keep only its nodes, renumbered in order, and the edges among them, you get the same knots, with the same weights and densities. Layers and links are renumbered too. This is tested on generated graphs, with and without limits.
- **Messages are worded correctly.** Tests cover the wording of each `Problem`, and how a `Fraction` is printed or turned into a float.
- **Common graphs are quick.** Tests limit the processor time for large paths, trees, ladders, grids and repeating patterns, and for graphs with very many knots. Other graphs may be slower.

The tests also compare all four calls with a slow model that tries every set, on small graphs.

Nothing is proved about memory. A graph that's too large for it stops the program, and doesn't give a `Problem`. Each node takes about 70 bytes even if it has no edges, or about 230 in `knots` and `extract`, so number your nodes without large gaps, as the demo does.

## Using the proofs in your program
`stet add` proves only some of the claims again on your machine, and `stet prove deps` proves them all. `stet add` also counts some guards and loops as unproved, and says that claims may rule those out. To use the claims that do, write `claim never panics` and `claim terminates` on your function that calls the package. A program that says `must not panic` or `must terminate` can't use it yet.

## Speed
bench/main.stet gave these times on one core, for a million nodes. Its memory peaked at 900 MB.

| Graph | Edges | `find` | `layers` |
|-|-:|-:|-:|
| Paths and trees, with no repeated edges | 1 million | up to 0.6 s | up to 2.6 s |
| A full grid, with weight 1 across and 10 down | 2 million | 0.9 s | 0.9 s |
| A ladder of three heavy rails, with rungs of weight 1 | 1.7 million | 2.1 s | 2.2 s |
| Full square grids, with unit or random weights | 2 million | up to 12 s | up to 25 s |
| Random, with weights | 5 million | 18 s | 18 s |
| With hubs, like a social network | 5 million | 26 s | 31 s |
| Paths with repeated or extra edges, a ladder with heavy rungs, and a fan | up to 2 million | up to 33 s | up to 33 s |
| A long, thin ribbon of even density | 3 million | 59 s | 60 s |
| A grid of unit weights, with a random 1% of its edges missing | 2 million | **107 s** | **109 s** |
| Each node joined to two of the 60 before it, by weights from 1,000,000 to 1,000,099 | 2 million | **195 s** | **195 s** |

Another machine may take half as long. `knots` and `extract` run `layers`, and then need up to about a second more for a million nodes, even if each is a knot. A limit added less than half a second, with nearly a million knots left out.

**Some graphs can still take minutes.** They're large and of nearly even density, with many cycles and no short way across, so that weight has to flow a long way by many routes. At about a million nodes, allow minutes for:
- Grids and other lattices that have gaps or small differences in weight. That includes a grid that's heavier one way, once some of its edges are missing.
- Networks where each newcomer joins a few recent nodes, and other long ribbons.

The time for such a graph can depend on how it's numbered and listed, and it grows faster than the graph does. From half a million nodes to four million, a ladder with heavy rungs, a fan and a path with repeated edges took 7 to 14 times as long, so those take minutes too at that size.

Full grids that have one weight across and another down take a few seconds at a million nodes. So do most ladders of heavy rails with light rungs, but some take half a minute, especially with forced nodes.

## Working on the package
The package tests candidate densities with minimum cuts, in whole numbers throughout. To check a change, run `stet prove --thorough`, and then `stet test --thorough --scripts`.

- tests/ has the tests of the four calls: worked examples, the slow model and generated graphs. A module's own tests are in the .tests file beside it.
- test/ has the scripts that check large graphs and limit their processor time, which only run with `--scripts`.
- bench/ has the benchmark, and makes the large graphs that the tests use too.

The benchmark takes a number of nodes, and one of the shapes in bench/shapes.stet. Without a shape, it times them all.

    stet build bench/main.stet -o tmp/bench
    tmp/bench 100000 grid

| To read | See |
|-|-|
| The claims | densest.stet and proved.stet |
| What a right answer is | input.stet, layer.stet, knot.stet and extract.stet |
| How the layers are found | search.stet |
| How a minimum cut is found | cut.stet and its parts in flow/, with its terms in trial.stet |
| How the layers are checked | evidence.stet |
| How the knots are found and ranked | ranking.stet and partition.stet |
| How an extract is gathered and trimmed | gathering.stet |
| The longer proofs | proofs/, where each file names the module that it's part of |
| The terms and lemmas that proofs share | lists.stet, node_set.stet, sums.stet and fraction.stet |
| A file's code without its proofs | `stet doc FILE --code` |
