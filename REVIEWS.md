# Reviews

## 2027-01-08, at 77176b4
I found one bug, of speed, and no wrong answer.

### Bug: a ladder with light rungs takes minutes, where seconds would do
**Input.** Two or three long chains with nearly equal weights, side by side, joined by edges of weight 1. The nodes are numbered and the edges listed a rung at a time, as a log of a few parties over time would give them. Call `densest.find(node_count, rails(node_count, width))`.

```stet
fn rails(node_count: Int, width: Int) -> List<Edge> {
  var edges = List<Edge>(), x = 1
  for a in 0..node_count {
    if a >= width {
      x = x * 48271 % 2147483647
      edges.push(Edge { a, b: a - width, weight: 1_000_000 + x % 100 })
    }

    if a % width > 0 { edges.push(Edge { a, b: a - 1, weight: 1 }) }
  }

  edges
}
```

**What's right.** The answer in a few seconds. The package itself takes no longer on the very same graph if it's numbered and listed a rail at a time: rename each node `a` to `a % width * (node_count / width) + a / width`, and sort the edges by `(a, b)`. Renaming without sorting is still slow. README.md does say that other graphs may be slower, but it gives 33 s for a ladder of a million nodes.

**What it did.** It gave the same size and density both ways, but took 80 to 250 times as long. These are single runs of a `stet build`, with up to three at once on four cores.

| Width | Nodes | Edges | `find` | `find`, a rail at a time | Answer |
|-:|-:|-:|-:|-:|-|
| 3 | 240,000 | 399,997 | **429 s** | 1.7 s | all the nodes, at 240009024881/240000 |
| 2 | 480,000 | 719,998 | **239 s** | 2.6 s | 479,979 nodes, at 480001006285/479979 |
| 2 | 240,000 | 359,998 | 101 s | 0.9 s | all the nodes, at 30001248119/30000 |
| 2 | 60,000 | 89,998 | 17 s | 0.2 s | all the nodes, at 30000499493/30000 |

`layers` took 91 s on the third row, and `knots` and `extract` both run `layers`. At 120,000 nodes, widths of 2, 3 and 4 each took over 45 s with rungs of weight 1 or 10 in some order of the edges, and about a second at most with rungs of 0, 1,000 or 1,000,000. Ten rails, numbered and listed at random, took 0.6, 2.5, 15 and 43 s in `knots` for 25,000, 50,000, 100,000 and 200,000 nodes.

### For the owner to decide
- **A limit can drop a tight group that had room.** This is the open question in NOTES.md, and it behaves as described there. With the edges 0-1:20, 1-2:7, 2-3:2 and 3-4:6, node 3 and a limit of 4 give [0, 1], where the ticket's words give [0, 1, 3, 4]. Node 3 is listed as left out.
- **A caller can't catch a graph that's too large, or a negative limit.** A `node_count` of 2^50 with no edges, as raw ids might give, stopped the program for lack of memory. A limit of -1 panicked in the caller. README.md warns of both.
- **A program that says `must not panic` can't call the package.** That's still as README.md says: `stet prove` reports that `find` may panic.
- **Large grids can take far longer than README.md's 17 s.** With a million nodes and four runs at once, `knots` took 102 s on a grid of unit weights with 1% of its edges missing, and 138 s with it numbered at random. I don't count that as a bug, since I haven't shown that seconds would do.

### What I tried
All of it went through a separate program that added the package with `stet add`.
- 65,896 calls of all four functions, on 6,000 random graphs of up to nine nodes, against a model of my own that tries every set. They had ties, loops, repeated edges, zero weights, totals of exactly 2^63 - 1, repeated forced and chosen nodes, and every limit. All agreed.
- 600 extracts from graphs of 60 to 600 nodes, nearly all with a limit. Each matched the model's cutting of the package's knots, and the 478 that weren't refused stood by themselves.
- Empty graphs, several faults at once, extreme numbers, and both examples in README.md.
- The time of 67 more shapes at 200,000 nodes, in order and shuffled, some with forced nodes, and of twelve of them at a million. Apart from the rails, none took over 18 s at 200,000.

## 2027-01-08, at 6f77a32
This second review looked where the first didn't. I found one more bug of speed, which may be akin to the ladder's, and no wrong answer.

### Bug: a full grid that's heavier one way takes minutes, where seconds would do
**Input.** A plain grid, listed row by row, whose edges weigh 1 across and `heavy` down. Nothing in it is random, and no edge is missing. Call `densest.find(width * height, grid(width, height, heavy))`.

```stet
fn grid(width: Int, height: Int, heavy: Int) -> List<Edge> {
  var edges = List<Edge>()
  for a in 0..width * height {
    if a % width > 0 { edges.push(Edge { a, b: a - 1, weight: 1 }) }
    if a >= width { edges.push(Edge { a, b: a - width, weight: heavy }) }
  }

  edges
}
```

**What's right.** All the nodes, in seconds. The package takes only that long on the very same edges after `edges.sort_by_int(edge => -edge.weight)`, with no renumbering. README.md allows that other graphs may be slower, but its table says that `find` takes up to 7 s on grids of a million nodes.

**What it did.** It gave the right answer, but took 12 to 46 times as long. These are single runs of a `stet build`, with up to three slow ones at once on four cores.

| Width | Height | `heavy` | `find` | `find`, heavy edges first | Density |
|-:|-:|-:|-:|-:|-|
| 300 | 3,000 | 1,000 | **257 s** | 6.6 s | 300199/300 |
| 100 | 5,000 | 1,000 | **192 s** | 16 s | 100079/100 |
| 1,000 | 1,000 | 10 | **101 s** | 2.2 s | 10989/1000 |

Unlike the ladder, this needs no noise in the weights, no thin graph and no large ratio. Sorting doesn't always bring it down to seconds: with one heavy edge in 10,000 missing, the second grid took 60 s sorted, and I stopped it at 130 s unsorted.

### For the owner to decide
- **A network where each newcomer joins two recent nodes takes minutes.** With a million nodes, each joined to two of the 60 before it by weights from 1,000,000 to 1,000,099, `find` took 190 s. README.md's slowest time is 39 s. I don't count it as a bug, since on a graph like it no other order of the edges helped, and my own solver didn't finish in 100 s.
- **Lattices are slower than they need be, but not by as much.** On the first review's kind of grid, with 1% of its edges missing, `layers` took 86 s, and on a cube of 100 by 100 by 100 with weights of 1 to 3 it took 133 s. My solver, a pseudoflow in C++, took 24 s and 30 s.
- **An extract can't be handed over as JSON, or printed whole.** A caller's record that holds an `Extract` and says `is json.Json` doesn't compile, because `Fraction` has no such format. Nor does `"{extract}"`. A caller has to copy or print the fields. No document promises either.

### What I tried
All of it went through separate programs that added the package with `stet add`.
- 60 graphs of 20,000 nodes, built from known layers, with many ties, loops, zero weights and totals near the limit. Every knot, rank, weight and link was right, with and without forced nodes from the first layer. So were those of the part that 50 random knots lead to, run by itself.
- Six graphs of a million nodes that both the package and my solver finished. They agreed on the first layer's size and density, and on the number of layers in the four where I asked for them all.
- The time of 364 graphs of 200,000 nodes, from 26 shapes and seven kinds of weight, and of 500 tilings of a random motif at 150,000. Many had forced nodes or were shuffled, and none took over 27 s.
- A slow graph among very many easy ones of the same density, complete graphs, links that are logged up to 200 times each, weights that halve 60 times, and 500,000 forced nodes. None took over 13 s.
- Sixteen extracts in concurrent tasks, the wording of every `Problem`, extreme fractions and the largest limit. README.md's bytes per node and its advice on `claim never panics` both hold.
