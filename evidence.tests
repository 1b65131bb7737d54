// Nodes 0 and 1 have a density of 2, and node 2 then adds 1.
const edges = [Edge { a: 0, b: 1, weight: 4 }, Edge { a: 1, b: 2 }]
const pair = Layer { nodes: [0, 1], weight: 4, density: Fraction(2, 1) }
const tail = Layer { nodes: [2], weight: 1, density: Fraction(1, 1) }
const honest = Evidence { levels: [pair.density, tail.density], tiers: [0, 0, 1], shares: [2, 0] }

test "the right layers are confirmed, and so is the first by itself" {
  expect honest.confirms(3, edges, [], [pair, tail])
  bounded = Evidence { ..honest, levels: [pair.density, Fraction(5, 3)] }
  expect bounded.confirms(3, edges, [], [pair])
}

test "a layer that's misreported is rejected" {
  wrong = each(
    Layer { ..pair, nodes: [0, 2] },
    Layer { ..pair, nodes: [1, 0] },
    Layer { ..pair, nodes: [] },
    Layer { ..pair, weight: 5 },
    Layer { ..pair, density: Fraction(5, 2) },
  )

  expect not honest.confirms(3, edges, [], [wrong, tail])
}

test "a first layer that lacks a forced node is rejected" {
  expect not honest.confirms(3, edges, [2], [pair, tail])
}

test "no shares confirm a set that isn't the densest" {
  everything = Layer { nodes: [0, 1, 2], weight: 5, density: Fraction(5, 3) }
  for first in -3..16 {
    for second in -3..7 {
      evidence = Evidence {
        levels: [everything.density],
        tiers: [0, 0, 0],
        shares: [first, second],
      }

      expect not evidence.confirms(3, edges, [], [everything])
    }
  }
}

test "no level confirms just one of two sets that tie" {
  tied = [edges[0], Edge { a: 1, b: 2, weight: 2 }]
  evidence = Evidence { ..honest, levels: [pair.density, Fraction(each(0..9), 3)] }
  expect not evidence.confirms(3, tied, [], [pair])
}

test "evidence that leaves out a node is rejected" {
  expect not honest.confirms(4, edges, [], [pair, tail])
  expect not Evidence { ..honest, tiers: [0, 0, -1] }.confirms(3, edges, [], [pair])
}
