// What a caller gets back.

import ./fraction { Fraction }

pub data Layer {
  // In ascending order, and never empty.
  nodes: List<Int>,
  // The weight of the edges inside this layer, and of those between it and earlier layers.
  weight: Int,
  // The weight divided by the number of nodes.
  density: Fraction,
}

pub spec fn is_ascending(nodes: [Int]) -> Bool {
  every j in 0..nodes.size {
    every i in 0..j { nodes[i] < nodes[j] }
  }
}
