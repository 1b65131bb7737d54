import ./large_graphs { node_count, try_shapes }

fn main() -> u8 {
  try_shapes(forced: List<Int>.filled_by(node_count / 3, at => 3 * at))
}
