import ./large_graphs { node_count, try_shapes }

fn main() -> u8 { try_shapes(forced: [node_count - 1, 7, node_count / 2]) }
