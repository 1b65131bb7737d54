import ./large_graphs { try_shapes }

fn main() -> u8 { try_shapes(forced: []) }
