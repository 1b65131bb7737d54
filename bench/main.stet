// Times the package on a graph of each shape, or of just the one that's named.
import densest
import ./shapes { Shape }

fn main() -> u8 {
  (node_count, requested) = request() else {
    Log.line("usage: bench NODES [SHAPE]")
    return 2
  }

  all_nodes = List<Int>.filled_by(node_count, node => node)
  for shape in requested {
    edges = shape.edges(node_count)
    start = Clock.monotonic()
    best = densest.find(node_count, edges)
    found = Clock.monotonic()
    layers = densest.layers(node_count, edges)
    divided = Clock.monotonic()
    knots = densest.knots(node_count, edges)
    ranked = Clock.monotonic()
    extract = densest.extract(node_count, edges, [node_count / 2])
    extracted = Clock.monotonic()
    limited = densest.extract(node_count, edges, all_nodes, limit: best.nodes.size)
    trimmed = Clock.monotonic()
    Console.print("{shape.name}, with {edges.size} edges")
    Console.print("  find: {best.nodes.size} nodes in {(found - start).ms()} ms")
    Console.print("  layers: {layers.size} in {(divided - found).ms()} ms")
    Console.print("  knots: {knots.size} in {(ranked - divided).ms()} ms")
    Console.print("  extract: {extract.nodes.size} nodes in {(extracted - ranked).ms()} ms")
    Console.print("  limited: {limited.left_out.size} left out in {(trimmed - extracted).ms()} ms")
    _ = Stdout.flush()
  }

  0
}

fn request() -> (Size, List<Shape>)? {
  args = Env.args()
  node_count = try Size.of(try (try args.first()).to_int())
  match args {
    [_] => (node_count, copy Shape.all[..])
    [_, name] => (node_count, [try Shape.from_name(try name.utf8())])
    else => none
  }
}
