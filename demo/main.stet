// A program that uses the package. It looks for the busiest group in a log of phone calls.
import densest { Edge }

const calls: List<(Text, Text, Int)> = [
  ("Ada", "Ben", 9),
  ("Ben", "Cy", 8),
  ("Cy", "Ada", 6),
  ("Cy", "Dee", 3),
  ("Dee", "Eli", 4),
  ("Eli", "Ada", 2),
  ("Eli", "Flo", 1),
  ("Gus", "Hal", 1),
]

// The package numbers its nodes from 0, so each new name gets the next number.
fn number_of(edit numbers: Map<Text, Int>, name: Str) -> Int {
  next = numbers.size
  numbers.get_or_insert(name, next)
}

fn listed(names: [Text], nodes: [Int]) -> Text { nodes.map(node => names[node]).join(", ") }

fn main() {
  var numbers = Map<Text, Int>(), edges = List<Edge>()
  for (caller, receiver, weight) in calls {
    a = number_of(edit numbers, caller)
    b = number_of(edit numbers, receiver)
    edges.push(Edge { a, b, weight })
  }

  flo = number_of(edit numbers, "Flo")
  names = numbers.keys()

  Console.print("Calls per person, from the center outward:")
  for layer in densest.layers(names.size, edges) {
    Console.print("  {listed(names, layer.nodes)}: {layer.density}")
  }

  group = densest.find(names.size, edges, forced: [flo])
  Console.print("The busiest group that has Flo:")
  Console.print("  {listed(names, group.nodes)}: {group.density}")
}
