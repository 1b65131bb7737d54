// What a caller gets back from `knots`.

import ./fraction { Fraction }

// A part of a layer that edges of positive weight hold together.
pub data Knot {
  // In ascending order, and never empty.
  nodes: List<Int>,
  // The position of its layer, from 0.
  layer: Int,
  // The weight of the edges that have both ends in this knot.
  own_weight: Int,
  // The own weight divided by the number of nodes.
  own_density: Fraction,
  // One for each knot of an earlier layer that it shares positive weight with, in ascending order.
  links: List<Link>,
  // The own weight, plus that of the links.
  weight: Int,
  // The weight divided by the number of nodes.
  density: Fraction,
}

pub data Link {
  // The other knot's position in the ranked list, which may be further down.
  knot: Int,
  // The weight of all the edges between the two.
  weight: Int,
}
