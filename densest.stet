// Finds the set of a graph's nodes that has the most edge weight per node, exactly, and divides
// the rest into layers of falling density.

pub module

import ./fraction
import ./input

pub type Edge = input.Edge
pub type Fraction = fraction.Fraction
pub type Problem = input.Problem
