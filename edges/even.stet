// Edges in even steps.
part of edges

// Returns the edges 0, 1 / steps, 2 / steps and so on up to 1.
pub fn Edges.evenly_spaced(steps: Int) -> Edges {
  require steps >= 1
  claim result.starts.size == steps + 1
  claim every i, edge in result.starts { edge == F64(i) / F64(steps) }

  // A division gives the same float as the literal 0.3, where 3 * 0.1 wouldn't.
  var starts: List<Probability> = List.filled_by(steps, i => F64(i) / F64(steps))
  starts.push(1.0)
  Edges { starts }
}
