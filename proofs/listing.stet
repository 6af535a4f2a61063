// Why two ways of listing edges give the same ones.
part of edges

proof fn decimals_remain(before: [Probability], after: [Probability], place: Int, limit: Int) {
  require places_are_in_range(place),
    has_decimals(before, place, limit),
    every edge in before { after.has(edge) }
  claim has_decimals(after, place, limit)
}

pub proof fn same_edges_are_equal(a: Edges, b: Edges) {
  require a.is_part_of(b), b.is_part_of(a)
  claim a == b

  edges_increase(a)
  edges_increase(b)
  first_edges_are_equal(a, b, min(a.starts.size, b.starts.size))
  prove a.starts.size == b.starts.size
}

proof fn first_edges_are_equal(a: Edges, b: Edges, count: Int) {
  require a.is_part_of(b), b.is_part_of(a), 0 <= count <= min(a.starts.size, b.starts.size)
  decreases count
  claim every i in 0..count { a.starts[i] == b.starts[i] }

  if count > 0 {
    first_edges_are_equal(a, b, count - 1)
    edges_increase(a)
    edges_increase(b)
    prove b.includes(a.starts[count - 1]) and a.includes(b.starts[count - 1])
    prove a.starts[count - 1] == b.starts[count - 1]
  }
}

pub proof fn just_crowded_are_included(edges: Edges, digits: Int, places: Int, number: F64) {
  require can_crowd(digits, places), are_crowded(edges.starts, digits, places)
  claim edges.includes(number) == is_crowded(number, digits, places)
}
