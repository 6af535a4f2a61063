test "even edges are the floats that a user would type" {
  expect Edges.evenly_spaced(1).starts == [0.0, 1.0]
  expect Edges.evenly_spaced(10).starts == [0.0, 0.1, 0.2, 0.3, 0.4, 0.5, 0.6, 0.7, 0.8, 0.9, 1.0]
}

test "0 and 1 are edges, whether or not they were chosen" {
  expect Edges.of([]).starts == [0.0, 1.0]
  expect Edges.of([0.9, 0.99]).starts == [0.0, 0.9, 0.99, 1.0]
  expect Edges.of([-0.0, 0.9, 1.0]).starts == [0.0, 0.9, 1.0]
}

test "edges must be probabilities, in increasing order" {
  expect Edges.of([0.5, 0.5]) fails :out_of_order(1)
  expect Edges.of([0.5, 0.0]) fails :out_of_order(1)
  expect Edges.of([each(-0.1, 1.1, F64.nan(), F64.infinity())]) fails :not_a_probability(0)
}

test "an edge starts its bin, and the float below it is in the bin before" {
  edges = if each(true, false) {
    Edges.evenly_spaced(each(1, 3, 10, 49, 100, 1000))
  } else {
    Edges.of([5e-324, 1e-9, 0.5, 0.99, 0.999])
  }

  for bin, edge in edges.starts {
    expect edges.bin_of(edge) == bin
    if bin > 0 { expect edges.bin_of(edge.nextafter(0.0)) == bin - 1 }
  }
}
