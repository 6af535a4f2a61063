// The edges that a user lists, and what can be wrong with the list.
part of edges

// Each case holds the position of the edge that's wrong, counting from 0.
pub type EdgeError = not_a_probability(Int) | out_of_order(Int)

pub EdgeError is Shown {
  fn text(self) -> Text {
    match self {
      :not_a_probability(index) => "the edge at index {index} isn't between 0 and 1"
      :out_of_order(index) => "the edge at index {index} isn't greater than the one before it"
    }
  }
}

// Returns the given edges, along with 0 and 1 if they were left out.
pub fn Edges.of(chosen: [F64]) -> Edges fails EdgeError {
  claim succeeds == are_valid(chosen)
  claim if fails error { error.is_first_fault_in(chosen) }
  claim if succeeds {
    every edge in chosen { result.starts.has(edge) }
  }

  claim if succeeds {
    every edge in result.starts { edge == 0.0 or edge == 1.0 or chosen.has(edge) }
  }

  var starts: List<Probability> = [0.0]
  for i, number in chosen {
    // The edges so far increase, and end at the last one that was chosen.
    invariant starts.size > 0 and every j in 1..starts.size { starts[j - 1] < starts[j] }
    invariant starts[starts.size - 1] == if i == 0 { 0.0 } else { chosen[i - 1] }

    edge = Probability.of(number) else fail :not_a_probability(i)
    if i > 0 and edge <= chosen[i - 1] { fail :out_of_order(i) }
    if edge > 0.0 { starts.push(edge) }
  }

  if starts[starts.size - 1] < 1.0 { starts.push(1.0) }
  Edges { starts }
}

pub spec fn are_valid(chosen: [F64]) -> Bool {
  (every edge in chosen { 0.0 <= edge <= 1.0 })
    and every i in 1..chosen.size { chosen[i - 1] < chosen[i] }
}

// Whether an error names the first edge that's wrong, and what's wrong with it.
pub spec fn EdgeError.is_first_fault_in(self, chosen: [F64]) -> Bool {
  match self {
    :not_a_probability(i) =>
      0 <= i < chosen.size and are_valid(chosen[..i]) and not 0.0 <= chosen[i] <= 1.0
    :out_of_order(i) =>
      0 < i < chosen.size and are_valid(chosen[..i]) and 0.0 <= chosen[i] <= chosen[i - 1]
  }
}

pub spec fn EdgeError.index(self) -> Int {
  match self {
    :not_a_probability(i) | :out_of_order(i) => i
  }
}
