// The ways to keep just some of a scorecard's edges, for coarsening it.
part of edges

pub spec fn Edges.is_part_of(self, finer: Edges) -> Bool {
  every edge in @starts { finer.includes(edge) }
}

// A number that isn't one of a scorecard's edges, by its position in a list, counting from 0.
pub data NotAnEdge { index: Int }

pub NotAnEdge is Shown {
  fn text(self) -> Text {
    "the edge at index {@index} isn't one of this scorecard's edges"
  }
}

// Returns the edges that are listed, by value, along with 0 and 1. That's what `Edges.of` would
// return, so long as each of them is one of these.
pub fn Edges.keeping_listed(self, chosen: [F64]) -> Edges fails EdgeError | NotAnEdge {
  claim succeeds == @can_keep(chosen)
  claim if fails EdgeError(error) {
    error.is_first_fault_in(chosen) and @includes_all(chosen[..error.index()])
  }

  claim if fails NotAnEdge(error) { error.is_first_fault_in(chosen, self) }
  claim if succeeds { result.is_part_of(self) }
  claim if succeeds {
    every edge in chosen { result.starts.has(edge) }
  }

  claim if succeeds {
    every edge in result.starts { edge == 0.0 or edge == 1.0 or chosen.has(edge) }
  }

  index = chosen.find_where(number => not @has(number)) else return Edges.of(chosen)

  // A fault of another kind is reported instead, unless it comes later.
  _ = Edges.of(chosen[..index + 1])
  fail NotAnEdge { index }
}

pub spec fn Edges.can_keep(self, chosen: [F64]) -> Bool {
  are_valid(chosen) and @includes_all(chosen)
}

pub spec fn Edges.includes_all(self, numbers: [F64]) -> Bool {
  every number in numbers { @includes(number) }
}

// Whether it names the first number that's wrong, and the only thing that's wrong with that number.
// Users can see `NotAnEdge`, so if this were `pub` the package would have to export `Edges` too.
internal spec fn NotAnEdge.is_first_fault_in(self, chosen: [F64], edges: Edges) -> Bool {
  0 <= @index < chosen.size
    and are_valid(chosen[..@index + 1])
    and edges.includes_all(chosen[..@index])
    and not edges.includes(chosen[@index])
}

// Returns the edges that are marked, by position, along with 0 and 1.
pub fn Edges.keeping_marked(self, is_marked: [Bool]) -> Edges {
  require is_marked.size == @starts.size
  claim result.is_part_of(self)
  claim every i, edge in @starts {
    result.includes(edge) == (edge == 0.0 or edge == 1.0 or is_marked[i])
  }

  proof edges_increase(self)
  var starts: List<Probability> = [0.0]
  for i in 1..@starts.size - 1 {
    invariant starts.size > 0 and starts[0] == 0.0 and starts[starts.size - 1] < @starts[i]
    invariant every j in 1..starts.size { starts[j - 1] < starts[j] }
    invariant every edge in starts {
      any j in 0..i { @starts[j] == edge and (j == 0 or is_marked[j]) }
    }

    invariant every j in 1..i {
      if is_marked[j] { starts.has(@starts[j]) }
    }

    if is_marked[i] { starts.push(@starts[i]) }
  }

  starts.push(1.0)
  Edges { starts }
}

pub fn Edges.shared_with(self, other: Edges) -> Edges {
  claim result.is_part_of(self) and result.is_part_of(other)
  claim every edge in @starts {
    if other.includes(edge) { result.includes(edge) }
  }

  @keeping_marked(@starts.map(edge => other.has(edge)))
}
