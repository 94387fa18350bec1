// The figure that a new worker starts with.
import ./rules { Newcomer }
import ./terms { Hours }

// `others` has the hours of each worker who isn't on leave. With none to go by, the figure is 0.
pub fn start(rule: Newcomer, others: [Hours]) -> Hours {
  claim if rule is :fixed(figure) { result == figure }
  claim if rule is :lowest {
    every hours in others { result <= hours }
  }

  claim if rule is :highest {
    every hours in others { result >= hours }
  }

  claim if rule is :lowest | :highest and not others.is_empty() { others.has(result) }

  match rule {
    :fixed(figure) => figure
    :lowest => others.min() else 0
    :highest => others.max() else 0
    :average => if others.is_empty() { 0 } else { others.sum().div(others.size, :half_up) }
  }
}

expect start(:average, [10, 10.01]) == 10.01
expect start(:average, [1, 0, 0]) == 0.33
expect start(:average, []) == 0 and start(:lowest, []) == 0 and start(:fixed(40), []) == 40
