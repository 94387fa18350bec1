// The figure that a new worker starts with.
import ./rules { Newcomer }
import ./terms { Hours }

pub spec fn follows(rule: Newcomer, others: [Hours], figure: Hours) -> Bool {
  match rule {
    :fixed(given) => figure == given
    _ if others.is_empty() => figure == 0
    :lowest => others.has(figure) and every hours in others { figure <= hours }
    :highest => others.has(figure) and every hours in others { figure >= hours }
    :average => {
      // It's within half a hundredth of the exact average.
      twice_over = (figure * others.size - others.sum()) * 2
      hundredth: Hours = 0.01
      -(hundredth * others.size) <= twice_over <= hundredth * others.size
    }
  }
}

// `others` has the hours of each active worker. With none to go by, the figure is 0.
pub fn start(rule: Newcomer, others: [Hours]) -> Hours {
  claim follows(rule, others, result)
  claim if every hours in others { hours >= 0 } { result >= 0 }

  match rule {
    :fixed(figure) => figure
    :lowest => others.min() else 0
    :highest => others.max() else 0
    :average => if others.is_empty() { 0 } else { others.sum().div(others.size, :half_up) }
  }
}

expect start(:average, [10, 10.01]) == 10.01
expect start(:average, [1, 0, 0]) == 0.33
expect start(:average, []) == 0 and start(:lowest, []) == 0 and start(:fixed(40), []) == 40
