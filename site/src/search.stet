// The cheapest way through any states, by Dijkstra's method.

data Lead<State> { cost: F64, state: State, before: State? }

fn is_cheaper<State>(a: Lead<State>, b: Lead<State>) -> Bool { a.cost < b.cost }

// The states from a start to the first goal that's found, if that costs no more than `most`. Each
// start and each move comes with its cost.
pub fn cheapest<State: Key + Copy + Owned>(
  starts: [(F64, State)],
  moves_from: fn(State) -> List<(F64, State)>,
  is_goal: fn(State) -> Bool,
  most: F64 = F64.infinity(),
) -> List<State>? {
  var leads = Heap<Lead<State>>(), taken = Map<State, State?>()
  for (cost, state) in starts { leads.push(Lead { cost, state, before: none }, is_cheaper) }
  while leads.pop(is_cheaper) is some(Lead { cost, state, before }) and cost <= most {
    if taken.has(state) { continue }
    taken[state] = before
    if is_goal(state) { return trail_to(state, taken) }
    for (more, next) in moves_from(state) {
      leads.push(Lead { cost: cost + more, state: next, before: state }, is_cheaper)
    }
  }

  none
}

fn trail_to<State: Key + Copy>(goal: State, taken: Map<State, State?>) -> List<State> {
  var trail: List<State> = [goal]
  while taken[trail[trail.size - 1]] is some(before) { trail.push(before) }
  trail.reversed()
}

test "it takes two cheap moves over one dear one, and gives up past its limit" {
  costs = [[(5.0, 2), (1.0, 1)], [(2.0, 2), (1.0, 0)]]
  for (most, expected) in [(3.0, true), (2.9, false)] {
    found = cheapest([(0.0, 0)], it => costs[it].map(move => move), it => it == 2, most: most)
    expect found == if expected { [0, 1, 2] } else { none }
  }
}
