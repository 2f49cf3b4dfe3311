// Defines, for the claims, the ways in which an answer can be aligned with a route. Nothing here
// runs. Throughout, `i` is a position in the route and `j` is one in the answer.
import ../alignment { Row, Step }
import ../landmarks { Landmark }
import ../recall { Recalled }
import ./omissions { is_right }

// The rows go through the whole route and the whole answer, in order, and pair only what can be.
pub spec fn are_aligned(rows: [Row], route: [Landmark], answer: [Recalled]) -> Bool {
  lead_to(rows, route, answer, route.size, answer.size)
}

// The rows start at the top of both, each goes on from the one before, and they end at `i` and `j`.
pub spec fn lead_to(rows: [Row], route: [Landmark], answer: [Recalled], i: Int, j: Int) -> Bool {
  taken_before(rows, rows.size) == (i, j) and every at, row in rows {
    taken_before(rows, at) == (row.route_at, row.answer_at)
      and can_take(row.step, route, answer, row.route_at, row.answer_at)
  }
}

// Returns how far the row before `rows[at]` gets along the route and along the answer.
pub spec fn taken_before(rows: [Row], at: Int) -> (Int, Int) {
  row = rows.get(at - 1) else return (0, 0)
  (row.route_at + Int(row.step is not :extra), row.answer_at + Int(row.step is not :missed))
}

// What the step takes is there, and a pair earns credit exactly when its line is right.
pub spec fn can_take(step: Step, route: [Landmark], answer: [Recalled], i: Int, j: Int) -> Bool {
  match step {
    :missed => 0 <= i < route.size and 0 <= j <= answer.size
    :extra => 0 <= i <= route.size and 0 <= j < answer.size
    :paired(found) => 0 <= i < route.size
      and 0 <= j < answer.size
      and can_pair(route[i], answer[j])
      and found.earns_credit == is_right(route[i], answer[j])
  }
}

// A speed change goes with any other, and a place goes with a name that could mean it.
pub spec fn can_pair(charted: Landmark, line: Recalled) -> Bool {
  match charted {
    :speed(_) => line.written is :speed(_)
    :place(place) => line.written is :place(_) and line.meanings.has(place)
  }
}

// The line could mean one of this route's places.
pub spec fn is_on_route(route: [Landmark], line: Recalled) -> Bool {
  line.written is :place(_) and any place in line.meanings { route.has(:place(place)) }
}
