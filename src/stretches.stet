// Compares the chart's limit with the trainee's, all the way along an alignment.
import ./alignment { Alignment, beliefs_in, track_limit }
import ./landmarks { Speed }
import ./proving/worth { answer_limit, route_limit }

// The track from one row to a later one, over which neither limit changes. The trainee believes
// that a limit holds until the next one that they wrote, and has none before their first.
pub data Stretch { from: Size, to: Size, limit: Speed, believed: Speed? }

// The chart's limit on the track that leads to a row.
pub spec fn charted_limit(aligned: Alignment, to: Int) -> Speed? {
  row = try aligned.rows.get(to)
  route_limit(aligned.route, row.route_at)
}

// The trainee's limit on the track that leads to a row.
pub spec fn remembered_limit(aligned: Alignment, to: Int) -> Speed? {
  row = try aligned.rows.get(to)
  answer_limit(aligned.answer, row.route_at, row.answer_at)
}

pub spec fn Stretch.leads_to(self, row: Int) -> Bool { @from < row <= @to }

// The stretch isn't empty, and both of its limits hold all along it.
pub spec fn Stretch.is_true_to(self, aligned: Alignment) -> Bool {
  @from < @to and every row in @from + 1..@to + 1 {
    charted_limit(aligned, row) == @limit and remembered_limit(aligned, row) == @believed
  }
}

// Wherever both have a limit, or the trainee should have by now, there's a stretch. This is about
// the rows before `end`.
spec fn cover(stretches: [Stretch], aligned: Alignment, end: Int) -> Bool {
  every row in 1..end {
    if charted_limit(aligned, row) is not none
        and (remembered_limit(aligned, row) is not none or aligned.rows[row].route_at > 1) {
      any stretch in stretches { stretch.leads_to(row) }
    }
  }
}

// Returns every stretch of the route, in order.
pub fn split(aligned: Alignment) -> List<Stretch> {
  claim cover(result, aligned, aligned.rows.size)
  claim every stretch in result { stretch.is_true_to(aligned) }

  // No two overlap, so a row never has two pairs of limits.
  claim every at in 1..result.size { result[at - 1].to <= result[at].from }

  beliefs = beliefs_in(aligned.answer)
  var stretches = List<Stretch>()
  for to in 1..aligned.rows.size {
    invariant cover(stretches, aligned, to)
    invariant every stretch in stretches { stretch.is_true_to(aligned) and stretch.to < to }

    row = aligned.rows[to]
    limit = track_limit(aligned.route, row.route_at) else continue
    believed = beliefs.limit(row.route_at, row.answer_at)

    // Even a perfect answer has no limit between the origin and the line that gives the first.
    if believed is none and row.route_at == 1 { continue }
    add_or_join(edit stretches, Stretch { from: to - 1, to, limit, believed })
  }

  stretches
}

fn add_or_join(edit stretches: List<Stretch>, next: Stretch) {
  if stretches.last() is some(last)
      and last.to == next.from
      and last.limit == next.limit
      and last.believed == next.believed {
    stretches[stretches.size - 1].to = next.to
  } else {
    stretches.push(next)
  }
}
