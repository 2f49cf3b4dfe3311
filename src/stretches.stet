// Compares the chart's limit with the trainee's, all the way along an alignment.
import ./alignment { Alignment }
import ./landmarks { Speed }
import ./limits {
  Verdict, beliefs_in, charted_limit, is_past_first_limit, is_past_first_limit_spec, judge,
}

// The track from one row to a later one, over which neither limit changes. The trainee believes
// that a limit holds until the next one that they wrote, and has none before their first.
pub data Stretch { from: Size, to: Size, limit: Speed, believed: Speed? }

pub fn Stretch.verdict(self) -> Verdict { judge(@believed, @limit) }

pub spec fn Stretch.leads_to(self, row: Int) -> Bool { @from < row <= @to }

// The stretch isn't empty, and both of its limits hold all along it.
pub spec fn Stretch.is_true_to(self, aligned: Alignment) -> Bool {
  @from < @to and every row in @from + 1..@to + 1 {
    aligned.charted_limit_spec(row) == @limit and aligned.believed_limit_spec(row) == @believed
  }
}

// Wherever both have a limit, or the trainee should have by now, there's a stretch. This is about
// the rows before `end`.
spec fn cover(stretches: [Stretch], aligned: Alignment, end: Int) -> Bool {
  every row in 1..end {
    if aligned.charted_limit_spec(row) is not none
        and (aligned.believed_limit_spec(row) is not none
          or is_past_first_limit_spec(aligned.rows[row].route_at)) {
      any stretch in stretches { stretch.leads_to(row) }
    }
  }
}

// Returns every stretch of the route, in order.
pub fn split(aligned: Alignment) -> List<Stretch> {
  claim cover(result, aligned, aligned.rows.size)
  claim every stretch in result { stretch.is_true_to(aligned) }

  // No two overlap, so a row never has two pairs of limits.
  claim every at in 1..result.size { result[at - 1].to <= result[at].from }

  beliefs = beliefs_in(aligned.answer, aligned.early)
  var stretches = List<Stretch>()
  for to in 1..aligned.rows.size {
    invariant every stretch in stretches { stretch.is_true_to(aligned) and stretch.to < to }

    row = aligned.rows[to]
    limit = charted_limit(aligned.route, row.route_at) else continue
    believed = beliefs.believed_limit(row.route_at, row.answer_at)

    // Even a perfect answer has no limit between the origin and the line that gives the first.
    if believed is none and not is_past_first_limit(row.route_at) { continue }
    add_or_join(edit stretches, Stretch { from: to - 1, to, limit, believed })
  }

  stretches
}

fn add_or_join(edit stretches: List<Stretch>, next: Stretch) {
  if stretches.last() is some(last)
      and last.to == next.from
      and last.limit == next.limit
      and last.believed == next.believed {
    stretches[stretches.size - 1].to = next.to
  } else {
    stretches.push(next)
  }
}
