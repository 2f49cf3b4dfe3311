// Compares the chart's limit with the trainee's, all the way along an alignment.
import ./alignment { Alignment, track_limit }
import ./landmarks { Speed, limit_before }

// The track from one row to a later one, over which neither limit changes. The trainee believes
// that a limit holds until the next one that they wrote, and has none before their first.
pub data Stretch { from: Size, to: Size, limit: Speed, believed: Speed? }

// Returns every stretch of the route, in order.
pub fn split(aligned: Alignment) -> List<Stretch> {
  written = aligned.answer.map(line => line.written)
  var stretches = List<Stretch>()
  for to in 1..aligned.rows.size {
    row = aligned.rows[to]
    limit = track_limit(aligned.route, row.route_at) else continue
    believed = limit_before(written, row.answer_at)

    // Even a perfect answer has no limit between the origin and the line that gives the first.
    if believed is none and row.route_at == 1 { continue }
    add_or_join(edit stretches, Stretch { from: to - 1, to, limit, believed })
  }

  stretches
}

fn add_or_join(edit stretches: List<Stretch>, next: Stretch) {
  if stretches.last() is some(last)
      and last.to == next.from
      and last.limit == next.limit
      and last.believed == next.believed {
    stretches[stretches.size - 1].to = next.to
  } else {
    stretches.push(next)
  }
}
