// Gives each row of an alignment its mark.
import ./alignment { Alignment, Row }
import ./landmarks { Landmark, Place }
import ./recall { Match, Recalled }
import ./proving/alignments { is_on_route }

pub type Mark =
  | paired(Match)
  // These are for a charted landmark that has no line.
  | forgotten
  | belongs_here
  // These are for a line that has no charted landmark.
  | out_of_order
  | repeated
  | not_on_journey
  | other_branch
  | not_on_chart
  | no_change_here

pub table describe(mark: Mark) -> Str {
  :paired(:right)       => "right"
  :paired(:misspelled)  => "right, misspelled"
  :paired(:wrong_kind)  => "wrong kind"
  :paired(:wrong_limit) => "wrong limit"
  :forgotten            => "forgotten"
  :belongs_here         => "belongs here"
  :out_of_order         => "out of order"
  :repeated             => "repeated"
  :not_on_journey       => "not on this journey"
  :other_branch         => "on another branch"
  :not_on_chart         => "not on the chart"
  :no_change_here       => "no change here"
}

// Returns a mark for each row. What's aligned is a journey on `whole_route`.
pub fn mark_rows(aligned: Alignment, whole_route: [Landmark]) -> List<Mark> {
  // Every row has a mark, and is marked right exactly when it earns credit.
  claim result.size == aligned.rows.size
  claim every at, row in aligned.rows {
    (result[at] is :paired(:right) | :paired(:misspelled)) == row.earns_credit()
  }

  // A place of the route that's written but isn't aligned is out of order or repeated.
  claim every at, row in aligned.rows {
    if row.step is :extra and is_on_route(aligned.route, aligned.answer[row.answer_at]) {
      result[at] is :out_of_order | :repeated
    }
  }

  claim every at, row in aligned.rows {
    (result[at] is :out_of_order) == is_out_of_order(aligned, row)
  }

  missed = missed_places(aligned)
  var written_elsewhere = Set<Place>()
  for row in aligned.rows {
    if row.step is :extra {
      written_elsewhere.extend(aligned.answer[row.answer_at].meanings)
    }
  }

  aligned.rows.map(row => match row.step {
    :paired(found) => Mark.paired(found)
    :missed => mark_missed(aligned.route[row.route_at], written_elsewhere)
    :extra => mark_extra(aligned.answer[row.answer_at], aligned.route, whole_route, missed)
  })
}

pub fn has_place_out_of_order(aligned: Alignment) -> Bool {
  claim result == any row in aligned.rows { is_out_of_order(aligned, row) }

  missed = missed_places(aligned)
  aligned.rows.any(
    row => row.step is :extra and means_one_of(aligned.answer[row.answer_at], missed)
  )
}

// Returns the route's places that have no line.
fn missed_places(aligned: Alignment) -> Set<Place> {
  claim every place: Place {
    result.has(place) == any row in aligned.rows { misses(aligned, row, place) }
  }

  var missed = Set<Place>()
  for row in aligned.rows {
    if row.step is :missed and aligned.route[row.route_at] is :place(place) { missed.add(place) }
  }

  missed
}

fn means_one_of(line: Recalled, places: Set<Place>) -> Bool {
  not line.is_limit() and line.meanings.any(place => places.has(place))
}

fn mark_missed(charted: Landmark, written_elsewhere: Set<Place>) -> Mark {
  if charted is :place(place) and written_elsewhere.has(place) { :belongs_here } else { :forgotten }
}

fn mark_extra(
  line: Recalled,
  journey: [Landmark],
  whole_route: [Landmark],
  missed: Set<Place>,
) -> Mark {
  if line.is_limit() { return :no_change_here }
  if line.meanings.is_empty() { return :not_on_chart }
  if means_one_of(line, missed) { return :out_of_order }
  if line.could_mean_any(journey) { return :repeated }
  if line.could_mean_any(whole_route) { :not_on_journey } else { :other_branch }
}

// Each landmark of the route is worth one point, and extra lines cost nothing.
pub fn score(aligned: Alignment) -> Int { aligned.rows.count(row => row.earns_credit()) }

// The rest of this file defines terms for the claims above.

// The row's line isn't aligned, and could mean a place that has no line.
pub spec fn is_out_of_order(aligned: Alignment, row: Row) -> Bool {
  row.step is :extra
    and aligned.answer.get(row.answer_at) is some(line)
    and line.written is :place(_)
    and any place in line.meanings {
      any other in aligned.rows { misses(aligned, other, place) }
    }
}

spec fn misses(aligned: Alignment, row: Row, place: Place) -> Bool {
  row.step is :missed and aligned.route.get(row.route_at) == :place(place)
}
