// States the rules for the calls that main and the report make, from a chart and the lines of an
// answer to the score and the revision list. Nothing here runs. The rule on an early start is in
// early_starts.stet.
import ../alignment { Alignment }
import ../branch { identify }
import ../chart { Chart, Route }
import ../early_start { as_marked, is_start_of }
import ../journey { Journey, Request, journey_on, met_before, offered, travel }
import ../landmarks { Landmark, Line, Speed }
import ../limits { believed_limit_spec, charted_limit_spec, past_first_limit_spec }
import ../marks { mark_rows, score }
import ../recall { Recalled, recognize }
import ../revision
import ./forgetting
import ./omissions { only_omits }
import ./parts { is_part_of, is_right_for }
import ./worth { fits_as_well }

// `written[j..]` is `route[i..]`, letter for letter, with any number of its landmarks left out.
spec fn is_copied_from(route: [Landmark], written: [Landmark], i: Int, j: Int) -> Bool {
  decreases route.size - i

  line = written.get(j) else return true
  charted = route.get(i) else return false
  is_copied_from(route, written, i + 1, j)
    or (line == charted and is_copied_from(route, written, i + 1, j + 1))
}

// Whichever landmarks are left out of a journey that's offered, each line that remains scores a
// point.
pub proof fn forgetting_spoils_nothing(chart: Chart, request: Request, at: Size, lines: [Line]) {
  claim if offered(chart, request) returns journeys
      and at < journeys.size
      and recognize(chart, lines) returns answer
      and is_copied_from(journeys[at].landmarks, answer.map(line => line.written), 0, 0)
      and identify(journeys, answer) returns described {
    score(described.alignment) == lines.size
  }

  if offered(chart, request) returns journeys
      and at < journeys.size
      and recognize(chart, lines) returns answer {
    copy_only_omits(journeys[at].landmarks, answer.map(line => line.written), answer, 0, 0)
    omitting_spoils_nothing(journeys, answer, none, at)
  }
}

// An answer that only leaves things out of a journey gets credit for every line, even if it's
// marked against another journey, or gives its first limit before the origin.
pub proof fn omitting_spoils_nothing(
  journeys: [Journey],
  answer: [Recalled],
  requested: Size?,
  at: Size,
) {
  require at < journeys.size, requested is none or requested == at
  claim if forgetting.only_omits_from(journeys[at], answer)
      and identify(journeys, answer, requested) returns described {
    score(described.alignment) == answer.size
  }

  prove every journey in journeys { forgetting.is_full_if_omits(journey, answer) } by {
    forgetting.full_if_omits(journey, answer)
  }
}

proof fn copy_only_omits(
  route: [Landmark],
  written: [Landmark],
  answer: [Recalled],
  i: Int,
  j: Int,
) {
  require i >= 0, j >= 0, answer.size == written.size
  require every at, line in written {
    if route.has(line) { omissions.is_right(line, answer[at]) }
  }

  decreases route.size - i
  claim if is_copied_from(route, written, i, j) { only_omits(route, answer, i, j) }

  if i < route.size {
    copy_only_omits(route, written, answer, i + 1, j)
    copy_only_omits(route, written, answer, i + 1, j + 1)
  }
}

// If no line is marked out of order or repeated, forgetting any one line costs at most one point.
// That's so whichever branch is then chosen, and whatever limits and other places the answer gives.
pub proof fn forgetting_costs_one_point(
  journeys: [Journey],
  answer: [Recalled],
  requested: Size?,
  forgotten: Size,
) {
  require forgotten < answer.size
  claim if identify(journeys, answer, requested) returns before
      and identify(journeys, answer.without(forgotten), requested) returns after
      and mark_rows(before.alignment, before.journey.whole_route) returns marks
      and not marks.any(mark => mark is :out_of_order | :repeated) {
    score(after.alignment) >= score(before.alignment) - 1
  }

  if identify(journeys, answer, requested) returns before
      and mark_rows(before.alignment, before.journey.whole_route) returns marks
      and identify(journeys, answer.without(forgotten), requested) returns _
      and not marks.any(mark => mark is :out_of_order | :repeated) {
    prove every route in journeys {
      if before.is_marked_on(route, answer)
          and branch.aligned_on(route, answer.without(forgotten)) returns after {
        branch.worth_on(route, answer.without(forgotten)).credit >= score(before.alignment) - 1
          and not branch.is_passed_over(after, journeys, answer.without(forgotten))
      }
    } by {
      if before.is_marked_on(route, answer)
          and branch.aligned_on(route, answer.without(forgotten)) returns after {
        forgetting.loses_one_point(route, answer, before.alignment, forgotten)
        forgetting.stays_in_order(route, answer.without(forgotten), after)
      }
    }
  }
}

// The piece of track that leads to `route.landmarks[piece]` has the chart's limit on every journey
// that covers it, in either direction.
pub proof fn track_keeps_its_limit(route: Route, request: Request, piece: Size) {
  require 0 < piece < route.landmarks.size
  claim if travel(route, request.is_back) returns whole
      and request.ends_on(whole) returns some((start, end))
      and journey_on(route, request) returns some(part) {
    // Going back, the track before the first limit and the track after it are one piece.
    outward = met_before(route, request.is_back, piece)
    at = if request.is_back {
      whole.size + 1 - max(outward, past_first_limit_spec())
    } else {
      outward
    }

    if start < at <= end {
      charted_limit_spec(part.landmarks, at - max(start - 1, 0))
        == charted_limit_spec(route.landmarks, piece)
    }
  }
}

// An answer that's right for a whole route, outward or back, gets full marks and is never too fast
// on any part of that route in that direction.
pub proof fn a_right_answer_is_right_on_any_part(
  route: Route,
  request: Request,
  journeys: [Journey],
  at: Size,
  answer: [Recalled],
) {
  require at < journeys.size
  claim if travel(route, request.is_back) returns whole
      and is_right_for(whole, answer)
      and journey_on(route, request) returns some(part)
      and journeys[at] == part
      and identify(journeys, answer, at) returns described
      and revision.list(described.alignment, part.whole_route) returns items {
    score(described.alignment) == part.landmarks.size
      and every item in items { item.fault is not :too_fast }
  }

  if travel(route, request.is_back) returns whole
      and is_right_for(whole, answer)
      and journey_on(route, request) returns some(part)
      and request.ends_on(whole) returns some((start, end)) {
    prove is_part_of(whole, part.landmarks, start, end)
    if identify(journeys, answer, at) returns described and journeys[at] == part {
      parts.is_right_on_a_part(whole, answer, part, described.alignment.early, start, end)
    }
  }
}

// Wherever a row finds the trainee's limit above the chart's, the revision list gives both. They're
// looked up here in the chart itself and in the answer.
pub proof fn too_fast_is_reported(journeys: [Journey], answer: [Recalled], requested: Size?) {
  claim if identify(journeys, answer, requested) returns described
      and revision.list(described.alignment, described.journey.whole_route) returns items {
    any route in journeys {
      route.name == described.journey.name
        and is_start_of(described.alignment.early, route.landmarks, answer)
        and every row in described.alignment.rows {
          if charted_limit_spec(route.landmarks, row.route_at) is some(limit)
              and believed_limit_spec(
                as_marked(route.landmarks, answer),
                described.alignment.early,
                row.route_at,
                row.answer_at,
              ) is some(speed)
              and speed > limit {
            any item in items { item.says_too_fast(limit, speed) }
          }
        }
    }
  }
}

// The next two are about harm, and hold however the answer is aligned.

// Nobody is warned of a limit that the route doesn't have, or for a speed that they didn't write.
pub proof fn no_warning_is_made_up(aligned: Alignment, whole_route: [Landmark]) {
  claim if revision.list(aligned, whole_route) returns items {
    every item in items {
      if item.fault is :too_fast {
        item.subject is :stretch(stretch)
          and stretch.believed is some(speed)
          and speed > stretch.limit
          and aligned.route.has(:speed(stretch.limit))
          and aligned.answer.map(line => line.written).has(:speed(speed))
      }
    }
  }

  if revision.list(aligned, whole_route) returns items {
    prove every item in items {
      if item.subject is :stretch(stretch) {
        aligned.charted_limit_spec(stretch.to) == stretch.limit
          and aligned.believed_limit_spec(stretch.to) == stretch.believed
      }
    }
  }
}

// Nobody goes unwarned who never wrote a speed that's low enough for some part of the route.
pub proof fn a_low_limit_is_never_missed(
  aligned: Alignment,
  whole_route: [Landmark],
  at: Size,
  limit: Speed,
) {
  require at + 1 < aligned.route.size, 0 < at, aligned.route[at] == :speed(limit)
  require every line in aligned.answer {
    if line.written is :speed(speed) { speed > limit }
  }

  claim if revision.list(aligned, whole_route) returns items {
    any item in items { item.fault is :too_fast | :no_limit }
  }

  if aligned.rows.find_where(row => row.route_at == at + 1) is some(row) {
    prove aligned.charted_limit_spec(row) == limit and row > 0
  }
}

// "TOO FAST there" is said of a rival exactly when marking against it would list a stretch as too
// fast.
pub proof fn rivals_agree_with_their_lists(
  journeys: [Journey],
  answer: [Recalled],
  requested: Size?,
  at: Size,
) {
  require at < journeys.size
  claim if identify(journeys, answer, requested) returns described
      and identify(journeys, answer, at) returns other
      and revision.list(other.alignment, other.journey.whole_route) returns items {
    if other.journey.name != described.journey.name
        and fits_as_well(other.worth(), described.worth()) {
      any rival in described.rivals {
        rival.name == other.journey.name
          and rival.is_too_fast == any item in items { item.fault is :too_fast }
      }
    }
  }
}
