// States the rules for the calls that main and the report make, from a chart and the lines of an
// answer to the score and the revision list. Nothing here runs.
import ./branch { identify }
import ./chart { Chart }
import ./landmarks { Landmark }
import ./marks { score }
import ./omissions { only_omits }
import ./recall { Recalled, recognize }
import ./revision

// `written[j..]` is `route[i..]`, letter for letter, with any number of its landmarks left out.
spec fn is_copied_from(route: [Landmark], written: [Landmark], i: Int, j: Int) -> Bool {
  decreases route.size - i

  line = written.get(j) else return true
  charted = route.get(i) else return false
  is_copied_from(route, written, i + 1, j)
    or (line == charted and is_copied_from(route, written, i + 1, j + 1))
}

// Whichever landmarks are left out of a route of the chart, each line that remains scores a point.
pub proof fn forgetting_spoils_nothing(chart: Chart, at: Size, written: [Landmark]) {
  require at < chart.routes.size, is_copied_from(chart.routes[at].landmarks, written, 0, 0)
  claim if recognize(chart, written) returns answer and identify(chart, answer) returns described {
    score(described.alignment) == written.size
  }

  if recognize(chart, written) returns answer {
    copy_only_omits(chart.routes[at].landmarks, written, answer, 0, 0)
  }
}

proof fn copy_only_omits(
  route: [Landmark],
  written: [Landmark],
  answer: [Recalled],
  i: Int,
  j: Int,
) {
  require i >= 0, j >= 0, answer.size == written.size
  require every at, line in written {
    if route.has(line) { omissions.is_right(line, answer[at]) }
  }

  decreases route.size - i
  claim if is_copied_from(route, written, i, j) { only_omits(route, answer, i, j) }

  if i < route.size {
    copy_only_omits(route, written, answer, i + 1, j)
    copy_only_omits(route, written, answer, i + 1, j + 1)
  }
}

// "TOO FAST there" is said of a rival exactly when marking against it would list a stretch as too
// fast.
pub proof fn rivals_agree_with_their_lists(
  chart: Chart,
  answer: [Recalled],
  requested: Size?,
  at: Size,
) {
  require at < chart.routes.size
  claim if identify(chart, answer, requested) returns described
      and identify(chart, answer, at) returns other
      and revision.list(other.alignment) returns items {
    if other.name != described.name and branch.fits_as_well(other.worth(), described.worth()) {
      any rival in described.rivals {
        rival.name == other.name
          and rival.is_too_fast == any item in items { item.fault is :too_fast }
      }
    }
  }
}
