// States the rules for the calls that main and the report make, from a chart and the lines of an
// answer to the score and the revision list. Nothing here runs.
import ./branch { identify }
import ./chart { Chart }
import ./recall { Recalled }
import ./revision

// "TOO FAST there" is said of a rival exactly when marking against it would list a stretch as too
// fast.
pub proof fn rivals_agree_with_their_lists(
  chart: Chart,
  answer: [Recalled],
  requested: Size?,
  at: Size,
) {
  require at < chart.routes.size
  claim if identify(chart, answer, requested) returns described
      and identify(chart, answer, at) returns other
      and revision.list(other.alignment) returns items {
    if other.name != described.name and branch.fits_as_well(other.worth(), described.worth()) {
      any rival in described.rivals {
        rival.name == other.name
          and rival.is_too_fast == any item in items { item.fault is :too_fast }
      }
    }
  }
}
