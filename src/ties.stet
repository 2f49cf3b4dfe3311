// The third pass of aligning. It chooses among the alignments that the bands still hold, which all
// have the best fit. Throughout, `i` is a position in the route and `j` is one in the answer.
import ./alignment { Step }
import ./bands { Band }
import ./early_start { EarlyStart }
import ./fits { Choices }
import ./landmarks { Landmark, Speed }
import ./limits { Beliefs, charted_limit, excess }
import ./recall { Recalled }
import ./proving/dangers { most_danger, most_danger_by }
import ./proving/worth { has_only_limit, has_tied_repeat, is_reached, keeps_the_fit }

// Whether the answer's latest limit was paired with a speed change. If it wasn't, a repeat of it
// mustn't be paired in its stead. So the way on from a position depends on this too.
pub type Pairing = paired | unpaired

// Returns the pairing after a step, from a position whose line is or isn't a limit.
pub fn Pairing.after(self, step: Step, is_limit: Bool) -> Pairing {
  match step {
    :paired(_) if is_limit => :paired
    :extra if is_limit => :unpaired
    else => self
  }
}

pub data ByPairing<T> { if_paired: T, if_unpaired: T }

pub fn ByPairing.given<T: Copy>(self, pairing: Pairing) -> T {
  if pairing is :paired { @if_paired } else { @if_unpaired }
}

// The step to take from a position, or none if no alignment may go on from there.
pub type Steps = ByPairing<Step?>

// The total excess speed from a position on, or none in the same case.
type Dangers = ByPairing<i128?>

// A step, and the total excess speed that follows it.
data Way { step: Step, danger: i128 }

// Returns the steps for `route[i..]` and `answer[j..]` at `[i][j]`. A limit that's written again is
// paired at its first line, and any other tie goes to the more dangerous alignment. Like the fits,
// the dangers are worked out from the ends.
pub fn settle(
  route: [Landmark],
  answer: [Recalled],
  beliefs: Beliefs,
  bands: [Band],
) -> List<List<Steps>> {
  proved require bands.size == route.size and beliefs.are_of(answer)
  proved require every i, band in bands { band.is_at(route, answer, i) }
  claim result.size == route.size
  claim every i in 0..route.size { are_sound(result[i], route, answer, beliefs.early, i) }

  var steps = List.filled(route.size, List<Steps>())
  var later = List<Dangers>.filled(answer.size + 1, Dangers { if_paired: 0, if_unpaired: 0 })
  var here = copy later
  for i, band in reverse bands {
    steps[i] = settle_at(route, i, answer, beliefs, band, later, edit here)
    swap(edit here, edit later)
  }

  steps
}

// Returns the steps at `route[i]`. `later` has the dangers from the next landmark on, and `here`
// gets those from this one on.
fn settle_at(
  route: [Landmark],
  i: Size,
  answer: [Recalled],
  beliefs: Beliefs,
  band: Band,
  later: [Dangers],
  edit here: List<Dangers>,
) -> List<Steps> {
  proved require i < route.size and band.is_at(route, answer, i) and beliefs.are_of(answer)
  proved require later.size == answer.size + 1 and here.size == later.size
  proved require are_worst(later, route, answer, beliefs.early, i + 1, 0)
  claim are_sound(result, route, answer, beliefs.early, i)
  claim here.size == later.size and are_worst(here, route, answer, beliefs.early, i, 0)

  limit = charted_limit(route, i)
  repeats = repeated_limits(band, answer, later)
  var steps = List<Steps>.filled(later.size, Steps { if_paired: none, if_unpaired: none })
  for j in reverse band.first..band.end() {
    invariant here.size == later.size and are_worst(here, route, answer, beliefs.early, i, j)
    invariant are_sound(steps, route, answer, beliefs.early, i)

    open = band.at(j)
    open_if_unpaired = if repeats[j - band.first] { Choices { ..open, paired: none } } else { open }
    is_limit = answer.get(j) is some(line) and line.is_limit()
    if_paired = worst_way(open, :paired, is_limit, j, here, later)
    if_unpaired = worst_way(open_if_unpaired, :unpaired, is_limit, j, here, later)

    over = excess(beliefs.believed_limit(i, j), limit)
    steps[j] = Steps { if_paired: if_paired?.step, if_unpaired: if_unpaired?.step }
    here[j] = Dangers {
      if_paired: if_paired.map(way => way.danger + over),
      if_unpaired: if_unpaired.map(way => way.danger + over),
    }
  }

  steps
}

// Returns the most dangerous of the steps that are open at `answer[j]`, or the first of those that
// are level.
fn worst_way(
  open: Choices,
  pairing: Pairing,
  is_limit: Bool,
  j: Size,
  here: [Dangers],
  later: [Dangers],
) -> Way? {
  var worst: Way? = none
  if open.paired is some(found) {
    step: Step = :paired(found)
    worst = worse(worst, step, later[j + 1].given(pairing.after(step, is_limit)))
  }

  if open.missed {
    worst = worse(worst, :missed, later[j].given(pairing.after(:missed, is_limit)))
  }

  if open.extra {
    worst = worse(worst, :extra, here[j + 1].given(pairing.after(:extra, is_limit)))
  }

  worst
}

fn worse(so_far: Way?, step: Step, after: i128?) -> Way? {
  danger = after else return so_far
  if so_far is some(way) and way.danger >= danger { way } else { Way { step, danger } }
}

// Says of each position in the band whether its line is a limit that's written again, with no other
// limit between, after a line that could be paired with this landmark just as well.
fn repeated_limits(band: Band, answer: [Recalled], later: [Dangers]) -> List<Bool> {
  claim result.size == band.choices.size
  claim every at, is_repeat in result {
    if is_repeat {
      has_earlier_pair(band, answer, answer[band.first + at].written, band.first + at)
    }
  }

  var repeats = List.filled(band.choices.size, false), pairable: Speed? = none
  for at, open in band.choices {
    invariant if pairable is some(limit) {
      has_earlier_pair(band, answer, :speed(limit), band.first + at)
    }

    j = band.first + at
    some(:speed(limit)) = answer.get(j)?.written else continue
    if limit == pairable {
      repeats[at] = true
    } else {
      pairable = if open.paired is not none and later[j + 1].if_paired is not none {
        limit
      } else {
        none
      }
    }
  }

  repeats
}

// The rest of this file defines terms for the claims of `settle`, and proves them.

// The danger falls short of the most there is only if a repeated line settles a tie.
pub spec fn is_settled(danger: Int, most: Int, route: [Landmark], answer: [Recalled]) -> Bool {
  danger == most or (danger < most and has_tied_repeat(route, answer))
}

pub spec fn is_sound(
  step: Step,
  route: [Landmark],
  answer: [Recalled],
  early: EarlyStart?,
  i: Int,
  j: Int,
) -> Bool {
  danger = most_danger_by(step, route, answer, early, i, j)
  keeps_the_fit(step, route, answer, i, j)
    and is_settled(danger, most_danger(route, answer, early, i, j), route, answer)
}

spec fn are_sound(
  steps: [Steps],
  route: [Landmark],
  answer: [Recalled],
  early: EarlyStart?,
  i: Int,
) -> Bool {
  steps.size == answer.size + 1 and every j, both in steps {
    (if both.if_paired is some(step) { is_sound(step, route, answer, early, i, j) })
      and if both.if_unpaired is some(step) { is_sound(step, route, answer, early, i, j) }
  }
}

// With no tied repeat, each position that's reached from `from` on has the most danger there is.
spec fn are_worst(
  dangers: [Dangers],
  route: [Landmark],
  answer: [Recalled],
  early: EarlyStart?,
  i: Int,
  from: Int,
) -> Bool {
  has_tied_repeat(route, answer) or every j, both in dangers {
    if j >= from and is_reached(route, answer, i, j) {
      most = most_danger(route, answer, early, i, j)
      both.if_paired is some(one)
        and one == most
        and both.if_unpaired is some(other)
        and other == most
    }
  }
}

spec fn has_earlier_pair(band: Band, answer: [Recalled], limit: Landmark, j: Int) -> Bool {
  any first in 0..j {
    band.at(first).paired is not none and has_only_limit(answer, limit, first, j)
  }
}
