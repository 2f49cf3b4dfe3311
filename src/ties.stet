// Chooses among the alignments that have the best fit. Throughout, `i` is a position in the route
// and `j` is one in the answer.
import ./alignment { Step }
import ./landmarks { Landmark, Speed }
import ./limits { Beliefs, beliefs_in, charted_limit, excess }
import ./recall { Match, Recalled }
import ./proving/alignments { can_take }
import ./proving/worth {
  Worth, best_by, best_from, could_pair, has_only_limit, has_tied_repeat, is_reached, keeps_the_fit,
  pair_keeps_the_fit,
}

// The steps from one position that lead to the best fit.
pub data Choices { paired: Match? = none, can_miss: Bool = false, can_skip: Bool = false }

// A landmark's choices from `first` on. Best alignments stay close together, so it's usually short.
data Band { first: Size, choices: List<Choices> = [] }

fn Band.at(self, j: Int) -> Choices { @choices.get(j - @first) else Choices {} }
fn Band.end(self) -> Int { @first + @choices.size }

// The step to take from a position, or none if no alignment may go on from there. The first item is
// for when the answer's last limit wasn't paired, and the second for when it was.
pub type Steps = [Step?; 2]

// The total excess speed from a position on, in the same two cases.
type Dangers = [i128?; 2]

// A step, and the total excess speed that follows it.
data Way { step: Step, danger: i128 }

// Returns the steps for `route[i..]` and `answer[j..]` at `[i][j]`. A place that's written again is
// aligned at its first line, and then so is a limit. Any other tie goes to the more dangerous
// alignment. Like the fits, the dangers are worked out from the ends.
pub fn settle(
  route: [Landmark],
  answer: [Recalled],
  choices: [List<Choices>],
) -> List<List<Steps>> {
  proved require choices.size == route.size
  proved require every i in 0..route.size { are_all_best(choices[i], route, answer, i) }
  claim result.size == route.size
  claim every i in 0..route.size { are_sound(result[i], route, answer, i) }

  bands = bands_in_reach(route, answer, choices)
  beliefs = beliefs_in(answer)
  var steps = List.filled(route.size, List<Steps>())
  var later = List<Dangers>.filled(answer.size + 1, [0, 0]), here = copy later
  for i, band in reverse bands {
    steps[i] = settle_at(route, i, answer, beliefs, band, later, edit here)
    swap(edit here, edit later)
  }

  steps
}

// Returns the steps at `route[i]`. `later` has the dangers from the next landmark on, and `here`
// gets those from this one on.
fn settle_at(
  route: [Landmark],
  i: Size,
  answer: [Recalled],
  beliefs: Beliefs,
  band: Band,
  later: [Dangers],
  edit here: List<Dangers>,
) -> List<Steps> {
  proved require i < route.size and band.is_at(route, answer, i) and beliefs.are_of(answer)
  proved require later.size == answer.size + 1 and here.size == later.size
  proved require are_worst(later, route, answer, i + 1, 0)
  claim are_sound(result, route, answer, i)
  claim here.size == later.size and are_worst(here, route, answer, i, 0)

  limit = charted_limit(route, i)
  repeats = repeated_limits(band, answer, later)
  var steps = List<Steps>.filled(later.size, [none, none])
  for j in reverse band.first..band.end() {
    invariant here.size == later.size and are_worst(here, route, answer, i, j)
    invariant are_sound(steps, route, answer, i)

    over = excess(beliefs.believed_limit(i, j), limit)
    is_limit = answer.get(j)?.written is some(:speed(_))
    for was_paired in [false, true] {
      var open = band.at(j)
      if repeats[j - band.first] and not was_paired { open.paired = none }

      var worst: Way? = none
      if open.paired is some(found) {
        worst = worse(worst, :paired(found), later[j + 1][Int(was_paired or is_limit)])
      }

      if open.can_miss { worst = worse(worst, :missed, later[j][Int(was_paired)]) }
      if open.can_skip {
        worst = worse(worst, :extra, here[j + 1][Int(was_paired and not is_limit)])
      }

      steps[j][Int(was_paired)] = worst?.step
      here[j][Int(was_paired)] = worst.map(way => way.danger + over)
    }
  }

  steps
}

// Says of each position in the band whether its line is a limit that's written again, with no other
// limit between, after a line that could be paired with this landmark just as well.
fn repeated_limits(band: Band, answer: [Recalled], later: [Dangers]) -> List<Bool> {
  claim result.size == band.choices.size
  claim every at, is_repeat in result {
    if is_repeat {
      band.has_earlier_pair(answer, answer[band.first + at].written, band.first + at)
    }
  }

  var repeats = List.filled(band.choices.size, false), pairable: Speed? = none
  for at, open in band.choices {
    invariant if pairable is some(limit) {
      band.has_earlier_pair(answer, :speed(limit), band.first + at)
    }

    j = band.first + at
    some(:speed(limit)) = answer.get(j)?.written else continue
    if limit == pairable {
      repeats[at] = true
    } else {
      pairable = if open.paired is not none and later[j + 1][1] is not none { limit } else { none }
    }
  }

  repeats
}

fn worse(so_far: Way?, step: Step, after: i128?) -> Way? {
  danger = after else return so_far
  if so_far is some(way) and way.danger >= danger { way } else { Way { step, danger } }
}

// Keeps only the choices of the best alignments that have each place at its first line. Only the
// claims need the answer.
fn bands_in_reach(route: [Landmark], answer: [Recalled], choices: [List<Choices>]) -> List<Band> {
  proved require choices.size == route.size
  proved require every i in 0..route.size { are_all_best(choices[i], route, answer, i) }
  claim result.size == route.size and every i, band in result { band.is_at(route, answer, i) }

  var bands = List<Band>(), before = Band { first: 0, choices: [Choices { can_miss: true }] }
  for i, open in choices {
    invariant has_tied_repeat(route, answer) or before.enters(route, answer, i)

    var band = band_after(before, open)
    proof if not has_tied_repeat(route, answer) {
      follows_the_best(band, before, open, route, answer, i, open.size)
    }

    prove band.is_at(route, answer, i)
    if route[i] is :place(_) { band.keep_first_pair() }
    prove band.is_at(route, answer, i)
    bands.push(band)
    before = band
  }

  bands
}

fn Band.keep_first_pair(edit self) {
  claim @end() == (old self).end()
  claim every j in 0..@end() {
    @at(j) == (old self).at(j)
      or (@at(j) == Choices { ..(old self).at(j), paired: none }
        and (old self).at(j).paired is not none
        and any first in 0..j { (old self).at(first).paired is not none })
  }

  first = @choices.find_where(open => open.paired is not none) else return
  for at in first + 1..@choices.size { @choices[at].paired = none }
}

// Returns the next landmark's choices, at just the positions that the steps of `before` lead on to.
fn band_after(before: Band, choices: [Choices]) -> Band {
  proved require before.end() <= choices.size
  claim result.follows(before, choices, choices.size)

  var band = Band { first: before.first }
  for j in before.first..choices.size {
    if before.at(j).can_miss or before.at(j - 1).paired is not none or band.at(j - 1).can_skip {
      band.choices.push(choices[j])
    } else if j >= before.end() {
      break
    } else if band.choices.is_empty() {
      band.first = j + 1
    } else {
      band.choices.push(Choices {})
    }
  }

  band
}

// The rest of this file defines terms for the claims of `settle`, and proves them.

// Each of these steps leads to the best fit.
spec fn Choices.keep_the_fit(self, route: [Landmark], answer: [Recalled], i: Int, j: Int) -> Bool {
  (if @paired is some(found) { keeps_the_fit(:paired(found), route, answer, i, j) })
    and (if @can_miss { keeps_the_fit(:missed, route, answer, i, j) })
    and if @can_skip { keeps_the_fit(:extra, route, answer, i, j) }
}

// And no other step does.
pub spec fn Choices.are_best(self, route: [Landmark], answer: [Recalled], i: Int, j: Int) -> Bool {
  @keep_the_fit(route, answer, i, j)
    and (@paired is not none) == pair_keeps_the_fit(route, answer, i, j)
    and @can_miss == keeps_the_fit(:missed, route, answer, i, j)
    and @can_skip == keeps_the_fit(:extra, route, answer, i, j)
}

pub spec fn are_all_best(
  choices: [Choices],
  route: [Landmark],
  answer: [Recalled],
  i: Int,
) -> Bool {
  choices.size == answer.size + 1
    and every j, open in choices { open.are_best(route, answer, i, j) }
}

// The worth has the best fit, and falls short in danger only if a repeated line settles a tie.
pub spec fn is_settled(worth: Worth, best: Worth, route: [Landmark], answer: [Recalled]) -> Bool {
  worth.is_level_with(best)
    and worth.danger <= best.danger
    and (worth == best or has_tied_repeat(route, answer))
}

pub spec fn is_sound(step: Step, route: [Landmark], answer: [Recalled], i: Int, j: Int) -> Bool {
  can_take(step, route, answer, i, j)
    and is_settled(
      best_by(step, route, answer, i, j),
      best_from(route, answer, i, j),
      route,
      answer,
    )
}

spec fn are_sound(steps: [Steps], route: [Landmark], answer: [Recalled], i: Int) -> Bool {
  steps.size == answer.size + 1 and every j, both in steps {
    (if both[0] is some(step) { is_sound(step, route, answer, i, j) })
      and if both[1] is some(step) { is_sound(step, route, answer, i, j) }
  }
}

// With no tied repeat, each position that's reached from `from` on has the most danger there is.
spec fn are_worst(
  dangers: [Dangers],
  route: [Landmark],
  answer: [Recalled],
  i: Int,
  from: Int,
) -> Bool {
  has_tied_repeat(route, answer) or every j, both in dangers {
    if j >= from and is_reached(route, answer, i, j) {
      most = best_from(route, answer, i, j).danger
      both[0] is some(one) and one == most and both[1] is some(other) and other == most
    }
  }
}

// With no tied repeat, the band has all the choices of the best alignments at `route[i]`.
spec fn Band.is_at(self, route: [Landmark], answer: [Recalled], i: Int) -> Bool {
  @end() <= answer.size + 1
    and (every j in 0..answer.size + 1 { @at(j).keep_the_fit(route, answer, i, j) })
    and (has_tied_repeat(route, answer) or @is_whole(route, answer, i, answer.size + 1))
}

spec fn Band.is_whole(self, route: [Landmark], answer: [Recalled], i: Int, end: Int) -> Bool {
  every j in 0..end {
    if is_reached(route, answer, i, j) {
      @at(j).are_best(route, answer, i, j)
    } else {
      @at(j) == Choices {}
    }
  }
}

// Before `end`, the band has the choices at just the positions that a step leads to.
spec fn Band.follows(self, before: Band, choices: [Choices], end: Int) -> Bool {
  @end() <= choices.size and every j, open in choices {
    is_led_to = before.at(j).can_miss or before.at(j - 1).paired is not none or @at(j - 1).can_skip
    j >= end or @at(j) == if is_led_to { open } else { Choices {} }
  }
}

spec fn Band.has_earlier_pair(self, answer: [Recalled], limit: Landmark, j: Int) -> Bool {
  any first in 0..j {
    @at(first).paired is not none and has_only_limit(answer, limit, first, j)
  }
}

// The band's steps lead to just the positions at which a best alignment comes to `route[i]`.
spec fn Band.enters(self, route: [Landmark], answer: [Recalled], i: Int) -> Bool {
  every j in 0..answer.size + 1 {
    (@at(j).can_miss or @at(j - 1).paired is not none)
      == ((i == 0 and j == 0)
        or (keeps_the_fit(:missed, route, answer, i - 1, j) and is_reached(route, answer, i - 1, j))
        or could_pair(route, answer, i - 1, j - 1))
  }
}

proof fn follows_the_best(
  band: Band,
  before: Band,
  choices: [Choices],
  route: [Landmark],
  answer: [Recalled],
  i: Int,
  end: Int,
) {
  require 0 <= i < route.size, 0 <= end <= choices.size, are_all_best(choices, route, answer, i)
  require before.enters(route, answer, i), band.follows(before, choices, choices.size)
  decreases end
  claim band.is_whole(route, answer, i, end)

  if end > 0 {
    follows_the_best(band, before, choices, route, answer, i, end - 1)
  }
}
