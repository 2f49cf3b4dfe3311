// Chooses among the alignments that have the best fit. Throughout, `i` is a position in the route
// and `j` is one in the answer.
import ./alignment { Beliefs, Step, beliefs_in, excess, track_limit }
import ./landmarks { Landmark, Speed }
import ./recall { Match, Recalled }

// The steps from one position that lead to the best fit.
pub data Choices { paired: Match? = none, can_miss: Bool = false, can_skip: Bool = false }

// A landmark's choices from `first` on. Best alignments stay close together, so it's usually short.
data Band { first: Size, choices: List<Choices> = [] }

fn Band.at(self, j: Int) -> Choices { @choices.get(j - @first) else Choices {} }
fn Band.end(self) -> Int { @first + @choices.size }

// What may be done at a position depends on whether the answer's last limit was paired. So these
// two have one item for when it wasn't, and then one for when it was.

// The step to take, or none if no alignment may go on from there.
pub type Steps = [Step?; 2]

// The total excess speed from there on.
type Dangers = [i128?; 2]

// A step, and the total excess speed that follows it.
data Way { step: Step, danger: i128 }

// Returns the steps for `route[i..]` and `answer[j..]` at `[i][j]`. A place that's written again is
// aligned at its first line, and then so is a limit. Any other tie goes to the more dangerous
// reading.
pub fn settle(
  route: [Landmark],
  answer: [Recalled],
  choices: [List<Choices>],
) -> List<List<Steps>> {
  bands = bands_in_reach(route, choices)
  beliefs = beliefs_in(answer)
  var steps = List.filled(route.size, List<Steps>())
  var later = List<Dangers>.filled(answer.size + 1, [0, 0]), here = copy later
  for i, band in reverse bands {
    steps[i] = settle_at(route, i, answer, beliefs, band, later, edit here)
    swap(edit here, edit later)
  }

  steps
}

// Returns the steps at `route[i]`. `later` has the dangers from the next landmark on, and `here`
// gets those from this one on.
fn settle_at(
  route: [Landmark],
  i: Size,
  answer: [Recalled],
  beliefs: Beliefs,
  band: Band,
  later: [Dangers],
  edit here: List<Dangers>,
) -> List<Steps> {
  limit = track_limit(route, i)
  repeats = repeated_limits(band, answer, later)
  var steps = List<Steps>.filled(later.size, [none, none])
  for j in reverse band.first..band.end() {
    over = excess(beliefs.limit(i, j), limit)
    is_limit = answer.get(j)?.written is some(:speed(_))
    for was_paired in [false, true] {
      var open = band.at(j)
      if repeats[j - band.first] and not was_paired { open.paired = none }

      var worst: Way? = none
      if open.paired is some(found) {
        worst = worse(worst, :paired(found), later[j + 1][Int(was_paired or is_limit)])
      }

      if open.can_miss { worst = worse(worst, :missed, later[j][Int(was_paired)]) }
      if open.can_skip {
        worst = worse(worst, :extra, here[j + 1][Int(was_paired and not is_limit)])
      }

      steps[j][Int(was_paired)] = worst?.step
      here[j][Int(was_paired)] = worst.map(way => way.danger + over)
    }
  }

  steps
}

// Says of each position in the band whether its line is a limit that's written again, with no other
// limit between, after a line that could be paired with this landmark just as well.
fn repeated_limits(band: Band, answer: [Recalled], later: [Dangers]) -> List<Bool> {
  var repeats = List.filled(band.choices.size, false), pairable: Speed? = none
  for at, open in band.choices {
    j = band.first + at
    some(:speed(limit)) = answer.get(j)?.written else continue
    if limit == pairable {
      repeats[at] = true
    } else {
      pairable = if open.paired is not none and later[j + 1][1] is not none { limit } else { none }
    }
  }

  repeats
}

fn worse(so_far: Way?, step: Step, after: i128?) -> Way? {
  danger = after else return so_far
  if so_far is some(way) and way.danger >= danger { way } else { Way { step, danger } }
}

// Keeps only the choices of the best alignments that have each place at its first line.
fn bands_in_reach(route: [Landmark], choices: [List<Choices>]) -> List<Band> {
  var bands = List<Band>(), before = Band { first: 0, choices: [Choices { can_miss: true }] }
  for i, open in choices {
    before = band_after(before, open)
    if route[i] is :place(_) { before.keep_first_pair() }
    bands.push(before)
  }

  bands
}

fn Band.keep_first_pair(edit self) {
  first = @choices.find_where(open => open.paired is not none) else return
  for at in first + 1..@choices.size { @choices[at].paired = none }
}

fn band_after(before: Band, choices: [Choices]) -> Band {
  var band = Band { first: before.first }
  for j in before.first..choices.size {
    if before.at(j).can_miss or before.at(j - 1).paired is not none or band.at(j - 1).can_skip {
      band.choices.push(choices[j])
    } else if j >= before.end() {
      break
    } else if band.choices.is_empty() {
      band.first = j + 1
    } else {
      band.choices.push(Choices {})
    }
  }

  band
}
