// Chooses among the alignments that have the best fit. Throughout, `i` is a position in the route
// and `j` is one in the answer.
import ./alignment { Step, beliefs_in, excess, track_limit }
import ./landmarks { Landmark }
import ./recall { Match, Recalled }

// The steps from one position that lead to the best fit.
pub data Choices { paired: Match? = none, can_miss: Bool = false, can_skip: Bool = false }

// A landmark's choices from `first` on. Best alignments stay close together, so it's usually short.
data Band { first: Size, choices: List<Choices> = [] }

fn Band.at(self, j: Int) -> Choices { @choices.get(j - @first) else Choices {} }
fn Band.end(self) -> Int { @first + @choices.size }

// A step, and the total excess speed that follows it.
data Way { step: Step, danger: i128 }

// Returns the step to take from each position, or none if the alignment doesn't go there.
pub fn settle(
  route: [Landmark],
  answer: [Recalled],
  choices: [List<Choices>],
) -> List<List<Step?>> {
  bands = bands_in_reach(choices)
  beliefs = beliefs_in(answer)
  var steps = List.filled(route.size, List<Step?>())
  var later = List<i128?>.filled(answer.size + 1, 0), here = copy later
  for i, band in reverse bands {
    limit = track_limit(route, i)
    steps[i] = List<Step?>.filled(later.size, none)
    for j in reverse band.first..band.end() {
      way = worst_way(band.at(j), j, here, later)
      steps[i][j] = way?.step
      here[j] = way.map(found => found.danger + excess(beliefs.limit(i, j), limit))
    }

    swap(edit here, edit later)
  }

  steps
}

// Keeps only the choices at the positions that a best alignment gets to.
fn bands_in_reach(choices: [List<Choices>]) -> List<Band> {
  var bands = List<Band>(), before = Band { first: 0, choices: [Choices { can_miss: true }] }
  for open in choices {
    before = band_after(before, open)
    bands.push(before)
  }

  bands
}

fn band_after(before: Band, choices: [Choices]) -> Band {
  var band = Band { first: before.first }
  for j in before.first..choices.size {
    if before.at(j).can_miss or before.at(j - 1).paired is not none or band.at(j - 1).can_skip {
      band.choices.push(choices[j])
    } else if j >= before.end() {
      break
    } else if band.choices.is_empty() {
      band.first = j + 1
    } else {
      band.choices.push(Choices {})
    }
  }

  band
}

// If an answer can be read in two ways, the more dangerous one is taken. `here` and `later` have
// the danger from this landmark on, and from the next.
fn worst_way(open: Choices, j: Size, here: [i128?], later: [i128?]) -> Way? {
  var worst: Way? = none
  if open.paired is some(found) { worst = worse(worst, :paired(found), later[j + 1]) }
  if open.can_miss { worst = worse(worst, :missed, later[j]) }
  if open.can_skip { worst = worse(worst, :extra, here[j + 1]) }
  worst
}

fn worse(so_far: Way?, step: Step, after: i128?) -> Way? {
  danger = after else return so_far
  if so_far is some(way) and way.danger >= danger { way } else { Way { step, danger } }
}
