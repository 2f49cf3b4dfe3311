// The second pass of aligning. The first has choices for every position, even where no best
// alignment goes. This one follows them from the start, and keeps the positions that are reached.
// Those make a band across the table, with a short run of lines for each landmark.
//
// The rules for repeated lines need the band. They ask whether an earlier line could be paired just
// as well, which is only so if a best alignment gets to that line. It also spares the third pass
// most of the table. Throughout, `i` is a position in the route and `j` is one in the answer.
import ./fits { Choices, are_all_best }
import ./landmarks { Landmark }
import ./recall { Recalled }
import ./proving/worth { could_pair, has_tied_repeat, is_reached, keeps_the_fit }

// One landmark's choices, from `answer[first]` on. A position that isn't reached has none.
pub data Band { first: Size, choices: List<Choices> = [] }

pub fn Band.at(self, j: Int) -> Choices { @choices.get(j - @first) else Choices {} }
pub fn Band.end(self) -> Int { @first + @choices.size }

// Returns a band for each landmark, with the choices of the best alignments that have each place at
// its first line. Only the claims need the answer.
pub fn bands_in_reach(
  route: [Landmark],
  answer: [Recalled],
  choices: [List<Choices>],
) -> List<Band> {
  proved require choices.size == route.size
  proved require every i in 0..route.size { are_all_best(choices[i], route, answer, i) }
  claim result.size == route.size and every i, band in result { band.is_at(route, answer, i) }

  var bands = List<Band>(), before = Band { first: 0, choices: [Choices { missed: true }] }
  for i, open in choices {
    invariant has_tied_repeat(route, answer) or before.enters(route, answer, i)

    var band = band_after(before, open)
    proof if not has_tied_repeat(route, answer) {
      follows_the_best(band, before, open, route, answer, i, open.size)
    }

    prove band.is_at(route, answer, i)
    if route[i] is :place(_) { band.keep_first_pair() }
    prove band.is_at(route, answer, i)
    bands.push(band)
    before = band
  }

  bands
}

// A place that's written again is aligned at the first line that will do.
fn Band.keep_first_pair(edit self) {
  claim @end() == (old self).end()
  claim every j in 0..@end() {
    @at(j) == (old self).at(j)
      or (@at(j) == Choices { ..(old self).at(j), paired: none }
        and (old self).at(j).paired is not none
        and any first in 0..j { (old self).at(first).paired is not none })
  }

  first = @choices.find_where(open => open.paired is not none) else return
  for at in first + 1..@choices.size { @choices[at].paired = none }
}

// Returns the next landmark's choices, at just the positions that the steps of `before` lead on to.
fn band_after(before: Band, choices: [Choices]) -> Band {
  proved require before.end() <= choices.size
  claim result.follows(before, choices, choices.size)

  var band = Band { first: before.first }
  for j in before.first..choices.size {
    if before.at(j).missed or before.at(j - 1).paired is not none or band.at(j - 1).extra {
      band.choices.push(choices[j])
    } else if j >= before.end() {
      break
    } else if band.choices.is_empty() {
      band.first = j + 1
    } else {
      band.choices.push(Choices {})
    }
  }

  band
}

// The rest of this file defines terms for the claims of `bands_in_reach`, and proves them.

// With no tied repeat, the band has all the choices of the best alignments at `route[i]`.
pub spec fn Band.is_at(self, route: [Landmark], answer: [Recalled], i: Int) -> Bool {
  @end() <= answer.size + 1
    and (every j in 0..answer.size + 1 { @at(j).keep_the_fit(route, answer, i, j) })
    and (has_tied_repeat(route, answer) or @is_whole(route, answer, i, answer.size + 1))
}

spec fn Band.is_whole(self, route: [Landmark], answer: [Recalled], i: Int, end: Int) -> Bool {
  every j in 0..end {
    if is_reached(route, answer, i, j) {
      @at(j).are_best(route, answer, i, j)
    } else {
      @at(j) == Choices {}
    }
  }
}

// Before `end`, the band has the choices at just the positions that a step leads to.
spec fn Band.follows(self, before: Band, choices: [Choices], end: Int) -> Bool {
  @end() <= choices.size and every j, open in choices {
    is_led_to = before.at(j).missed or before.at(j - 1).paired is not none or @at(j - 1).extra
    j >= end or @at(j) == if is_led_to { open } else { Choices {} }
  }
}

// The band's steps lead to just the positions at which a best alignment comes to `route[i]`.
spec fn Band.enters(self, route: [Landmark], answer: [Recalled], i: Int) -> Bool {
  every j in 0..answer.size + 1 {
    (@at(j).missed or @at(j - 1).paired is not none)
      == ((i == 0 and j == 0)
        or (keeps_the_fit(:missed, route, answer, i - 1, j) and is_reached(route, answer, i - 1, j))
        or could_pair(route, answer, i - 1, j - 1))
  }
}

proof fn follows_the_best(
  band: Band,
  before: Band,
  choices: [Choices],
  route: [Landmark],
  answer: [Recalled],
  i: Int,
  end: Int,
) {
  require 0 <= i < route.size, 0 <= end <= choices.size, are_all_best(choices, route, answer, i)
  require before.enters(route, answer, i), band.follows(before, choices, choices.size)
  decreases end
  claim band.is_whole(route, answer, i, end)

  if end > 0 {
    follows_the_best(band, before, choices, route, answer, i, end - 1)
  }
}
