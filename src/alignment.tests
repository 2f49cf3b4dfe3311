import random
import ./landmarks { Place }
import ./testing/samples { answer_to, chart_of }

fn steps(route: Str, answer: Str) -> Text {
  sample = chart_of("line M; {route}")
  rows = align(sample.routes[0].landmarks, answer_to(sample, answer)).rows
  rows.map(row => if row.step is :paired(found) { "{found}" } else { "{row.step}" }).join(" ")
}

const short_route = "station Ashby; speed 60; signal S1; speed 30; station Moor"

test "omissions, inventions and misspellings don't disturb what follows" {
  expect steps(short_route, short_route) == "right right right right right"
  expect steps(short_route, "station Ashbey; speed 60; speed 30; signal S9; station Moor")
    == "misspelled right missed right extra right"
  expect steps(short_route, "") == "missed missed missed missed missed"
}

test "a wrong limit or kind is still aligned" {
  expect steps(short_route, "station Ashby; speed 50; signal S1; speed 30; junction Moor")
    == "right wrong_limit right right wrong_kind"
}

test "a landmark that's written twice is paired once" {
  expect steps(
    short_route,
    "station Ashby; station Ashby; speed 60; signal S1; speed 30; speed 30; station Moor",
  ) == "right extra right right right extra right"
}

test "the right limits in the wrong place aren't credited at a place's expense" {
  expect steps(
    "station A; speed 60; station B; speed 30; speed 70; station C",
    "station A; speed 60; speed 30; speed 70; station B; station C",
  ) == "right right extra extra right missed missed right"
}

test "of two equal alignments, the more dangerous is taken" {
  // The trainee may speed up at the first change, or slow down only at the last.
  expect steps(
    "station A; speed 20; speed 30; speed 50; station B",
    "station A; speed 20; speed 40; station B",
  ) == "right right wrong_limit missed right"
  expect steps(
    "station A; speed 60; speed 30; speed 50; station B",
    "station A; speed 60; speed 20; station B",
  ) == "right right missed wrong_limit right"
}

// With so few landmarks, generated lists are full of repeats and ties.
type Token = a | b | c | slow | medium | fast
type Tokens = List<Token> where it.size <= 6

table speed_of(token: Token) -> Speed? {
  :slow          => 10
  :medium        => 25
  :fast          => 60
  :a or :b or :c => none
}

fn Token.landmark(self) -> Landmark {
  if speed_of(self) is some(limit) {
    :speed(limit)
  } else {
    :place(Place { kind: :station, name: @name })
  }
}

fn Token.recalled(self) -> Recalled {
  Recalled { written: @landmark(), meanings: [Place { kind: :station, name: @name }] }
}

// An alignment, as the model sees it. `pairs` has the position in the route and in the answer of
// each line that's paired.
data Candidate { pairs: List<(Int, Int)> = [], fit: Fit = Fit {}, danger: Int = 0 }

// A slow model, which tries every alignment of `route[i..]` with `answer[j..]`, and returns all
// those with the best fit.
fn best_candidates(route: [Token], answer: [Token], i: Int, j: Int) -> List<Candidate> {
  if i == route.size { return [Candidate {}] }

  var options = best_candidates(route, answer, i + 1, j)
  if j < answer.size {
    options += best_candidates(route, answer, i, j + 1)
    if route[i] == answer[j]
        or (speed_of(route[i]) is not none and speed_of(answer[j]) is not none) {
      options += best_candidates(route, answer, i + 1, j + 1).map(rest => {
        Candidate {
          ..rest,
          pairs: [(i, j)] + rest.pairs,
          fit: with_pair(rest.fit, route[i], answer[j]),
        }
      })
    }
  }

  best = options.map(option => option.fit).max() else panic("there's always one option")
  options.retain(option => option.fit == best)
  for edit option in options { option.danger += danger_at(route, answer, i, j) }
  options
}

// Leaves out each candidate that aligns a place with a later line than another does. The places are
// taken in the route's order.
fn with_first_places(route: [Token], take candidates: List<Candidate>) -> List<Candidate> {
  for at, token in route {
    if speed_of(token) is not none { continue }
    first = candidates.filter_map(candidate => candidate.line_for(at)).min() else continue
    candidates.retain(candidate => (candidate.line_for(at) else first) == first)
  }

  candidates
}

fn Candidate.line_for(self, at: Int) -> Int? { @pairs.first_where(pair => pair.0 == at)?.1 }

// Returns the earlier lines that give the same limit as `answer[j]`, with no other limit between.
fn same_limit_before(answer: [Token], j: Int) -> List<Int> {
  var found = List<Int>()
  for earlier in reverse 0..j {
    if speed_of(answer[earlier]) is none { continue }
    if answer[earlier] != answer[j] { break }
    found.push(earlier)
  }

  found
}

// Leaves out each candidate that passes over a limit and pairs its repeat, if the first would do.
fn with_first_limits(answer: [Token], candidates: [Candidate]) -> List<Candidate> {
  possible = Set.of(candidates.flat_map(candidate => candidate.pairs))
  candidates.filter(candidate => candidate.pairs.all(((i, j)) => {
    earlier = same_limit_before(answer, j)
    previous = earlier.first() else return true
    candidate.pairs.any(pair => pair.1 == previous) or not earlier.any(k => possible.has((i, k)))
  }))
}

fn with_pair(take fit: Fit, charted: Token, written: Token) -> Fit {
  fit.pairs += 1
  if charted == written { fit.credit += 1 }
  if speed_of(charted) is none { fit.places += 1 }
  fit
}

fn danger_at(route: [Token], answer: [Token], i: Int, j: Int) -> Int {
  if i == 0 or i == route.size { return 0 }
  limit = route[..max(i, 2)].filter_map(speed_of).last() else return 0
  believed = answer[..j].filter_map(speed_of).last() else return 0
  max(believed - limit, 0)
}

// The rows are the most dangerous of the best alignments that take a repeated line the first time.
fn expect_as_modelled(route: [Token], answer: [Token]) {
  found = align(route.map(token => token.landmark()), answer.map(token => token.recalled()))
  var candidate = Candidate {}
  for row in found.rows {
    candidate.danger += danger_at(route, answer, row.route_at, row.answer_at)
    if row.step is :paired(_) {
      candidate.pairs.push((row.route_at, row.answer_at))
      candidate.fit = with_pair(candidate.fit, route[row.route_at], answer[row.answer_at])
    }
  }

  allowed =
    with_first_limits(answer, with_first_places(route, best_candidates(route, answer, 0, 0)))
  expect allowed.has(candidate) and allowed.all(other => other.danger <= candidate.danger)
  expect found.fit == candidate.fit and found.danger == candidate.danger
}

test "the rows are as good as the best of all alignments" (route: Tokens, answer: Tokens) {
  expect_as_modelled(route, answer)
}

test "ties are settled as the model says, in answers that keep repeating themselves" (seed: u64) {
  var rng = random.new(seed), route: List<Token> = [:a, :b, :c]
  for _ in 0..3 {
    route.insert(1 + rng.below(route.size - 1), Token.all[3 + rng.below(3)])
  }

  var answer = copy route
  for _ in 0..6 {
    line = answer[rng.below(answer.size)]
    answer.insert(rng.below(answer.size + 1), line)
    if answer.size > 7 { _ = answer.remove(rng.below(answer.size)) }
    expect_as_modelled(route, answer)
  }
}

test "a limit's repeat may be paired too, if that's the more dangerous alignment" {
  expect steps(
    "station A; speed 30; speed 70; station B",
    "station A; speed 20; speed 70; speed 70; station B",
  ) == "right extra wrong_limit right right"
}

test "a line that's written again is aligned the second time if that fits better" {
  expect steps(
    short_route,
    "signal S1; station Ashby; speed 60; signal S1; junction Moor; speed 30; station Moor",
  ) == "extra right right right extra right right"
}
