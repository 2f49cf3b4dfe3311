import ./landmarks { Kind, Place }
import ./samples { answer_to, chart_of }

fn steps(route: Str, answer: Str) -> Text {
  sample = chart_of("line M; {route}")
  rows = align(sample.routes[0].landmarks, answer_to(sample, answer)).rows
  rows.map(row => if row.step is :paired(found) { "{found}" } else { "{row.step}" }).join(" ")
}

const short_route = "station Ashby; speed 60; signal S1; speed 30; station Moor"

test "omissions, inventions and misspellings don't disturb what follows" {
  expect steps(short_route, short_route) == "right right right right right"
  expect steps(short_route, "station Ashbey; speed 60; speed 30; signal S9; station Moor")
    == "misspelled right missed right extra right"
  expect steps(short_route, "") == "missed missed missed missed missed"
}

test "a wrong limit or kind is still aligned" {
  expect steps(short_route, "station Ashby; speed 50; signal S1; speed 30; junction Moor")
    == "right wrong_limit right right wrong_kind"
}

test "a landmark that's written twice is paired once" {
  expect steps(
    short_route,
    "station Ashby; station Ashby; speed 60; signal S1; speed 30; speed 30; station Moor",
  ) == "right extra right right right extra right"
}

test "the right limits in the wrong place aren't credited at a place's expense" {
  expect steps(
    "station A; speed 60; station B; speed 30; speed 70; station C",
    "station A; speed 60; speed 30; speed 70; station B; station C",
  ) == "right right extra extra right missed missed right"
}

test "of two equal readings, the more dangerous is taken" {
  // The trainee may speed up at the first change, or slow down only at the last.
  expect steps(
    "station A; speed 20; speed 30; speed 50; station B",
    "station A; speed 20; speed 40; station B",
  ) == "right right wrong_limit missed right"
  expect steps(
    "station A; speed 60; speed 30; speed 50; station B",
    "station A; speed 60; speed 20; station B",
  ) == "right right missed wrong_limit right"
}

// With so few landmarks, generated lists are full of repeats and ties.
type Token = a | b | c | slow | medium | fast
type Tokens = List<Token> where it.size <= 6

table speed_of(token: Token) -> Speed? {
  :slow          => 10
  :medium        => 25
  :fast          => 60
  :a or :b or :c => none
}

fn Token.landmark(self) -> Landmark {
  if speed_of(self) is some(limit) {
    :speed(limit)
  } else {
    :place(Place { kind: :station, name: @name })
  }
}

fn Token.recalled(self) -> Recalled {
  Recalled { written: @landmark(), meanings: [Place { kind: :station, name: @name }] }
}

// A slow model, which tries every alignment of `route[i..]` with `answer[j..]`.
fn best_fit(route: [Token], answer: [Token], i: Int, j: Int) -> (Fit, Int) {
  if i == route.size { return (Fit {}, 0) }

  var options: List<(Fit, Int)> = [best_fit(route, answer, i + 1, j)]
  if j < answer.size {
    options.push(best_fit(route, answer, i, j + 1))
    if route[i] == answer[j]
        or (speed_of(route[i]) is not none and speed_of(answer[j]) is not none) {
      (fit, danger) = best_fit(route, answer, i + 1, j + 1)
      options.push((with_pair(fit, route[i], answer[j]), danger))
    }
  }

  best = options.max() else panic("there's always one option")
  (best.0, best.1 + danger_at(route, answer, i, j))
}

fn with_pair(take fit: Fit, charted: Token, written: Token) -> Fit {
  fit.pairs += 1
  if charted == written { fit.credit += 1 }
  if speed_of(charted) is none { fit.places += 1 }
  fit
}

fn danger_at(route: [Token], answer: [Token], i: Int, j: Int) -> Int {
  if i == 0 or i == route.size { return 0 }
  limit = route[..max(i, 2)].filter_map(speed_of).last() else return 0
  believed = answer[..j].filter_map(speed_of).last() else return 0
  max(believed - limit, 0)
}

test "the rows are as good as the best of all alignments" (route: Tokens, answer: Tokens) {
  found = align(route.map(token => token.landmark()), answer.map(token => token.recalled()))
  var fit = Fit {}, danger = 0
  for row in found.rows {
    danger += danger_at(route, answer, row.route_at, row.answer_at)
    if row.step is :paired(_) {
      fit = with_pair(fit, route[row.route_at], answer[row.answer_at])
    }
  }

  expect (fit, danger) == best_fit(route, answer, 0, 0)
  expect found.fit == fit and found.danger == danger
}
