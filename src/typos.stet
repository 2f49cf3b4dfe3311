// Counts the typos between two words.

// A typo is a character that's missing, extra, wrong, or swapped with the next one. Returns none if
// there are more than `allowed`.
pub fn count_typos(expected: Str, written: Str, allowed: Int) -> Int? {
  claim if result is some(typos) { 0 <= typos <= allowed }

  a = expected.char_list()
  b = written.char_list()
  if (a.size - b.size).abs() > allowed { return none }

  // `current[j]` counts the typos between `a[..i]` and `b[..j]`, and the others are for earlier i.
  var previous: List<Int> = List.filled_by(b.size + 1, j => j), before_previous = List<Int>()
  for i in 1..=a.size {
    invariant every count in previous + before_previous { count >= 0 }

    var current: List<Int> = [i]
    for j in 1..=b.size {
      replaced = previous[j - 1] + if a[i - 1] == b[j - 1] { 0 } else { 1 }
      fewest = min(replaced, min(previous[j], current[j - 1]) + 1)
      is_swap = i > 1 and j > 1 and a[i - 1] == b[j - 2] and a[i - 2] == b[j - 1]
      current.push(if is_swap { min(fewest, before_previous[j - 2] + 1) } else { fewest })
    }

    before_previous = previous
    previous = current
  }

  if previous[b.size] <= allowed { previous[b.size] } else { none }
}

test "counts each kind of typo" {
  expect count_typos("signal", each("sgnal", "signall", "signél", "isgnal", "signla"), 1) == 1
  expect count_typos("kitten", "sitting", 3) == 3 and count_typos("kitten", "sitting", 2) is none
  expect count_typos("", "ab", 2) == 2
}

test "only equal words have no typos, and their order doesn't matter" (a: Text, b: Text) {
  expect count_typos(a, a, 0) == 0
  expect (count_typos(a, b, 9) == 0) == (a == b)
  expect count_typos(a, b, 9) == count_typos(b, a, 9)
}
