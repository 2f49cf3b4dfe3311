// The share of the points that an answer needs for a brief report.
pub data Percent { value: Int } where 0 <= value <= 100

// Nothing is rounded, so 2 of 3 reaches 66 but not 67.
pub fn Percent.is_reached(self, score: Int, out_of: Size) -> Bool {
  claim if out_of > 0 { result == (@value <= (score * 100).floor_div(out_of)) }

  score * 100 >= @value * out_of
}

pub Percent is Shown {
  fn text(self) -> Text { "{@value}" }
}

// The command line would take an Int with a sign.
pub Percent is FromText {
  misfit = "must be a whole number from 0 to 100, with no % sign"

  fn read(text: Str) -> Percent? {
    value = try text.parse_digits(10)
    if value <= 100 { Percent { value } } else { none }
  }
}
