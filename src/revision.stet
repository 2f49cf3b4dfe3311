// Lists what a trainee has to revise, with the most serious misunderstanding first.
import ./alignment { Alignment }
import ./landmarks { Kind, Landmark }
import ./limits { excess, is_past_first_limit_spec }
import ./marks { Mark }
import ./stretches { Stretch }
import ./proving/dangers

// These are in order, from the most serious.
pub table Fault  | heading: Str {
  too_fast       | "Too fast"
  no_limit       | "No limit remembered"
  wrong_branch   | "From another branch"
  forgotten      | "Forgotten"
  out_of_order   | "Out of order"
  wrong_kind     | "Wrong kind"
  not_on_chart   | "Not on the chart"
  not_on_journey | "Not on this journey"
  too_slow       | "Too slow"
  repeated       | "Repeated"
  misspelled     | "Misspelled"
}

pub type Subject = stretch(Stretch) | place(row: Size, kind: Kind)
pub data Item { fault: Fault, subject: Subject }

// Items that are equally serious stay in the order of the route.
pub fn list(aligned: Alignment, whole_route: [Landmark]) -> List<Item> {
  // Wherever the remembered limit is too high, an item says so, and gives both limits.
  claim every row in 1..aligned.rows.size {
    if is_too_fast(aligned, row) {
      any item in result { item.warns_of(aligned, row) }
    }
  }

  // So does an item wherever no limit is remembered, once the chart has given its first.
  claim every row in 1..aligned.rows.size {
    if has_no_limit(aligned, row) {
      any item in result { item.fault is :no_limit and item.is_about(aligned, row) }
    }
  }

  // A stretch is called too fast exactly when it is.
  claim every item in result { item.is_true_to(aligned) }

  // The alignment has some danger exactly when the list warns of a stretch.
  claim (aligned.danger > 0) == any item in result { item.fault is :too_fast }

  // Driving too fast comes before everything else, and the largest excess comes first.
  claim every later in 0..result.size {
    every earlier in 0..later { result[earlier].excess() >= result[later].excess() }
  }

  var items = stretches.split(aligned).filter_map(speed_item) + place_items(aligned, whole_route)
  items.sort_by(item => item.rank())
  proof danger_is_listed(aligned, items)
  items
}

// The items that even a brief report lists, since driving too fast is reported whatever the score.
pub fn warnings(items: [Item]) -> List<Item> { items.filter(item => item.fault is :too_fast) }

// A lower rank is more serious. Within a fault, a larger error in speed comes first, and so does
// a lower limit that isn't known, or a more important kind of place.
fn Item.rank(self) -> (Int, Int) {
  within_fault = match @subject {
    :stretch(stretch) => if stretch.believed is some(speed) {
      -(speed - stretch.limit).abs()
    } else {
      stretch.limit
    }
    :place(_, kind) => Int(kind)
  }

  (Int(@fault), within_fault)
}

fn speed_item(stretch: Stretch) -> Item? {
  fault: Fault = match stretch.verdict() {
    :too_fast => :too_fast
    :too_slow => :too_slow
    :no_limit => :no_limit
    :right => return none
  }

  Item { fault, subject: :stretch(stretch) }
}

// A mistaken speed change has no item of its own, since the stretch that it spoils has one.
fn place_items(aligned: Alignment, whole_route: [Landmark]) -> List<Item> {
  claim every item in result { item.subject is :place(_, _) and item.fault is not :too_fast }

  var items = List<Item>()
  for at, mark in marks.mark_rows(aligned, whole_route) {
    row = aligned.rows[at]
    landmark = if row.step is :extra {
      aligned.answer[row.answer_at].written
    } else {
      aligned.route[row.route_at]
    }

    if landmark is :place(place) and fault_of(mark) is some(fault) {
      items.push(Item { fault, subject: :place(at, place.kind) })
    }
  }

  items
}

// A place that's out of order has two rows, and is listed at the one where it belongs.
table fault_of(mark: Mark) -> Fault? {
  :other_branch                            => :wrong_branch
  :forgotten                               => :forgotten
  :belongs_here                            => :out_of_order
  :paired(:wrong_kind)                     => :wrong_kind
  :not_on_chart                            => :not_on_chart
  :not_on_journey                          => :not_on_journey
  :repeated                                => :repeated
  :paired(:misspelled)                     => :misspelled
  :out_of_order or :no_change_here         => none
  :paired(:right) or :paired(:wrong_limit) => none
}

// The items that a brief report keeps warn of every stretch that's too fast, and of nothing else.
// The largest excess still comes first.
pub proof fn no_warning_is_left_out(aligned: Alignment, whole_route: [Landmark]) {
  claim if list(aligned, whole_route) returns items and warnings(items) returns kept {
    every row in 1..aligned.rows.size {
      if is_too_fast(aligned, row) {
        any item in kept { item.warns_of(aligned, row) }
      }
    }
  }

  claim if list(aligned, whole_route) returns items and warnings(items) returns kept {
    every later in 0..kept.size {
      kept[later].is_true_to(aligned)
        and kept[later].excess() > 0
        and every earlier in 0..later { kept[earlier].excess() >= kept[later].excess() }
    }
  }
}

// The rest of this file defines terms for the claims above.

spec fn is_too_fast(aligned: Alignment, row: Int) -> Bool {
  aligned.charted_limit_spec(row) is some(limit)
    and aligned.believed_limit_spec(row) is some(speed)
    and speed > limit
}

spec fn has_no_limit(aligned: Alignment, row: Int) -> Bool {
  aligned.charted_limit_spec(row) is not none
    and aligned.believed_limit_spec(row) is none
    and is_past_first_limit_spec(aligned.rows[row].route_at)
}

pub spec fn Item.says_too_fast(self, limit: Int, speed: Int) -> Bool {
  @fault is :too_fast
    and @subject is :stretch(stretch)
    and stretch.limit == limit
    and stretch.believed == speed
}

spec fn Item.warns_of(self, aligned: Alignment, row: Int) -> Bool {
  @fault is :too_fast and @is_about(aligned, row)
}

spec fn Item.is_about(self, aligned: Alignment, row: Int) -> Bool {
  @subject is :stretch(stretch) and stretch.leads_to(row) and stretch.is_true_to(aligned)
}

spec fn Item.is_true_to(self, aligned: Alignment) -> Bool {
  if @subject is :stretch(stretch) and not stretch.is_true_to(aligned) { return false }
  (@fault is :too_fast) == (@excess() > 0)
}

// How far the remembered limit is above the chart's, or 0 if it isn't.
spec fn Item.excess(self) -> Int {
  if @subject is :stretch(stretch) and stretch.believed is some(speed) {
    max(speed - stretch.limit, 0)
  } else {
    0
  }
}

proof fn danger_is_listed(aligned: Alignment, items: [Item]) {
  require every item in items { item.is_true_to(aligned) }
  require every row in 1..aligned.rows.size {
    if is_too_fast(aligned, row) {
      any item in items { item.warns_of(aligned, row) }
    }
  }

  claim (aligned.danger > 0) == any item in items { item.fault is :too_fast }

  dangers.danger_is_on_a_row(aligned.rows, aligned.route, aligned.answer, aligned.early)
}
