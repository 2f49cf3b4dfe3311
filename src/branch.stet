// Identifies the branch that an answer describes.
import ./alignment { Alignment, align }
import ./early_start { as_marked, is_start_of }
import ./journey { Journey }
import ./marks
import ./recall { Recalled }
import ./proving/worth { Worth, best_from, fits_as_well }

pub data Branch { journey: Journey, alignment: Alignment, rivals: List<Rival> }

// Another branch that fits the answer at least as well, and whether the answer is too fast on it.
pub data Rival { name: Text, is_too_fast: Bool }

// `requested` is the position of a journey to mark against, however well the others fit.
pub fn identify(journeys: [Journey], answer: [Recalled], requested: Size? = none) -> Branch {
  // What's marked is the journey that's named, and the lines that were written.
  claim any journey in journeys { result.is_marked_on(journey, answer) }
  claim if requested is some(at) {
    result.is_marked_on(journeys[at], answer)
      and result.alignment == aligned_on(journeys[at], answer)
  }

  // Every journey is tried, and compared with the one that's marked.
  claim every journey in journeys { aligned_on(journey, answer) returns _ }
  claim if requested is none { result.is_the_best_of(journeys, answer) }
  claim result.names_every_rival(journeys, answer)
  claim result.names_only_rivals(journeys, answer)

  alignments = journeys.map(journey => aligned_on(journey, answer))
  chosen = requested else choose(alignments)
  prove every at, journey in journeys { alignments[at] == aligned_on(journey, answer) }
  prove every at, journey in journeys { worth_on(journey, answer).is_fit(alignments[at].fit) }

  var rivals = List<Rival>()
  for at, other in alignments {
    if at != chosen and rank_by_places(other) >= rank_by_places(alignments[chosen]) {
      rivals.push(Rival { name: journeys[at].name, is_too_fast: other.danger > 0 })
    }
  }

  Branch { journey: journeys[chosen], alignment: alignments[chosen], rivals }
}

pub fn aligned_on(journey: Journey, answer: [Recalled]) -> Alignment {
  (lines, early) = early_start.arrange(journey.landmarks, answer)
  align(journey.landmarks, lines, early)
}

// Returns the position of the alignment to mark. Limits alone can score well on a line that runs
// the other way, so one that seems backward is passed over if any has more places aligned.
fn choose(alignments: [Alignment]) -> Size {
  has_more_places = alignments.any(each => each.fit.places > 1)
  alignments.find_max_by(each => {
    is_passed_over = has_more_places and seems_backward(each)
    (not is_passed_over, rank_by_score(each))
  }) else panic("at least one journey is offered")
}

fn seems_backward(aligned: Alignment) -> Bool {
  aligned.fit.places == 1 and marks.has_place_out_of_order(aligned)
}

// This picks the branch to mark. The score comes first, or one forgotten place could tip an answer
// onto a branch where its limits are wrong. After the places aligned come the shortest branch, on
// which the least was forgotten, and then the one on which the answer is most dangerous.
fn rank_by_score(aligned: Alignment) -> (Int, Int, Int, i128) {
  (aligned.fit.credit, aligned.fit.places, -aligned.route.size, aligned.danger)
}

// This picks the rivals. The places come first, so that a branch which the trainee may have meant
// is named even if their limits for it are too wrong to score.
fn rank_by_places(aligned: Alignment) -> (Int, Int) { (aligned.fit.places, aligned.fit.credit) }

// The rest of this file defines terms for the claims of `identify`.

pub spec fn Branch.is_marked_on(self, journey: Journey, answer: [Recalled]) -> Bool {
  @journey == journey
    and @alignment.route == journey.landmarks
    and @alignment.answer == as_marked(journey.landmarks, answer)
    and is_start_of(@alignment.early, journey.landmarks, answer)
}

// The journey isn't passed over, and none of the rest ranks above it.
pub spec fn Branch.is_the_best_of(self, journeys: [Journey], answer: [Recalled]) -> Bool {
  not is_passed_over(@alignment, journeys, answer) and every journey in journeys {
    other = aligned_on(journey, answer)
    is_passed_over(other, journeys, answer)
      or rank_spec(@worth(), @alignment) >= rank_spec(worth_on(journey, answer), other)
  }
}

// The most credit ranks highest, then the most places aligned, the shortest and the most dangerous.
spec fn rank_spec(worth: Worth, aligned: Alignment) -> (Int, Int, Int, Int) {
  (worth.credit, worth.places, -aligned.route.size, aligned.danger)
}

// Every other journey that fits as well is a rival.
pub spec fn Branch.names_every_rival(self, journeys: [Journey], answer: [Recalled]) -> Bool {
  every journey in journeys {
    if journey.name != @journey.name and @is_rivaled_by(journey, answer) {
      any rival in @rivals { rival.describes(journey, aligned_on(journey, answer)) }
    }
  }
}

// Every rival is a journey that fits as well.
pub spec fn Branch.names_only_rivals(self, journeys: [Journey], answer: [Recalled]) -> Bool {
  every rival in @rivals {
    any journey in journeys {
      rival.describes(journey, aligned_on(journey, answer)) and @is_rivaled_by(journey, answer)
    }
  }
}

spec fn Branch.is_rivaled_by(self, journey: Journey, answer: [Recalled]) -> Bool {
  fits_as_well(worth_on(journey, answer), @worth())
}

spec fn Rival.describes(self, journey: Journey, aligned: Alignment) -> Bool {
  @name == journey.name and @is_too_fast == (aligned.danger > 0)
}

pub spec fn is_passed_over(aligned: Alignment, journeys: [Journey], answer: [Recalled]) -> Bool {
  aligned.fit.places == 1
    and (any row in aligned.rows { marks.is_out_of_order(aligned, row) })
    and any journey in journeys { worth_on(journey, answer).places > 1 }
}

pub spec fn Branch.worth(self) -> Worth { best_from(@alignment.route, @alignment.answer, 0, 0) }

pub spec fn worth_on(journey: Journey, answer: [Recalled]) -> Worth {
  best_from(journey.landmarks, as_marked(journey.landmarks, answer), 0, 0)
}
