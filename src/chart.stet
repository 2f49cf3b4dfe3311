// Reads a training chart, and spells out each of its lines and branches as a whole route.
import unicode
import ./landmarks { BadLine, Kind, Landmark, Line, Place, mentions_a_limit, split_lines }
import ./limits { last_limit }
import ./names { NameKey }

// A branch's route includes the line that it leaves, from the start as far as the junction.
pub data Route {
  name: Text,
  landmarks: List<Landmark>,
  return_signals: Set<Place>,  // those of its landmarks that count only going back
} where runs_end_to_end(landmarks)

// A route starts with a place and its first limit, and ends at a place.
pub fn runs_end_to_end(landmarks: [Landmark]) -> Bool {
  landmarks is [:place(_), :speed(_), .., :place(_)]
}

pub data Chart { routes: List<Route> } where routes.size > 0

// A route that's still being read.
type Draft {
  heading: Line,
  name: Text,
  landmarks: List<Landmark> = [],
  return_signals: Set<Place> = Set(),
  keys: List<(Kind, NameKey)?> = [],  // one for each landmark, and none for a speed change
  inherited: Size = 0,                // how many of the landmarks belong to the line that it leaves
}

pub fn parse(text: Str) -> Chart {
  var drafts = List<Draft>()
  for line in split_lines(text) {
    if line.keyword is "line" | "branch" {
      drafts.push(start_route(line, drafts))
    } else if drafts.is_empty() {
      fail line.error("a chart begins with a heading, as in \"line Main line\"")
    } else {
      drafts[drafts.size - 1].read(line)
    }
  }

  if drafts.is_empty() { fail BadLine { number: 1, problem: "the chart is empty" } }
  Chart { routes: drafts.map(draft => draft.finish()) }
}

pub fn Chart.find_route(self, name: Str) -> Size? {
  @routes.find_where(route => is_same_name(route.name, name))
}

// The landmark is a signal that doesn't count in that direction, unless it's an end of the route.
pub fn Route.faces_away(self, landmark: Landmark, is_back: Bool) -> Bool {
  landmark is :place(place) and place.kind == :signal and @return_signals.has(place) != is_back
}

fn start_route(heading: Line, earlier: [Draft]) -> Draft {
  draft = if heading.keyword == "branch" {
    start_branch(heading, earlier)
  } else {
    Draft { heading, name: heading.rest }
  }

  if draft.name.is_empty() { fail heading.error("this line needs a name") }
  if draft.name.lower_ascii().starts_with("speed") and mentions_a_limit(draft.name) {
    fail heading.error("\"line\" starts a route, so write a limit as in \"speed 40\"")
  }

  if earlier.any(other => is_same_name(other.name, draft.name)) {
    fail heading.error("there's already a line or branch called \"{draft.name}\"")
  }

  draft
}

// If several routes list the junction, the branch leaves the nearest one above it.
fn start_branch(heading: Line, earlier: [Draft]) -> Draft {
  (name, some(junction)) = heading.rest.cut_text(" from ")
    else fail heading.error("expected \"branch NAME from JUNCTION\"")
  for parent in reverse earlier {
    at = parent.find(Place { kind: :junction, name: junction }) else continue
    if at < parent.inherited { continue }
    return Draft {
      heading,
      name,
      landmarks: parent.landmarks[..at + 1],
      return_signals: Set.of(
        parent.landmarks[..at].filter_map(each => parent.as_return_signal(each))
      ),
      keys: parent.keys[..at + 1],
      inherited: at + 1,
    }
  }

  fail heading.error("there's no junction \"{junction}\" above this branch")
}

fn is_same_name(a: Str, b: Str) -> Bool { unicode.name_key(a) == unicode.name_key(b) }

fn key_of(landmark: Landmark) -> (Kind, NameKey)? {
  if landmark is :place(place) { (place.kind, NameKey(place)) } else { none }
}

fn Draft.find(self, place: Place) -> Size? {
  wanted = NameKey(place)
  @keys.find_where(key => key is some((kind, name)) and kind == place.kind and name.is_same(wanted))
}

fn Draft.as_return_signal(self, landmark: Landmark) -> Place? {
  if landmark is :place(place) and @return_signals.has(place) { place } else { none }
}

// Returns why the landmark can't come next, if it can't.
fn Draft.objection_to(self, landmark: Landmark) -> Text? {
  match landmark {
    :speed(_) if @landmarks.is_empty() => "a line starts at a station, signal or junction"
    :place(_) if @landmarks.size == 1 => "expected the line's first speed before this"
    :speed(limit) if last_limit(@landmarks, @landmarks.size) == limit =>
      "the limit here is already {limit}"
    :place(place) if @find(place) is not none => "{place.label()} is already on this route"
    else => none
  }
}

fn Draft.read(edit self, line: Line) {
  if line.keyword != "return" { return @add(line, line.landmark()) }

  (word, name) = line.rest.cut(' ')
  keyword = word.lower_ascii()
  if Kind.from_word(keyword) == :signal
      and Line { ..line, keyword, rest: name else "" }.landmark() is :place(signal) {
    if @landmarks.is_empty() { fail line.error("a line can't start at a return signal") }
    @add(line, :place(signal))
    @return_signals.add(signal)
  } else {
    fail line.error("expected \"return signal NAME\"")
  }
}

fn Draft.add(edit self, line: Line, landmark: Landmark) {
  if @objection_to(landmark) is some(problem) { fail line.error(problem) }
  @keys.push(key_of(landmark))
  @landmarks.push(landmark)
}

fn Draft.finish(self) -> Route {
  if @landmarks.size <= max(@inherited, 1) or @landmarks.last() is some(:speed(_)) {
    fail @heading.error("\"{@name}\" has to go on to a last station, signal or junction")
  }

  if @as_return_signal(@landmarks[@landmarks.size - 1]) is not none {
    fail @heading.error("\"{@name}\" can't end at a return signal")
  }

  Route { name: @name, landmarks: @landmarks, return_signals: @return_signals }
}
