import random
import ./recall { look_up }
import ./testing/networks { Setting }
import ./testing/printouts { request_for }
import ./testing/samples { chart_of }
import ./testing/settings { with_setting }

fn short_label(landmark: Landmark) -> Text {
  match landmark {
    :place(place) => place.name
    :speed(limit) => "{limit}"
  }
}

// Returns each journey that's offered, with its name. An empty place isn't set.
fn journeys(charted: Str, from: Str, to: Str, is_back: Bool = false) -> List<Text> {
  sample = chart_of(charted)
  request = Request { from: look_up(sample, from), to: look_up(sample, to), is_back }
  expect (request.from is none) == from.is_empty() and (request.to is none) == to.is_empty()
  offered(sample, request)
    .map(each => { "{each.name}: " + each.landmarks.map(short_label).join(", ") })
}

const abc = "line M; station A; speed 40; station B; speed 70; station C"

test "a journey begins with its start, and then the limit in force there" {
  expect journeys(abc, "station B", each("", "station C")) == ["M: B, 40, 70, C"]
  expect journeys(abc, each("", "stn a"), "station B") == ["M: A, 40, B"]
}

test "a route offers no journey without both places, in order, and some track between them" {
  (from, to) = each(
    ("station B", "station A"),
    ("station B", "station B"),
    ("station C", ""),
    ("", "station A"),
    ("station B", "station E"),
  )
  expect journeys("{abc}; line N; station D; speed 10; station E", from, to) == []
}

const signalled = "line M; signal A; speed 40; signal S; return signal R; speed 70; signal C"

test "a signal that faces the other way isn't passed, and can't be an end" {
  expect journeys(signalled, "signal S", "") == ["M: S, 40, 70, C"]
  expect journeys(signalled, "signal R", "") == [] and journeys(signalled, "", "signal R") == []
}

test "each route may have its own spelling of a place" {
  sample = "{abc}; line N; station D; speed 10; station b Stn; station E"
  expect journeys(sample, "station B", "") == ["M: B, 40, 70, C", "N: b Stn, 10, E"]
}

test "going back, each speed change stays where it is, and gives the limit ahead" {
  expect journeys(abc, "", "", is_back: true) == ["M: C, 70, 40, B, A"]
  expect journeys("line M; station A; speed 10; speed 20; speed 30; station B", "", "", true)
    == ["M: B, 30, 20, 10, A"]
  expect journeys("line M; station A; speed 10; station B", "", "", true) == ["M: B, 10, A"]
}

test "a route is turned round before it's cut" {
  expect journeys(abc, "station B", "", is_back: true) == ["M: B, 40, A"]
  expect journeys(abc, "", "station B", is_back: true) == ["M: C, 70, 40, B"]
  expect journeys(abc, "station A", each("", "station C"), is_back: true) == []
}

test "going back, only return signals and the route's ends count" {
  expect journeys(signalled, "", "", is_back: true) == ["M: C, 70, 40, R, A"]
  expect journeys(signalled, "signal R", "signal A", is_back: true) == ["M: R, 40, A"]
  expect journeys(signalled, "signal S", "", is_back: true) == []
}

const forked = "line M; station A; speed 40; junction J; station B; branch N from J; station C"

test "identical journeys count once, however they're spelled, under the first name" {
  expect journeys("{forked}; line O; station a; speed 40; junction J Jn", "", "junction J")
    == ["M: A, 40, J"]
  expect journeys(forked, "junction J", "", is_back: true) == ["M: J, 40, A"]
}

test "journeys that differ in a limit, a name or a kind are all offered" {
  other = each("speed 41; station B", "speed 40; station D", "speed 40; junction B")
  expect journeys("{abc}; line N; station A; {other}; speed 70; station C", "station A", "").size
    == 2
}

test "identical routes still count twice if no journey is set" {
  twins = "{abc}; {abc.replace("line M", "line N")}"
  expect journeys(twins, "", "").size == 2 and journeys(twins, "station A", "").size == 1
}

test "the journeys offered are those met by driving, between any two places" (
  seed: u64,
  is_back: Bool,
) {
  var rng = random.new(seed)
  network = networks.draw_network(edit rng)
  sample = chart_of(network.chart)
  from: Text? = if rng.below(4) == 0 { none } else { rng.choice(network.places) }
  var settings: List<Setting> = [Setting { from, is_back }]
  for to in Set.of(network.places) { settings.push(Setting { from, to, is_back }) }

  for setting in settings {
    expect offered(sample, request_for(sample, setting))
        .map(each => (each.name, each.landmarks.map(landmark => landmark.label())))
      == with_setting(network, setting).routes.map(route => (route.name, route.lines))
  }
}
