fn typos_between(charted: Str, written: Str, kind: Kind = :station) -> Int? {
  NameKey(Place { kind, name: charted }).typos_in(NameKey(Place { kind, name: written }))
}

test "case, accents, spaces and punctuation aren't typos" {
  expect typos_between("St. Mary's Café", "st marys CAFE") == 0
  expect typos_between("Hope & Anchor", "Hope and Anchor") == 0
  expect typos_between("North Gate", "Northgate") == 0
  expect typos_between("AV12", "av-12", :signal) == 0
}

test "a character that can't be seen isn't a typo" {
  unseen = each("\u{200b}", "\u{200d}", "\u{2060}", "\u{feff}", "\u{ad}", "\u{200e}")
  expect typos_between("S1", each("S1{unseen}", "S{unseen}1"), :signal) == 0
  expect typos_between("S1{unseen}", "S1", :signal) == 0
}

test "a character that can't be seen doesn't part a word" {
  expect typos_between("Moor Junc\u{200d}tion", "Moor", :junction) == 0
}

test "wherever a character that can't be seen stands, the name has the same words" {
  unseen = each("\u{200b}", "\u{200d}", "\u{2060}", "\u{feff}", "\u{ad}", "\u{200e}")
  name = "Upper Moor, 12A Junction"
  for at in 0..=name.size {
    expect words_in("{name[..at]}{unseen}{name[at..]}") == ["upper", "moor", "12a", "junction"]
  }
}

test "a name may repeat its own kind, but another kind is part of the name" {
  expect typos_between("Moor Junction", each("Moor", "Moor Jn."), :junction) == 0
  expect typos_between("Moor Junction", "Moor", :station) is none
  expect typos_between("Station", "Station") == 0
}

test "a name that ends with its kind is still known when the kind is mistaken" {
  charted = NameKey(Place { kind: :junction, name: "Moor Junction" })
  expect charted.typos_in(NameKey(Place { kind: :station, name: "Moor Junction" })) == 0
}

test "a name that the chart ends with an abbreviation is known with a typo and the wrong kind" {
  charted = NameKey(Place { kind: :station, name: "Moor Jn" })
  expect charted.typos_in(NameKey(Place { kind: :junction, name: "Mour Jn" })) == 1
}

test "a letter that's missing, extra, wrong or swapped with the next is one typo" {
  expect typos_between("Ashby", each("Ashy", "Ashbey", "Ashbi", "Ahsby")) == 1
}

test "longer names allow more typos" {
  expect typos_between("Ely", "Eli") is none
  expect typos_between("Hope", "Hoop") is none and typos_between("Hope", "Hop") == 1
  expect typos_between("Fenwick", "Fennik") is none
  expect typos_between("Saltmere", "Soltmeer") == 2
    and typos_between("Saltmere", "Soldmeer") is none
  expect typos_between("Scarborough", "Scarborou") == 2
    and typos_between("Scarborough", "Scarboro") is none
  expect typos_between("Kingsborough", "Kingsboro") == 3
    and typos_between("Kingsborough", "Kingsbro") is none
}

test "another number or compass point is another place" {
  expect typos_between("Ashby 12", each("Ashby 13", "Ashby 21", "Ashby 1"), :signal) is none
  expect typos_between("AV1234", "AW1234", :signal) is none
  expect typos_between("Ashby North", "Ashby South") is none
  expect typos_between("Fenwick East", "Fenwick West") is none
  expect typos_between("Ashby North", "Ashby Nroth") == 1
}

test "a number that's joined to the kind at the end of a name still counts" {
  expect typos_between("Ashby Signal1", each("Ashby Signal2", "Ashby"), :signal) is none
}

test "another compass point is another place, even if it's joined to the name or misspelled" {
  expect typos_between("Northfield", "Southfield") is none
  expect typos_between("Ashby North", each("AshbySouth", "Ashby Soth")) is none
  expect typos_between("West Lowestoft", "East Lowestoft") is none
  expect typos_between("Кремль Northgate", "Кремль Southgate") is none
}

test "wherever a compass point stands, its opposite is another place, and one typo in it isn't" {
  (point, opposite, typo) = each(
    ("North", "South", "Nroth"),
    ("South", "North", "Soth"),
    ("East", "West", "Weast"),
    ("West", "East", "Weast"),
  )
  name =
    each("* Marlbrook", "Marlbrook *", "Great * Road", "North * Yard", "Lowestoft *", "Eastleigh *")
  (charted, written) =
    (name.replace(" ", each(" ", "-", "")), name.replace(" ", each(" ", "-", "")))
  expect typos_between(charted.replace("*", point), written.replace("*", opposite)) is none
  expect typos_between(charted.replace("*", point), written.replace("*", typo)) == 1
}

test "a name is known however the chart and the answer end it, and whichever kind is written" {
  (kind, endings) = each(
    (Kind.junction, [" Junction", " Jn", " Junctoin", " Junktoin", "Junction"]),
    (Kind.station, [" Station", " Stn.", " Staton", " Statoin", "Station"]),
    (Kind.signal, [" Signal", " Sig", " Singal", " Signall", "Signal"]),
  )
  charted = NameKey(Place { kind, name: "Moor" + each("", endings[0], endings[1]) })
  (written_kind, ending) = (each(Kind.all), each("", each(endings)))
  for (name, is_moor) in [("Moor", true), ("Mour", true), ("Mill", false), ("Moorend", false)] {
    typos = charted.typos_in(NameKey(Place { kind: written_kind, name: name + ending }))
    expect (typos is not none) == is_moor
  }
}

test "wherever a word has an opposite, that's another place, and one typo in the word isn't" {
  (word, opposite, typo) = each(
    ("Upper", "Lower", "Uper"),
    ("Lower", "UPPER", "Lowre"),
    ("Inner", "Outer", "Iner"),
    ("Outer", "Inner", "Outre"),
    ("Old", "New", "Olde"),
    ("New", "Old", "Now"),
  )
  name = each(
    "* Marlbrook Road",
    "Marlbrook Road *",
    "Fenwick-*-Home",
    "Marlbrook Road (*) 12",
    "Old New * Upper Lower",
    "* Inner Outer Newtown",
  )
  charted = name.replace("*", word) + each("", " Station")
  written = name + each("", " Stn")
  expect typos_between(charted, written.replace("*", opposite)) is none
  expect typos_between(charted, written.replace("*", typo)) == 1
}

test "an opposite counts only as a whole word, in the other's place" {
  expect typos_between("Newton Marlbrook", "Oldton Marlbrook") == 3
  expect typos_between("Upper Marlbrook", "LowerMarlbrook") == 3
  expect typos_between("UpperMarlbrook", "Lower Marlbrook") == 3
  expect typos_between("Fenwick Outer Home", "Fenwick Iner Home") == 3
  expect typos_between("Old Newtown Road", "Olde New Town Road") == 1
  expect typos_between("Marlbrook Old Road", "Marlbrook New Old Road") == 3
}

test "another last letter is another place, however the chart and the answer end the name" {
  (kind, endings) = each(
    (Kind.junction, ["", " Junction", " Jn", " Junktoin"]),
    (Kind.signal, ["", " Signal", " Sig.", " Singal"]),
  )
  (start, written_start) = each(
    ("Ashby ", "Ashby-"),
    ("Ashby 12", "Ashby 12"),
    ("Ashby 12", "Ashby 12 "),
    ("Marlbrook Road 12/", "Marlbrok Road 12"),
  )
  charted = NameKey(Place { kind, name: "{start}N{each(endings[..3])}" })
  written_kind = each(Kind.all)
  ending = each(each(endings), " {written_kind.name}")
  for (letter, is_same) in [("n", true), ("Ñ", true), ("S", false), ("Ж", false)] {
    written = NameKey(Place { kind: written_kind, name: "{written_start}{letter}{ending}" })
    expect (charted.typos_in(written) is not none) == is_same
  }
}

test "a letter is a typo unless both names end in a single one" {
  expect typos_between("Ashby 12A", each("Ashby 12", "Ashby 12AB", "Ashbi 12A"), :signal) == 1
  expect typos_between("Ashby N", each("Ashby", "AshbyS", "Ashby NE")) == 1
  expect typos_between("Ashby 12AB", "Ashby 12AC", :signal) == 1
  expect typos_between("Ashby N Box", "Ashby S Box", :signal) == 1
  expect typos_between("Ashby 12", "Ashby 12B", :signal) == 1
}
