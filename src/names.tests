fn typos(charted: Str, written: Str, kind: Kind = :station) -> Int? {
  NameKey(Place { kind, name: charted }).typos_in(NameKey(Place { kind, name: written }))
}

test "case, accents, spaces and punctuation aren't typos" {
  expect typos("St. Mary's Café", "st marys CAFE") == 0
  expect typos("Hope & Anchor", "Hope and Anchor") == 0
  expect typos("North Gate", "Northgate") == 0
  expect typos("AV12", "av-12", :signal) == 0
}

test "a name may repeat its own kind, but another kind is part of the name" {
  expect typos("Moor Junction", each("Moor", "Moor Jn."), :junction) == 0
  expect typos("Moor Junction", "Moor", :station) is none
  expect typos("Station", "Station") == 0
}

test "a letter that's missing, extra, wrong or swapped with the next is one typo" {
  expect typos("Ashby", each("Ashy", "Ashbey", "Ashbi", "Ahsby")) == 1
}

test "longer names allow more typos" {
  expect typos("Ely", "Eli") is none
  expect typos("Hope", "Hoop") is none and typos("Hope", "Hop") == 1
  expect typos("Fenwick", "Fennik") is none
  expect typos("Saltmere", "Soltmeer") == 2 and typos("Saltmere", "Soldmeer") is none
  expect typos("Kingsborough", "Kingsboro") == 3 and typos("Kingsborough", "Kingsbro") is none
}

test "another number or compass point is another place" {
  expect typos("Ashby 12", each("Ashby 13", "Ashby 21", "Ashby 1"), :signal) is none
  expect typos("AV1234", "AW1234", :signal) is none
  expect typos("Ashby North", "Ashby South") is none
  expect typos("Fenwick East", "Fenwick West") is none
  expect typos("Ashby North", "Ashby Nroth") == 1
}
