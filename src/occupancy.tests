import ./samples { family_room, guests_aged }

// The age and the extra charge of each guest who has no included place.
fn extras(ages: [Int], included_places: Int = 2) -> List<(Int, Money)> {
  room = Room { ..family_room([100]), included_places }
  assign_places(room, guests_aged(ages))
    .filter(place => not place.is_included)
    .map(place => (place.guest.age, place.extra_charge))
}

test "adults fill the included places, even if the children are listed first" {
  expect extras([2, 9, 41, 39]) == [(9, 20), (2, 0)]
}

test "the oldest child takes a place that the adults leave" {
  expect extras([9, 41, 15]) == [(9, 20)]
}

test "a third adult pays the adult price" { expect extras([41, 39, 70]) == [(39, 40)] }

test "nobody pays extra while there's a place" { expect extras([41, 9], 3) == [] }

test "a rate may include no places, so that everyone pays by age" {
  expect extras([41, 9], 0) == [(41, 40), (9, 20)]
}

test "of twins, the one who's listed first is included" {
  places = assign_places(family_room([100]), guests_aged([9, 9, 41]))
  expect places.map(place => (place.guest.name, place.is_included))
    == [("Guest 3", true), ("Guest 1", true), ("Guest 2", false)]
}
