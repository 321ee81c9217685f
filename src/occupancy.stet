// Decides which guests fill the places that a room's rate includes, and what the others pay.
import json { Json }
import ./ages { Guest }
import ./booking { Room }
import ./money { Money }

// A guest's place in a room, and what they pay each night on top of the rate.
pub data Place is Json { guest: Guest, is_included: Bool, extra_charge: Money }

// Returns a place for each guest, oldest first. Going by age puts adults before children, wherever
// the hotel draws that line. Guests of the same age keep the order that they were listed in.
pub fn assign_places(room: Room) -> List<Place> {
  claim are_places_for(room, result)

  var places = List<Place>()
  for rank, guest in room.guests.sorted_by(guest => -guest.age) {
    is_included = rank < room.included_places
    extra_charge: Money = if is_included { 0 } else { room.extra_guest.at(guest.age) }
    places.push(Place { guest, is_included, extra_charge })
  }

  places
}

pub spec fn are_places_for(room: Room, places: [Place]) -> Bool {
  counts_each_guest_once(room, places)
    and fills_included_places(room, places)
    and includes_oldest_first(places)
    and includes_first_listed_of_an_age(room, places)
    and every place in places { is_charged_for_place(room, place) }
}

spec fn counts_each_guest_once(room: Room, places: [Place]) -> Bool {
  is_permutation(places.map(place => place.guest), room.guests)
}

spec fn fills_included_places(room: Room, places: [Place]) -> Bool {
  places.count(place => place.is_included) == min(room.included_places, room.guests.size)
}

spec fn includes_oldest_first(places: [Place]) -> Bool {
  every older in places {
    every younger in places {
      if younger.is_included and older.guest.age > younger.guest.age { older.is_included }
    }
  }
}

spec fn includes_first_listed_of_an_age(room: Room, places: [Place]) -> Bool {
  every included in places {
    every extra in places {
      if included.is_included and not extra.is_included and included.guest.age == extra.guest.age {
        appears_before(room.guests, included.guest, extra.guest)
      }
    }
  }
}

spec fn is_charged_for_place(room: Room, place: Place) -> Bool {
  if place.is_included { return place.extra_charge == 0 }
  room.extra_guest.is_price_at(place.guest.age, place.extra_charge)
}
