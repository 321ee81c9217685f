// Decides who's in a room each night, which of them fill the places that its rate includes, and
// what the others pay.
import json { Json }
import time { DayNumber }
import ./ages { AgePrices }
import ./booking { Booking, Room }
import ./charges
import ./guest { Guest }
import ./money { Charge, Money }
import ./party { Occupant, guests_of, present_on }
import ./span { Span }

// A guest's place in a room, and what they pay that night on top of the rate. The guest has no
// dates here.
pub data Place is Json { guest: Guest, is_included: Bool, extra_charge: Money }

// Who's in a room on a night, and what follows from that alone.
pub data Occupancy {
  occupants: List<Occupant>,
  places: List<Place>,
  extra_charges: Money,
  meals: Charge?,

  // The latest of the occupants' first nights. Once a tax has stopped for that occupant, it has for
  // them all. Keeping it saves going through them again for each night, tax and offer.
  latest_first_night: DayNumber?,
}

// Returns one for each of the room's nights. Nights share one until somebody comes or goes.
pub fn by_night(room: Room, span: Span, listed: [Occupant]) -> List<Frozen<Occupancy>> {
  proved require span.arrival <= span.departure
  claim if every day in span.arrival..span.departure {
    can_add_up(room, guests_of(present_on(listed, day)))
  } {
    succeeds
  }

  claim if succeeds {
    result.size == span.night_count() and every index, occupancy in result {
      occupancy.is_for(room, present_on(listed, span.arrival + index))
    }
  }

  var occupancies = List<Frozen<Occupancy>>()
  for day in span.arrival..span.departure {
    invariant occupancies.size == day - span.arrival
    invariant every index, each in occupancies {
      each.is_for(room, present_on(listed, span.arrival + index))
    }

    has_changed = listed.any(each => each.nights.arrival == day or each.nights.departure == day)
    occupancy = if occupancies.last() is some(last) and not has_changed {
      prove present_on(listed, day) == present_on(listed, day - 1)
      last
    } else {
      prove listed.filter(each => each.nights.has(day)) == present_on(listed, day)
      Frozen.of(Occupancy.of(room, listed.filter(each => each.nights.has(day))))
    }

    occupancies.push(occupancy)
  }

  occupancies
}

fn Occupancy.of(room: Room, take occupants: List<Occupant>) -> Occupancy {
  claim if can_add_up(room, guests_of(occupants)) { succeeds }
  claim if succeeds { result.is_for(room, occupants) }

  guests = occupants.map(each => Guest { name: each.name, age: each.age })
  places = assign_places(room, guests)
  proof extras_are_at_most_full_price(room, guests, places)
  extra_charges = money.sum(places.map(place => place.extra_charge))
  meals = charges.for_meals(room, guests)
  latest_first_night = occupants.map(each => each.first_night).max()
  Occupancy { occupants, places, extra_charges, meals, latest_first_night }
}

pub spec fn Occupancy.is_for(self, room: Room, occupants: [Occupant]) -> Bool {
  @occupants == occupants
    and @places == assign_places(room, guests_of(occupants))
    and are_places_for(room, guests_of(occupants), @places)
    and @extra_charges == @places.sum(place => place.extra_charge)
    and charges.is_for_meals(room, guests_of(occupants), @meals)
    and charges.is_latest(@latest_first_night, occupants)
}

pub spec fn are_for(occupancies: [Frozen<Occupancy>], booking: Booking, room: Room) -> Bool {
  occupancies.size == booking.span_of(room).night_count()
    and every index, occupancy in occupancies {
      occupancy.is_for(room, booking.occupants_on(room, booking.day_of(room, index)))
    }
}

pub spec fn can_add_up(room: Room, guests: [Guest]) -> Bool {
  money.fits(room.extra_guest.hundredths_for(guests) + charges.meals_cost(room, guests))
}

// Returns a place for each guest, oldest first. Guests of the same age keep the order that they
// were listed in.
pub fn assign_places(room: Room, guests: [Guest]) -> List<Place> {
  claim are_places_for(room, guests, result)

  var places = List<Place>()
  queue = queue_for_places(room, guests)
  for rank, guest in queue {
    invariant places.map(place => place.guest) == queue[..rank]
    invariant places.count(place => place.is_included) == min(room.included_places, rank)
    invariant every at, place in places {
      place.is_included == (at < room.included_places) and is_charged_for_place(room, place)
    }

    is_included = rank < room.included_places
    extra_charge: Money = if is_included { 0 } else { room.extra_guest.at(guest.age) }
    places.push(Place { guest, is_included, extra_charge })
  }

  // Only `dearest_first` takes the queue out of order of age. Guests of the same age have the same
  // price, so they're still as they were listed, and this sort has to be stable to keep them so.
  if room.dearest_first { places.sort_by(place => -place.guest.age) }
  places
}

// The order in which the guests take the included places. Going by age puts adults before children,
// wherever the hotel draws that line. Going by price alone wouldn't, since a cot may cost more than
// an extra adult. Ties have to keep their order, since the one who's listed first gets the place.
fn queue_for_places(room: Room, guests: [Guest]) -> List<Guest> {
  if not room.dearest_first { return guests.sorted_by(guest => -guest.age) }

  prices = room.extra_guest
  guests.sorted_by(guest => (prices.is_child(guest.age), -prices.at(guest.age).units, -guest.age))
}

pub spec fn are_places_for(room: Room, guests: [Guest], places: [Place]) -> Bool {
  counts_each_guest_once(guests, places)
    and fills_included_places(room, guests, places)
    and includes_adults_first(room.extra_guest, places)
    and (if room.dearest_first {
      includes_dearest_first(room.extra_guest, places)
    } else {
      includes_oldest_first(places)
    })
    and includes_first_listed_of_an_age(guests, places)
    and every place in places { is_charged_for_place(room, place) }
}

pub spec fn counts_each_guest_once(guests: [Guest], places: [Place]) -> Bool {
  is_permutation(places.map(place => place.guest), guests)
}

pub spec fn fills_included_places(room: Room, guests: [Guest], places: [Place]) -> Bool {
  places.count(place => place.is_included) == min(room.included_places, guests.size)
}

pub spec fn is_adult(prices: AgePrices, guest: Guest) -> Bool {
  every band in prices.children { guest.age >= band.under }
}

pub spec fn includes_adults_first(prices: AgePrices, places: [Place]) -> Bool {
  every included in places {
    every extra in places {
      if included.is_included and not extra.is_included and is_adult(prices, extra.guest) {
        is_adult(prices, included.guest)
      }
    }
  }
}

// Only an adult is included ahead of someone who's dearer, or who's older and has the same price.
spec fn includes_dearest_first(prices: AgePrices, places: [Place]) -> Bool {
  every included in places {
    every extra in places {
      if included.is_included and not extra.is_included {
        saved = prices.at(included.guest.age)
        paid = prices.at(extra.guest.age)
        saved > paid
          or (saved == paid and included.guest.age >= extra.guest.age)
          or (is_adult(prices, included.guest) and not is_adult(prices, extra.guest))
      }
    }
  }
}

spec fn includes_oldest_first(places: [Place]) -> Bool {
  every older in places {
    every younger in places {
      if younger.is_included and older.guest.age > younger.guest.age { older.is_included }
    }
  }
}

spec fn includes_first_listed_of_an_age(guests: [Guest], places: [Place]) -> Bool {
  every included in places {
    every extra in places {
      if included.is_included and not extra.is_included and included.guest.age == extra.guest.age {
        appears_before(guests, included.guest, extra.guest)
      }
    }
  }
}

spec fn is_charged_for_place(room: Room, place: Place) -> Bool {
  if place.is_included { return place.extra_charge == 0 }
  room.extra_guest.is_price_at(place.guest.age, place.extra_charge)
}

pub proof fn extras_are_at_most_full_price(room: Room, guests: [Guest], places: [Place]) {
  require are_places_for(room, guests, places)

  claim places.sum(place => place.extra_charge.units) <= room.extra_guest.hundredths_for(guests)

  permutation_sum(
    places.map(place => place.guest),
    guests,
    guest => room.extra_guest.at(guest.age).units,
  )
}
