// Steps in the proofs about the ages and names in a quote. Each is one that the booking gave, and
// so one that was checked.
part of quote

proof fn lists_only_booked_guests(quote: Quote, booking: Booking) {
  require quote.is_for(booking)

  claim every at, room in booking.rooms {
    every index, night in quote.rooms[at].nights {
      every place in night.places { is_booked_in(room, place.guest) }
    }
  } by {
    night_lists_only_booked_guests(night, booking, room, index)
  }
}

proof fn shows_only_checked_names(quote: Quote, booking: Booking) {
  require booking.is_sound() and quote.is_for(booking)

  claim every room in quote.rooms { room.shows_every_name() }

  // Without this step, the claim takes a much longer search.
  prove every at, room in booking.rooms {
    every index, night in quote.rooms[at].nights { night.shows_every_name() }
  } by {
    night_lists_only_booked_guests(night, booking, room, index)
  }
}

proof fn night_lists_only_booked_guests(night: Night, booking: Booking, room: Room, index: Int) {
  require night.is_for(booking, room, index)

  claim every place in night.places { is_booked_in(room, place.guest) }

  prove every occupant in booking.occupants_of(room) {
    is_booked_in(room, Guest { name: occupant.name, age: occupant.age })
  }

  present = guests_of(booking.occupants_on(room, booking.day_of(room, index)))
  prove every place in night.places { present.has(place.guest) }
}

spec fn is_booked_in(room: Room, guest: Guest) -> Bool {
  any booked in room.guests { booked.name == guest.name and booked.age == guest.age }
}
