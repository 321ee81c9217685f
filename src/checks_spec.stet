// What makes a booking sound. Only claims use this, and checks.stet is proved to agree with it.
part of booking

// The booking has none of the mistakes that NOTES.md lists. Its types rule out the others.
pub spec fn Booking.is_sound(self) -> Bool {
  @has_nights_and_rooms()
    and @names_everything()
    and @rooms.all_distinct(room => room.name)
    and @rooms.all(room => @has_nights_for(room))
    and @offers.all(offer => @has_rooms_for(offer))
    and @has_room_each_night()
    and @has_possible_ages()
    and @rooms.all(room => @is_occupied(room))
    and @has_one_stay_for_each_person()
    and @lists_no_tax_twice()
}

spec fn Booking.has_nights_and_rooms(self) -> Bool {
  time.days_between(@arrival, @departure) >= 1 and @rooms.size >= 1
}

// Each line of the quote can say who or what it's for.
spec fn Booking.names_everything(self) -> Bool {
  @offers.all(offer => can_be_seen(offer.name))
    and @visitor_taxes.all(tax => can_be_seen(tax.name))
    and every room in @rooms {
      can_be_seen(room.name)
        and room.guests.all(guest => can_be_seen(guest.name))
        and if room.meal_plan is some(plan) { can_be_seen(plan.name) }
    }
}

spec fn Booking.has_nights_for(self, room: Room) -> Bool {
  span = @span_of(room)
  span.fits_in(@span()) and room.nightly_rates.size == span.departure - span.arrival
}

// The offer reaches at least one of the booking's rooms, and names no others.
spec fn Booking.has_rooms_for(self, offer: Offer) -> Bool {
  names = offer.rooms else return true
  names.size >= 1 and every name in names {
    any room in @rooms { room.name == name }
  }
}

spec fn Booking.has_room_each_night(self) -> Bool {
  @span().is_covered_by(@rooms.map(room => @span_of(room)))
}

spec fn Booking.has_possible_ages(self) -> Bool {
  @rooms.all(room => room.guests.all(guest => guest.age <= 130))
}

internal spec fn Booking.is_occupied(self, room: Room) -> Bool {
  are_spells_for(@span_of(room), @spells_of(room))
}

// Each guest has a night and none outside the room's, and each of the room's nights has a guest.
spec fn are_spells_for(room: Span, spells: [Spell]) -> Bool {
  spells.size >= 1
    and spells.all(spell => spell.nights.fits_in(room))
    and room.is_covered_by(spells.map(spell => spell.nights))
}

// Each person's spells follow one another, with no night in two of them or in none.
internal spec fn Booking.has_one_stay_for_each_person(self) -> Bool {
  party.are_consistent(@spells()) and party.are_unbroken(@spells())
}

spec fn Booking.lists_no_tax_twice(self) -> Bool {
  @visitor_taxes.all_distinct(tax => (tax.name, tax.levy is :percent_of_room(_)))
}
