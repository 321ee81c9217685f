// Fills in the dates that a booking leaves out, to give the nights of each room and each listing.
part of booking

pub fn Booking.night_count(self) -> Int {
  claim result == @departure.day_number() - @arrival.day_number()

  time.days_between(@arrival, @departure)
}

internal fn Booking.span(self) -> Span {
  claim result.arrival == @arrival.day_number() and result.departure == @departure.day_number()

  Span { arrival: @arrival.day_number(), departure: @departure.day_number() }
}

internal fn Booking.span_of(self, room: Room) -> Span {
  claim result.arrival == (room.arrival else @arrival).day_number()
  claim result.departure == (room.departure else @departure).day_number()

  @span().with_dates(room.arrival, room.departure)
}

// One for each guest who's listed in the room, in that order.
internal fn Booking.spells_in(self, room: Room) -> List<Spell> {
  claim result == @spells_of(room)

  span = @span_of(room)
  room.guests.map(guest => Spell.of(guest, span))
}

internal spec fn Booking.spells_of(self, room: Room) -> [Spell] {
  room.guests.map(guest => party.spell_for(guest, @span_of(room)))
}

// The spells of every room.
internal spec fn Booking.spells(self) -> [Spell] { @rooms.flat_map(room => @spells_of(room)) }

internal spec fn Booking.occupants_of(self, room: Room) -> [Occupant] {
  opaque

  claim result.size == room.guests.size

  party.occupants_for(@spells_of(room), @spells())
}

// Those who are in the room on this night.
internal spec fn Booking.occupants_on(self, room: Room, night: Int) -> [Occupant] {
  party.present_on(@occupants_of(room), night)
}

internal spec fn Booking.party_on(self, night: Int) -> [Guest] {
  @rooms.flat_map(room => party.guests_of(@occupants_on(room, night)))
}

// The day number of the room's night at this position.
internal spec fn Booking.day_of(self, room: Room, index: Int) -> Int {
  @span_of(room).arrival + index
}
