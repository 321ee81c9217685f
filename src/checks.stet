// Refuses a booking that has a mistake. checks_spec.stet says which bookings those are.
part of booking

// Refuses a booking whose parts don't fit together.
pub fn Booking.validate(self) fails Problem {
  claim succeeds == @is_sound()

  _ = @checked_party()
}

// Validates the booking, and returns the people that its listings add up to. The desk hears only of
// the first mistake that's found, so a change to this order changes what it's told.
internal fn Booking.checked_party(self) -> Party fails Problem {
  claim succeeds == @is_sound()
  claim if succeeds { result.spells == @spells() }

  @validate_not_empty()
  @validate_names()  // This comes early, since the later problems say where they are by name.
  @validate_rooms()
  @validate_offers()
  @validate_room_each_night()
  @validate_ages()

  // Each room's listings are checked against that room, and then against those that came before.
  var people = Party()
  for at, room in @rooms {
    invariant people.spells == @rooms[..at].flat_map(each => @spells_of(each))
    invariant @rooms[..at].all(each => @is_occupied(each))

    spells = @spells_in(room)
    prove (people.spells + spells).is_prefix_of(@spells())

    validate_spells(room.name, @span_of(room), spells)
    people.add_all(spells)
  }

  people.validate_stays()
  @validate_taxes()
  people
}

fn Booking.validate_not_empty(self) {
  claim succeeds == @has_nights_and_rooms()

  if @night_count() < 1 { fail Problem.no_nights(@arrival, @departure) }
  if @rooms.is_empty() { fail Problem.no_rooms }
}

fn Booking.validate_names(self) {
  claim succeeds == @names_everything()

  for room in @rooms {
    if is_blank(room.name) { fail Problem.unnamed_room }
    if room.guests.any(guest => is_blank(guest.name)) { fail Problem.unnamed_guest(room.name) }
    if room.meal_plan is some(plan) and is_blank(plan.name) {
      fail Problem.unnamed_meal_plan(room.name)
    }
  }

  if @offers.any(offer => is_blank(offer.name)) { fail Problem.unnamed_offer }
  if @visitor_taxes.any(tax => is_blank(tax.name)) { fail Problem.unnamed_tax }
}

fn Booking.validate_rooms(self) {
  claim succeeds
    == (@rooms.all_distinct(room => room.name) and @rooms.all(room => @has_nights_for(room)))

  var names = Set<Text>()
  for at, room in @rooms {
    invariant names.keys() == @rooms[..at].map(each => each.name)

    if not names.add(room.name) { fail Problem.room_listed_twice(room.name) }
    @validate_nights_of(room)
  }
}

fn Booking.validate_nights_of(self, room: Room) {
  claim succeeds == @has_nights_for(room)

  span = @span_of(room)
  if span.night_count() < 1 { fail Problem.room_without_nights(room.name) }
  if span.first_night_outside(@span()) is some(night) {
    fail Problem.room_outside_booking(room.name, night)
  }

  if room.nightly_rates.size != span.night_count() {
    fail Problem.wrong_rate_count(room.name, room.nightly_rates.size, span.night_count())
  }
}

// An empty list of rooms or a misspelled one would silently cost the guests their offer.
fn Booking.validate_offers(self) {
  claim succeeds == @offers.all(offer => @has_rooms_for(offer))

  booked = Set.of(@rooms.map(room => room.name))
  for offer in @offers {
    names = offer.rooms else continue
    if names.is_empty() { fail Problem.offer_for_no_rooms(offer.name) }
    for name in names {
      if not booked.has(name) { fail Problem.unknown_room(offer.name, name) }
    }
  }
}

fn Booking.validate_room_each_night(self) {
  claim succeeds == @has_room_each_night()

  if @span().first_gap(@rooms.map(room => @span_of(room))) is some(night) {
    fail Problem.night_without_room(night)
  }
}

fn Booking.validate_ages(self) {
  claim succeeds == @has_possible_ages()

  for room in @rooms {
    for guest in room.guests {
      if guest.age > max_guest_age { fail Problem.guest_too_old(guest.name, room.name, guest.age) }
    }
  }
}

fn validate_spells(room: Str, span: Span, spells: [Spell]) {
  claim succeeds == are_spells_for(span, spells)

  if spells.is_empty() { fail Problem.no_guests(room) }
  for spell in spells {
    if spell.nights.night_count() < 1 { fail Problem.guest_without_nights(spell.name, room) }
    if spell.nights.first_night_outside(span) is some(night) {
      fail Problem.guest_outside_room(spell.name, room, night)
    }
  }

  if span.first_gap(spells.map(spell => spell.nights)) is some(night) {
    fail Problem.room_left_empty(room, night)
  }
}

// A tax that's listed twice would be charged twice. But one tax may have a part of each kind.
fn Booking.validate_taxes(self) {
  claim succeeds == @lists_no_tax_twice()

  var listed = Set<(Text, Bool)>()
  for at, tax in @visitor_taxes {
    invariant listed.keys()
      == @visitor_taxes[..at].map(each => (each.name, each.levy is :percent_of_room(_)))

    if not listed.add((tax.name, tax.levy is :percent_of_room(_))) {
      fail Problem.tax_listed_twice(tax.name)
    }
  }
}
