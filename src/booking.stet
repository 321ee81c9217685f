// What the reservations desk supplies.
import json { Json }
import time { Date }
import ./ages { AgePrices, Guest, max_guest_age }
import ./money { Due, Money, Percent }
import ./names { can_be_seen, is_blank }
import ./offers { Offer }
import ./party { Occupant, Party, Spell }
import ./problem { Problem }
import ./span { Span }

pub data Booking is Json {
  arrival: Date,
  departure: Date,
  rooms: List<Room>,
  offers: List<Offer> = [],
  service: Service? = none,
  visitor_taxes: List<Tax> = [],
}

pub data Room is Json {
  name: Text,
  nightly_rates: List<Money>,  // One for each of the room's own nights.
  included_places: Count,      // How many guests the rate covers.
  extra_guest: AgePrices,      // What each of the others pays.
  guests: List<Guest>,
  due: Due = :prepaid,
  meal_plan: MealPlan? = none,
  arrival: Date? = none,  // None means the booking's, here and for the departure.
  departure: Date? = none,
  dearest_first: Bool = false,  // Places that the adults leave go by price, and not by age.
}

// Everyone in the room takes the plan on every night, whether or not they have an included place.
pub data MealPlan is Json {
  name: Text,
  prices: AgePrices,
  due: Due? = none,  // None means when the room is.
}

// A share of each night's room charge, after offers, and of its meals.
pub data Service is Json {
  percent: Percent,
  due: Due? = none,  // None means when each room is.
}

pub data Tax is Json {
  name: Text,
  levy: Levy,
  max_nights: Count? = none,  // Many towns tax only the first nights of a stay.
  due: Due = :on_arrival,
}

pub type Levy =
  | per_person(AgePrices)
  | percent_of_room(Percent)  // A share of the room charge after offers.

pub type Count = Int where it >= 0, "can't be negative"

pub fn Booking.night_count(self) -> Int {
  claim result == @departure.day_number() - @arrival.day_number()

  time.days_between(@arrival, @departure)
}

internal fn Booking.span(self) -> Span {
  claim result.arrival == @arrival.day_number() and result.departure == @departure.day_number()

  Span { arrival: @arrival.day_number(), departure: @departure.day_number() }
}

internal fn Booking.span_of(self, room: Room) -> Span {
  claim result.arrival == (room.arrival else @arrival).day_number()
  claim result.departure == (room.departure else @departure).day_number()

  @span().with_dates(room.arrival, room.departure)
}

// One for each guest who's listed in the room, in that order.
internal fn Booking.spells_in(self, room: Room) -> List<Spell> {
  claim result == @spells_of(room)

  span = @span_of(room)
  room.guests.map(guest => Spell.of(guest, span))
}

internal spec fn Booking.spells_of(self, room: Room) -> [Spell] {
  room.guests.map(guest => party.spell_for(guest, @span_of(room)))
}

// The spells of every room.
internal spec fn Booking.spells(self) -> [Spell] { @rooms.flat_map(room => @spells_of(room)) }

internal spec fn Booking.occupants_of(self, room: Room) -> [Occupant] {
  opaque

  claim result.size == room.guests.size

  party.occupants_for(@spells_of(room), @spells())
}

// Those who are in the room on this night.
internal spec fn Booking.occupants_on(self, room: Room, night: Int) -> [Occupant] {
  party.present_on(@occupants_of(room), night)
}

// The day number of the room's night at this position.
internal spec fn Booking.night_of(self, room: Room, index: Int) -> Int {
  @span_of(room).arrival + index
}

// Refuses a booking whose parts don't fit together.
pub fn Booking.validate(self) fails Problem {
  claim succeeds == @is_sound()

  _ = @checked_party()
}

// Validates the booking, and returns the people that its listings add up to.
internal fn Booking.checked_party(self) -> Party fails Problem {
  claim succeeds == @is_sound()
  claim if succeeds { result.spells == @spells() }

  if @night_count() < 1 { fail Problem.no_nights(@arrival, @departure) }
  if @rooms.is_empty() { fail Problem.no_rooms }

  // This comes first, since the other problems say where they are by name.
  @validate_names()

  var room_names = Set<Text>()
  for at, room in @rooms {
    invariant room_names.keys() == @rooms[..at].map(each => each.name)

    if not room_names.add(room.name) { fail Problem.room_listed_twice(room.name) }
    @validate_nights_of(room)
  }

  // An empty list or a misspelled name would silently cost the guests their offer.
  for offer in @offers {
    names = offer.rooms else continue
    if names.is_empty() { fail Problem.offer_for_no_rooms(offer.name) }
    for name in names {
      if not room_names.has(name) { fail Problem.unknown_room(offer.name, name) }
    }
  }

  // Without these steps, the claim takes a much longer search.
  prove @rooms.all_distinct(room => room.name)
  prove every offer in @offers { @has_rooms_for(offer) }

  if @span().first_gap(@rooms.map(room => @span_of(room))) is some(night) {
    fail Problem.night_without_room(night)
  }

  @validate_ages()
  people = @validate_guests()
  @validate_taxes()
  people
}

fn Booking.validate_names(self) {
  claim succeeds == @names_everything()

  for room in @rooms {
    if is_blank(room.name) { fail Problem.unnamed_room }
    if room.guests.any(guest => is_blank(guest.name)) { fail Problem.unnamed_guest(room.name) }
    if room.meal_plan is some(plan) and is_blank(plan.name) {
      fail Problem.unnamed_meal_plan(room.name)
    }
  }

  if @offers.any(offer => is_blank(offer.name)) { fail Problem.unnamed_offer }
  if @visitor_taxes.any(tax => is_blank(tax.name)) { fail Problem.unnamed_tax }
}

fn Booking.validate_nights_of(self, room: Room) {
  claim succeeds == @has_nights_for(room)

  span = @span_of(room)
  if span.night_count() < 1 { fail Problem.room_without_nights(room.name) }
  if span.first_night_outside(@span()) is some(night) {
    fail Problem.room_outside_booking(room.name, night)
  }

  if room.nightly_rates.size != span.night_count() {
    fail Problem.wrong_rate_count(room.name, room.nightly_rates.size, span.night_count())
  }
}

fn Booking.validate_ages(self) {
  claim succeeds == @has_possible_ages()

  for room in @rooms {
    for guest in room.guests {
      if guest.age > max_guest_age { fail Problem.guest_too_old(guest.name, room.name, guest.age) }
    }
  }
}

fn Booking.validate_guests(self) -> Party {
  claim succeeds == (@rooms.all(room => @is_occupied(room)) and @has_one_stay_for_each_person())
  claim if succeeds { result.spells == @spells() }

  var people = Party()
  for at, room in @rooms {
    invariant people.spells == @rooms[..at].flat_map(each => @spells_of(each))
    invariant party.are_consistent(people.spells)
    invariant @rooms[..at].all(each => @is_occupied(each))

    spells = @spells_in(room)
    spec earlier = people.spells
    prove (earlier + spells).is_prefix_of(@spells())

    validate_spells(room.name, @span_of(room), spells)
    for listed, spell in spells {
      invariant people.spells == earlier + spells[..listed]

      people.add(spell)
    }
  }

  people.validate_stays()
  people
}

fn validate_spells(room: Str, span: Span, spells: [Spell]) {
  claim succeeds == are_spells_for(span, spells)

  if spells.is_empty() { fail Problem.no_guests(room) }
  for spell in spells {
    if spell.nights.night_count() < 1 { fail Problem.guest_without_nights(spell.guest.name, room) }
    if spell.nights.first_night_outside(span) is some(night) {
      fail Problem.guest_outside_room(spell.guest.name, room, night)
    }
  }

  if span.first_gap(spells.map(spell => spell.nights)) is some(night) {
    fail Problem.room_left_empty(room, night)
  }
}

// A tax that's listed twice would be charged twice. But one tax may have a part of each kind.
fn Booking.validate_taxes(self) {
  claim succeeds == @lists_no_tax_twice()

  var listed = Set<(Text, Bool)>()
  for at, tax in @visitor_taxes {
    invariant listed.keys()
      == @visitor_taxes[..at].map(each => (each.name, each.levy is :percent_of_room(_)))

    if not listed.add((tax.name, tax.levy is :percent_of_room(_))) {
      fail Problem.tax_listed_twice(tax.name)
    }
  }
}

// The booking has none of the mistakes that NOTES.md lists. Its types rule out the others.
pub spec fn Booking.is_sound(self) -> Bool {
  time.days_between(@arrival, @departure) >= 1
    and @rooms.size >= 1
    and @names_everything()
    and @rooms.all_distinct(room => room.name)
    and @has_possible_ages()
    and @has_one_stay_for_each_person()
    and every room in @rooms { @has_nights_for(room) and @is_occupied(room) }
    and @span().is_covered_by(@rooms.map(room => @span_of(room)))
    and every offer in @offers { @has_rooms_for(offer) }
    and @lists_no_tax_twice()
}

spec fn Booking.has_nights_for(self, room: Room) -> Bool {
  span = @span_of(room)
  span.fits_in(@span()) and room.nightly_rates.size == span.departure - span.arrival
}

internal spec fn Booking.is_occupied(self, room: Room) -> Bool {
  are_spells_for(@span_of(room), @spells_of(room))
}

// Each guest has a night and none outside the room's, and each of the room's nights has a guest.
spec fn are_spells_for(room: Span, spells: [Spell]) -> Bool {
  spells.size >= 1
    and spells.all(spell => spell.nights.fits_in(room))
    and room.is_covered_by(spells.map(spell => spell.nights))
}

internal spec fn Booking.party_on(self, night: Int) -> [Guest] {
  @rooms.flat_map(room => party.guests_of(@occupants_on(room, night)))
}

// Each person's spells follow one another, with no night in two of them or in none.
internal spec fn Booking.has_one_stay_for_each_person(self) -> Bool {
  party.are_consistent(@spells()) and party.are_unbroken(@spells())
}

// Each line of the quote can say who or what it's for.
spec fn Booking.names_everything(self) -> Bool {
  @offers.all(offer => can_be_seen(offer.name))
    and @visitor_taxes.all(tax => can_be_seen(tax.name))
    and every room in @rooms {
      can_be_seen(room.name)
        and room.guests.all(guest => can_be_seen(guest.name))
        and if room.meal_plan is some(plan) { can_be_seen(plan.name) }
    }
}

spec fn Booking.has_possible_ages(self) -> Bool {
  @rooms.all(room => room.guests.all(guest => guest.age <= 130))
}

spec fn Booking.lists_no_tax_twice(self) -> Bool {
  @visitor_taxes.all_distinct(tax => (tax.name, tax.levy is :percent_of_room(_)))
}

// The offer reaches at least one of the booking's rooms, and names no others.
spec fn Booking.has_rooms_for(self, offer: Offer) -> Bool {
  names = offer.rooms else return true
  names.size >= 1 and every name in names {
    any room in @rooms { room.name == name }
  }
}
