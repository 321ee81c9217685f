// What `Quote.of` is proved to return. This ties each module's own rule to the booking that came in
// and the quote that goes out, so that no step can be skipped or given the wrong amount.
part of quote

pub spec fn Quote.is_for(self, booking: Booking) -> Bool {
  @rooms.size == booking.rooms.size
    and @payment.is_sum_of(@rooms.map(room => room.payment))
    and every at, room in booking.rooms { @rooms[at].is_for(booking, room) }
}

pub spec fn RoomQuote.is_for(self, booking: Booking, room: Room) -> Bool {
  @name == room.name
    and @nights.size == booking.span_of(room).departure - booking.span_of(room).arrival
    and @payment.is_sum_of(@nights.map(night => night.payment))
    and @has_best_offer(booking, room)
    and every index, night in @nights { night.is_for(booking, room, index) }
}

pub spec fn RoomQuote.has_best_offer(self, booking: Booking, room: Room) -> Bool {
  full = @full_charges()
  discounts = @nights.map(night => night.discount)

  match @offer {
    none => discounts.all(each => each is none) and @has_lowest_total(none, booking, room)
    some(name) => any offer in booking.offers {
      offer.name == name
        and offer.gives(room.name, full, discounts)
        and discounts == offers.discounts_from(offer, room.name, full)
        and @has_lowest_total(offer, booking, room)
    }
  }
}

// The total that the offers were compared by is the one that's charged.
spec fn RoomQuote.has_lowest_total(self, offer: Offer?, booking: Booking, room: Room) -> Bool {
  choice.is_best(offer, booking, room, @full_charges())
    and @payment.total.units == choice.total_with(offer, booking, room, @full_charges())
}

spec fn RoomQuote.full_charges(self) -> [RoomCharge] {
  @nights.map(night => RoomCharge { date: night.date, amount: night.before_offer })
}

pub spec fn Night.is_for(self, booking: Booking, room: Room, index: Int) -> Bool {
  day = booking.day_of(room, index)
  occupants = booking.occupants_on(room, day)

  @date.day_number() == day
    and room.nightly_rates.get(index) == @rate
    and @places == occupancy.assign_places(room, guests_of(occupants))
    and occupancy.are_places_for(room, guests_of(occupants), @places)
    and @before_offer == @rate + @places.sum(place => place.extra_charge)
    and @room.amount == @before_offer - (@discount else 0)
    and @room.name == "Room"
    and @room.due == room.due
    and charges.is_for_meals(room, guests_of(occupants), @meals)
    and charges.is_for_service(booking.service, @room, @meals, @service)
    and @is_paid_in_full()
    and @taxes.size == booking.visitor_taxes.size
    and every at, tax in booking.visitor_taxes {
      charges.is_for_tax(tax, occupants, day, @room.amount, @taxes[at])
    }
}

pub spec fn Night.is_paid_in_full(self) -> Bool {
  @payment.pays_for([@room] + listed(@meals) + listed(@service) + @taxes)
}

spec fn listed(charge: Charge?) -> [Charge] {
  if charge is some(present) { [present] } else { [] }
}

// The rest are harms that a guest must never meet, whatever the rules above say.

// A sound booking is never turned away, at sizes and prices well past any hotel's. This says in
// plain numbers what `stay_ceiling` allows, so that a slip there can't excuse a refusal.
pub proof fn a_realistic_booking_is_quoted(booking: Booking) {
  require booking.is_sound() and is_realistic(booking)

  claim Quote.of(booking) succeeds

  realistic_ceiling_fits(booking)
}

const realistic_price: Money = 1_000_000

spec fn is_realistic(booking: Booking) -> Bool {
  booking.rooms.size <= 1000
    and booking.visitor_taxes.size <= 10
    and every room in booking.rooms { is_realistic_room(room) }
    and every tax in booking.visitor_taxes {
      if tax.levy is :per_person(prices) { are_realistic(prices) }
    }
}

spec fn is_realistic_room(room: Room) -> Bool {
  room.nightly_rates.size <= 1000
    and room.guests.size <= 1000
    and room.nightly_rates.all(rate => rate <= realistic_price)
    and are_realistic(room.extra_guest)
    and if room.meal_plan is some(plan) { are_realistic(plan.prices) }
}

spec fn are_realistic(prices: AgePrices) -> Bool {
  prices.adult <= realistic_price and prices.children.all(child => child.price <= realistic_price)
}

// Nobody is priced at an age that they can't be, such as their year of birth.
pub proof fn no_listed_guest_is_over_130(booking: Booking) {
  claim if Quote.of(booking) succeeds {
    every room in Quote.of(booking).rooms {
      every night in room.nights {
        every place in night.places { 0 <= place.guest.age <= 130 }
      }
    }
  }

  if Quote.of(booking) succeeds { lists_only_booked_guests(Quote.of(booking), booking) }
}

// Nobody is charged for a guest or a line whose name they can't see.
pub proof fn every_name_in_a_quote_can_be_seen(booking: Booking) {
  claim if Quote.of(booking) succeeds {
    every room in Quote.of(booking).rooms { room.shows_every_name() }
  }

  if Quote.of(booking) succeeds { shows_only_checked_names(Quote.of(booking), booking) }
}

spec fn RoomQuote.shows_every_name(self) -> Bool {
  can_be_seen(@name)
    and (if @offer is some(name) { can_be_seen(name) })
    and every night in @nights { night.shows_every_name() }
}

spec fn Night.shows_every_name(self) -> Bool {
  @places.all(place => can_be_seen(place.guest.name))
    and (if @meals is some(meals) { can_be_seen(meals.name) })
    and @taxes.all(tax => can_be_seen(tax.name))
}

// Whichever rooms they're in, each of the party is listed once on each of their nights, and
// nobody else is.
pub proof fn each_guest_is_counted_once(booking: Booking, day: Int) {
  claim if Quote.of(booking) succeeds {
    is_permutation(Quote.of(booking).guests_on(day), booking.party_on(day))
  }

  if Quote.of(booking) succeeds { lists_the_party(Quote.of(booking), booking, day) }
}

// Nobody's missed between their first arrival and their last departure, or counted outside them.
pub proof fn a_person_is_counted_on_just_their_own_nights(booking: Booking, name: Text, day: Int) {
  spec person = person_named(name)
  spec has_arrived = any spell in booking.spells() {
    spell.person == person and spell.nights.arrival <= day
  }

  spec is_yet_to_leave = any spell in booking.spells() {
    spell.person == person and day < spell.nights.departure
  }

  claim if Quote.of(booking) succeeds {
    Quote.of(booking).guests_on(day).count(guest => person_named(guest.name) == person)
      == if has_arrived and is_yet_to_leave { 1 } else { 0 }
  }

  if Quote.of(booking) succeeds { counts_the_spells(Quote.of(booking), booking, person, day) }
}

// The guests that the quote lists for the night with this day number, in all of its rooms.
spec fn Quote.guests_on(self, day: Int) -> [Guest] { @rooms.flat_map(room => room.guests_on(day)) }

spec fn RoomQuote.guests_on(self, day: Int) -> [Guest] {
  if @on(day) is some(found) { found.places.map(place => place.guest) } else { [] }
}

spec fn RoomQuote.on(self, day: Int) -> Night? {
  at = @nights.find_where(each => each.date.day_number() == day) else return none
  @nights[at]
}

// Over the stay, a per-person tax is each person's price for each of their nights, up to its
// `max_nights`. Nothing in that sum is about rooms.
pub proof fn a_personal_tax_depends_on_the_people_alone(booking: Booking, at: Size) {
  require at < booking.visitor_taxes.size

  spec tax = booking.visitor_taxes[at]
  claim if Quote.of(booking) succeeds and tax.levy is :per_person(prices) {
    Quote.of(booking).tax_total(at)
      == party.whole_stays(booking.spells()).sum(stay => tax_for_stay(stay, tax, prices))
  }

  if Quote.of(booking) succeeds and tax.levy is :per_person(prices) {
    tax_adds_up_by_person(Quote.of(booking), booking, at, prices)
  }
}

spec fn tax_for_stay(stay: WholeStay, tax: Tax, prices: AgePrices) -> Int {
  prices.at(stay.age).units * taxed_nights(tax, stay.nights.departure - stay.nights.arrival)
}

spec fn taxed_nights(tax: Tax, nights: Int) -> Int {
  if tax.max_nights is some(limit) { min(nights, limit) } else { nights }
}

// What the quote charges for the tax at this position, in hundredths.
spec fn Quote.tax_total(self, at: Int) -> Int {
  @rooms.sum(room => room.nights.sum(night => night.tax(at)))
}

spec fn Night.tax(self, at: Int) -> Int {
  if 0 <= at < @taxes.size { @taxes[at].amount.units } else { 0 }
}

// Offers never change what anyone pays for meals or in per-person tax.
pub proof fn offers_leave_meals_and_personal_taxes_alone(
  a: Booking,
  b: Booking,
  room: Size,
  index: Size,
) {
  require identical(b, Booking { ..a, offers: b.offers })
  require room < a.rooms.size and index < a.span_of(a.rooms[room]).night_count()

  claim if Quote.of(a) succeeds and Quote.of(b) succeeds {
    one = Quote.of(a).rooms[room].nights[index]
    other = Quote.of(b).rooms[room].nights[index]
    one.meals?.amount == other.meals?.amount and every at, tax in a.visitor_taxes {
      if tax.levy is :per_person(_) { one.taxes[at].amount == other.taxes[at].amount }
    }
  }

  if Quote.of(a) succeeds and Quote.of(b) succeeds {
    covers_night(Quote.of(a), a, room, index)
    covers_night(Quote.of(b), b, room, index)
  }
}

// More offers never cost a guest more, wherever in the list the new ones are put.
pub proof fn more_offers_never_raise_a_total(fewer: Booking, more: Booking) {
  require identical(more, Booking { ..fewer, offers: more.offers })
  require every offer in fewer.offers {
    any kept in more.offers { identical(kept, offer) }
  }

  claim if Quote.of(fewer) succeeds and Quote.of(more) succeeds {
    before = Quote.of(fewer)
    after = Quote.of(more)
    after.payment.total <= before.payment.total and every at in 0..fewer.rooms.size {
      after.rooms[at].payment.total <= before.rooms[at].payment.total
    }
  }

  if Quote.of(fewer) succeeds and Quote.of(more) succeeds {
    stay_is_no_dearer(fewer, more, Quote.of(fewer), Quote.of(more))
  }
}

// The two bookings differ only in that the room at this position has `dearest_first` in `on`.
spec fn turns_dearest_first_on(off: Booking, on: Booking, changed: Int) -> Bool {
  0 <= changed < off.rooms.size
    and on.rooms.size == off.rooms.size
    and identical(on, Booking { ..off, rooms: on.rooms })
    and every at, room in off.rooms {
      identical(on.rooms[at], Room { ..room, dearest_first: room.dearest_first or at == changed })
    }
}

// A family never pays more for a night's room, before offers, because of `dearest_first`.
pub proof fn dearest_first_never_raises_a_room_charge(
  off: Booking,
  on: Booking,
  room: Size,
  index: Size,
) {
  require turns_dearest_first_on(off, on, room)
  require index < off.span_of(off.rooms[room]).night_count()

  claim if Quote.of(off) succeeds and Quote.of(on) succeeds {
    Quote.of(on).rooms[room].nights[index].before_offer
      <= Quote.of(off).rooms[room].nights[index].before_offer
  }

  if Quote.of(off) succeeds and Quote.of(on) succeeds {
    night_is_no_dearer(off, on, Quote.of(off), Quote.of(on), room, index)
  }
}

// Who has the included places never changes what anyone pays for meals or in per-person tax.
pub proof fn dearest_first_leaves_meals_and_personal_taxes_alone(
  off: Booking,
  on: Booking,
  room: Size,
  index: Size,
) {
  require turns_dearest_first_on(off, on, room)
  require index < off.span_of(off.rooms[room]).night_count()

  claim if Quote.of(off) succeeds and Quote.of(on) succeeds {
    before = Quote.of(off).rooms[room].nights[index]
    after = Quote.of(on).rooms[room].nights[index]
    after.meals == before.meals and every at, tax in off.visitor_taxes {
      if tax.levy is :per_person(_) { after.taxes[at] == before.taxes[at] }
    }
  }

  if Quote.of(off) succeeds and Quote.of(on) succeeds {
    keeps_the_occupants(off, on, room, room)
    covers_night(Quote.of(off), off, room, index)
    covers_night(Quote.of(on), on, room, index)
  }
}

// One room's `dearest_first` changes nothing in the quote of another.
pub proof fn dearest_first_leaves_other_rooms_alone(
  off: Booking,
  on: Booking,
  changed: Size,
  other: Size,
) {
  require turns_dearest_first_on(off, on, changed) and other < off.rooms.size and other != changed

  claim if Quote.of(off) succeeds and Quote.of(on) succeeds {
    Quote.of(on).rooms[other] == Quote.of(off).rooms[other]
  }

  if Quote.of(off) succeeds and Quote.of(on) succeeds {
    keeps_the_occupants(off, on, changed, other)
    room_is_the_same(
      off,
      on,
      off.rooms[other],
      Quote.of(off).rooms[other],
      Quote.of(on).rooms[other],
    )
  }
}

// A night whose whole room charge was taken off bears no tax on the room, and if it has no meals
// it bears no service either.
pub proof fn nothing_is_added_to_a_free_room(
  booking: Booking,
  room: Room,
  index: Int,
  night: Night,
) {
  require night.is_for(booking, room, index) and night.discount == night.before_offer

  claim night.room.amount == 0
  claim if night.meals is none { (night.service?.amount else 0) == 0 }
  claim every at, tax in booking.visitor_taxes {
    if tax.levy is :percent_of_room(_) { night.taxes[at].amount == 0 }
  }
}
