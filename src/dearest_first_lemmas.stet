// Steps in the proofs of what `dearest_first` can change. Callers don't need these.
part of quote

proof fn keeps_the_occupants(off: Booking, on: Booking, changed: Int, at: Size) {
  require turns_dearest_first_on(off, on, changed) and at < off.rooms.size

  claim on.occupants_of(on.rooms[at]) == off.occupants_of(off.rooms[at])

  flat_map_same(off.rooms, room => off.spells_of(room), on.rooms, room => on.spells_of(room))
}

proof fn night_is_no_dearer(
  off: Booking,
  on: Booking,
  before: Quote,
  after: Quote,
  room: Size,
  index: Size,
) {
  require turns_dearest_first_on(off, on, room) and before.is_for(off) and after.is_for(on)
  require index < off.span_of(off.rooms[room]).night_count()

  claim after.rooms[room].nights[index].before_offer
    <= before.rooms[room].nights[index].before_offer

  keeps_the_occupants(off, on, room, room)
  prove before.rooms[room].nights[index].is_for(off, off.rooms[room], index)
  prove after.rooms[room].nights[index].is_for(on, on.rooms[room], index)
  dearest_first_is_cheapest(
    on.rooms[room],
    off.rooms[room],
    guests_at(off, off.rooms[room], index),
    after.rooms[room].nights[index].places,
    before.rooms[room].nights[index].places,
  )
}

// `dearest_first` is the cheapest way to fill a room's places with its adults first.
//
// Suppose that each included place cost a fee. That adds the same to every way of filling them. If
// the fee is the highest price that a child pays with `dearest_first`, then that way gives each
// child the lower of their price and the fee, and no other way can do better.
proof fn dearest_first_is_cheapest(
  room: Room,
  other_room: Room,
  guests: [Guest],
  places: [Place],
  others: [Place],
) {
  require room.dearest_first and identical(room, Room { ..other_room, dearest_first: true })
  require occupancy.are_places_for(room, guests, places)
    and occupancy.are_places_for(other_room, guests, others)

  claim places.sum(place => place.extra_charge.units)
    <= others.sum(place => place.extra_charge.units)

  prices = room.extra_guest
  has_room = guests.count(guest => is_adult(prices, guest)) <= room.included_places
  fee = if has_room { highest_extra(places) } else { prices.adult.units }

  adults_fill_the_places(room, guests, places)
  adults_fill_the_places(other_room, guests, others)
  prove every place in places {
    with_fee(place, fee) == least_with_fee(prices, place.guest, fee, has_room)
  }

  prove every place in others {
    with_fee(place, fee) >= least_with_fee(prices, place.guest, fee, has_room)
  }

  sum_same(
    places,
    place => with_fee(place, fee),
    place => least_with_fee(prices, place.guest, fee, has_room),
  )
  sum_le(
    others,
    place => least_with_fee(prices, place.guest, fee, has_room),
    place => with_fee(place, fee),
  )
  permutation_sum(
    places.map(place => place.guest),
    guests,
    guest => least_with_fee(prices, guest, fee, has_room),
  )
  permutation_sum(
    others.map(place => place.guest),
    guests,
    guest => least_with_fee(prices, guest, fee, has_room),
  )
  fees_add_up(places, fee)
  fees_add_up(others, fee)
}

spec fn with_fee(place: Place, fee: Int) -> Int {
  place.extra_charge.units + if place.is_included { fee } else { 0 }
}

// `has_room` is whether there's an included place for every adult.
spec fn least_with_fee(prices: AgePrices, guest: Guest, fee: Int, has_room: Bool) -> Int {
  price = prices.at(guest.age).units
  if is_adult(prices, guest) { fee } else if has_room { min(price, fee) } else { price }
}

spec fn highest_extra(places: [Place]) -> Int {
  claim result >= 0 and every place in places { place.extra_charge.units <= result }
  claim result == 0 or any place in places { place.extra_charge.units == result }

  last = places.last() else return 0
  max(highest_extra(places[..places.size - 1]), last.extra_charge.units)
}

proof fn fees_add_up(places: [Place], fee: Int) {
  decreases places.size

  claim places.sum(place => with_fee(place, fee))
    == places.sum(place => place.extra_charge.units)
      + fee * places.count(place => place.is_included)

  if places.size > 0 { fees_add_up(places[..places.size - 1], fee) }
}

// Either every adult is included, or no child is.
proof fn adults_fill_the_places(room: Room, guests: [Guest], places: [Place]) {
  spec prices = room.extra_guest

  require occupancy.counts_each_guest_once(guests, places)
    and occupancy.fills_included_places(room, guests, places)
  require occupancy.includes_adults_first(prices, places)

  claim if guests.count(guest => is_adult(prices, guest)) <= room.included_places {
    every place in places { place.is_included or not is_adult(prices, place.guest) }
  } else {
    every place in places { is_adult(prices, place.guest) or not place.is_included }
  }

  prove places.map(place => place.guest).count(guest => is_adult(prices, guest))
    == guests.count(guest => is_adult(prices, guest))
}

// The bookings differ only in their rooms, and agree about who's in this one.
spec fn agree_on(a: Booking, b: Booking, room: Room) -> Bool {
  identical(b, Booking { ..a, rooms: b.rooms }) and a.occupants_of(room) == b.occupants_of(room)
}

proof fn room_is_the_same(a: Booking, b: Booking, room: Room, one: RoomQuote, other: RoomQuote) {
  require agree_on(a, b, room) and one.is_for(a, room) and other.is_for(b, room)

  claim one == other

  prove every at, night in one.nights {
    night.date == other.nights[at].date and night.before_offer == other.nights[at].before_offer
  }

  offer_is_the_same(a, b, room, one, other)
  prove every at, night in one.nights { night == other.nights[at] } by {
    night_is_the_same(a, b, room, at, night, other.nights[at])
  }
}

proof fn offer_is_the_same(a: Booking, b: Booking, room: Room, one: RoomQuote, other: RoomQuote) {
  require agree_on(a, b, room) and one.full_charges() == other.full_charges()
  require one.has_best_offer(a, room) and other.has_best_offer(b, room)

  claim one.offer == other.offer
  claim one.nights.map(night => night.discount) == other.nights.map(night => night.discount)

  full_charges = one.full_charges()
  total_is_the_same(a, b, room, full_charges, none)
  prove every offer in a.offers {
    choice.total_with(offer, a, room, full_charges)
      == choice.total_with(offer, b, room, full_charges)
  }
}

proof fn total_is_the_same(
  a: Booking,
  b: Booking,
  room: Room,
  full_charges: [RoomCharge],
  offer: Offer?,
) {
  require agree_on(a, b, room)

  claim choice.total_with(offer, a, room, full_charges)
    == choice.total_with(offer, b, room, full_charges)
}

proof fn night_is_the_same(
  a: Booking,
  b: Booking,
  room: Room,
  index: Int,
  one: Night,
  other: Night,
) {
  require agree_on(a, b, room) and one.is_for(a, room, index) and other.is_for(b, room, index)
  require one.discount == other.discount

  claim one == other

  prove one.taxes == other.taxes
}
