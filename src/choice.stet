// Chooses the offer that gives a room its lowest total. That needn't be the one that takes the most
// off the room, since a tax may stop after some nights, and each night's shares are rounded.
import time { DayNumber }
import ./booking { Booking, Room, Tax }
import ./charges
import ./money { Money }
import ./occupancy { Occupancy }
import ./offers { Offer, RoomCharge }
import ./party { Occupant, guests_of }

part choice_spec

// Offers don't combine. Returns the first of those that give the lowest total, or none if no offer
// saves anything.
pub fn best_offer(
  booking: Booking,
  room: Room,
  occupancies: [Frozen<Occupancy>],
  full_charges: [RoomCharge],
) -> Offer? {
  proved require occupancy.are_for(occupancies, booking, room)
    and full_charges.size == occupancies.size
  claim if money.fits(total_with(result, booking, room, full_charges)) {
    is_best(result, booking, room, full_charges)
  }

  spec taxes = personal_taxes(booking, room, full_charges.size)

  var chosen: Offer? = none
  var lowest = cost(
    booking,
    room,
    occupancies,
    full_charges,
    offers.discounts_from(none, room.name, full_charges),
  )
  for at, offer in booking.offers {
    invariant is_cost(lowest, total_with(chosen, booking, room, full_charges) - taxes)
    invariant not_below(total_with(none, booking, room, full_charges) - taxes, lowest)
    invariant every earlier in 0..at {
      not_below(total_with(booking.offers[earlier], booking, room, full_charges) - taxes, lowest)
    }

    invariant if chosen is some(leader) { is_ahead_of_earlier(leader, booking, room, full_charges) }

    // A large party's offers may each be for a few of its rooms, so don't add up the others.
    discounts = offer.discounts(room.name, full_charges)
    if discounts.all(discount => discount is none) {
      prove discounts == offers.discounts_from(none, room.name, full_charges)
      continue
    }

    offered = cost(booking, room, occupancies, full_charges, discounts) else continue
    if lowest is some(least) and least <= offered { continue }

    chosen = offer
    lowest = offered
  }

  chosen
}

// The room's total without its per-person taxes, which are the same with every offer. It's none if
// that's too large to add up, which needn't stop the room from being quoted with another offer.
fn cost(
  booking: Booking,
  room: Room,
  occupancies: [Frozen<Occupancy>],
  full_charges: [RoomCharge],
  discounts: [Money?],
) -> Money? {
  proved require occupancy.are_for(occupancies, booking, room)
  proved require discounts.size == full_charges.size == occupancies.size
  proved require every at, full in full_charges { (discounts[at] else 0) <= full.amount }
  claim is_cost(result, cost_of(booking, room, full_charges, discounts, full_charges.size))

  arrival = booking.span_of(room).arrival
  var total: Money = 0
  for index, full in full_charges {
    invariant total.units == cost_of(booking, room, full_charges, discounts, index)

    left = full.amount - (discounts[index] else 0)
    total = try total.checked_add(
      try night_cost(booking, room, occupancies[index], arrival + index, left)
    )
  }

  total
}

// `left` is what the offer leaves of the room charge.
fn night_cost(
  booking: Booking,
  room: Room,
  present: Occupancy,
  day: DayNumber,
  left: Money,
) -> Money? {
  proved require present.is_for(room, present.occupants)
  claim is_cost(result, night_cost_of(booking, room, present.occupants, day, left.units))

  var total: Money = try left.checked_add(present.meals?.amount else 0)
  if booking.service is some(terms) {
    total = try total.checked_add(try charges.service_amount(terms, left, present.meals))
  }

  spec untaxed = total.units
  for at, tax in booking.visitor_taxes {
    invariant total.units
      == untaxed + booking.visitor_taxes[..at].sum(
        each => room_tax(each, present.occupants, day, left.units)
      )

    total = try total.checked_add(charges.room_tax_amount(tax, present, day, left))
  }

  total
}

// No offer gives a lower total. One that's chosen is in the list, and gives a lower total than the
// room has with no offer, or with any that's listed before it.
pub spec fn is_best(
  chosen: Offer?,
  booking: Booking,
  room: Room,
  full_charges: [RoomCharge],
) -> Bool {
  total = total_with(chosen, booking, room, full_charges)

  (every other in booking.offers { total <= total_with(other, booking, room, full_charges) })
    and if chosen is some(offer) { is_ahead_of_earlier(offer, booking, room, full_charges) }
}

spec fn is_ahead_of_earlier(
  offer: Offer,
  booking: Booking,
  room: Room,
  full_charges: [RoomCharge],
) -> Bool {
  total = total_with(offer, booking, room, full_charges)

  total < total_with(none, booking, room, full_charges) and any at, listed in booking.offers {
    identical(listed, offer) and every earlier in 0..at {
      total < total_with(booking.offers[earlier], booking, room, full_charges)
    }
  }
}

spec fn is_cost(found: Money?, hundredths: Int) -> Bool {
  if found is some(amount) { amount.units == hundredths } else { not money.fits(hundredths) }
}

spec fn not_below(hundredths: Int, lowest: Money?) -> Bool {
  if lowest is some(least) { hundredths >= least.units } else { not money.fits(hundredths) }
}
