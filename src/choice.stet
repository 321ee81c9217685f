// Chooses the offer that gives a room its lowest total. That needn't be the one that takes the most
// off the room, since a tax may stop after some nights, and each night's shares are rounded.
import time { DayNumber }
import ./booking { Booking, Room, Tax }
import ./charges
import ./money { Money }
import ./occupancy { Occupancy }
import ./offers { Offer, RoomCharge }
import ./party { Occupant, guests_of }

part choice_spec

// Offers don't combine. Returns the first of those that give the lowest total, or none if no offer
// saves anything.
pub fn best_offer(
  booking: Booking,
  room: Room,
  occupancies: [Frozen<Occupancy>],
  nights: [RoomCharge],
) -> Offer? {
  proved require occupancy.are_for(occupancies, booking, room) and nights.size == occupancies.size
  claim if money.fits(total_with(result, booking, room, nights)) {
    is_best(result, booking, room, nights)
  }

  spec taxes = personal_taxes(booking, room, nights.size)

  var chosen: Offer? = none
  var lowest =
    cost(booking, room, occupancies, nights, offers.discounts_from(none, room.name, nights))
  for at, offer in booking.offers {
    invariant is_cost(lowest, total_with(chosen, booking, room, nights) - taxes)
    invariant not_below(total_with(none, booking, room, nights) - taxes, lowest)
    invariant every earlier in 0..at {
      not_below(total_with(booking.offers[earlier], booking, room, nights) - taxes, lowest)
    }

    invariant if chosen is some(leader) { is_ahead_of_earlier(leader, booking, room, nights) }

    // A large party's offers may each be for a few of its rooms, so don't add up the others.
    discounts = offer.discounts(room.name, nights)
    if discounts.all(discount => discount is none) {
      prove discounts == offers.discounts_from(none, room.name, nights)
      continue
    }

    offered = cost(booking, room, occupancies, nights, discounts) else continue
    if lowest is some(least) and least <= offered { continue }

    chosen = offer
    lowest = offered
  }

  chosen
}

// The room's total without its per-person taxes, which are the same with every offer. It's none if
// that's too large to add up, which needn't stop the room from being quoted with another offer.
fn cost(
  booking: Booking,
  room: Room,
  occupancies: [Frozen<Occupancy>],
  nights: [RoomCharge],
  discounts: [Money?],
) -> Money? {
  proved require occupancy.are_for(occupancies, booking, room)
  proved require discounts.size == nights.size == occupancies.size
  proved require every at, night in nights { (discounts[at] else 0) <= night.amount }
  claim is_cost(result, cost_of(booking, room, nights, discounts, nights.size))

  arrival = booking.span_of(room).arrival
  var total: Money = 0
  for index, night in nights {
    invariant total.units == cost_of(booking, room, nights, discounts, index)

    left = night.amount - (discounts[index] else 0)
    total = try total.checked_add(
      try night_cost(booking, room, occupancies[index], arrival + index, left)
    )
  }

  total
}

// `left` is what the offer leaves of the room charge.
fn night_cost(
  booking: Booking,
  room: Room,
  present: Occupancy,
  night: DayNumber,
  left: Money,
) -> Money? {
  proved require present.is_for(room, present.occupants)
  claim is_cost(result, night_cost_of(booking, room, present.occupants, night, left.units))

  var total: Money = try left.checked_add(present.meals?.amount else 0)
  if booking.service is some(terms) {
    total = try total.checked_add(try charges.service_amount(terms, left, present.meals))
  }

  spec untaxed = total.units
  for at, tax in booking.visitor_taxes {
    invariant total.units
      == untaxed + booking.visitor_taxes[..at].sum(
        each => room_tax(each, present.occupants, night, left.units)
      )

    total = try total.checked_add(charges.room_tax_amount(tax, present, night, left))
  }

  total
}

// No offer gives a lower total. One that's chosen is in the list, and gives a lower total than the
// room has with no offer, or with any that's listed before it.
pub spec fn is_best(chosen: Offer?, booking: Booking, room: Room, nights: [RoomCharge]) -> Bool {
  total = total_with(chosen, booking, room, nights)

  (every other in booking.offers { total <= total_with(other, booking, room, nights) })
    and if chosen is some(offer) { is_ahead_of_earlier(offer, booking, room, nights) }
}

spec fn is_ahead_of_earlier(
  offer: Offer,
  booking: Booking,
  room: Room,
  nights: [RoomCharge],
) -> Bool {
  total = total_with(offer, booking, room, nights)

  total < total_with(none, booking, room, nights) and any at, listed in booking.offers {
    identical(listed, offer) and every earlier in 0..at {
      total < total_with(booking.offers[earlier], booking, room, nights)
    }
  }
}

spec fn is_cost(found: Money?, hundredths: Int) -> Bool {
  if found is some(amount) { amount.units == hundredths } else { not money.fits(hundredths) }
}

spec fn not_below(hundredths: Int, lowest: Money?) -> Bool {
  if lowest is some(least) { hundredths >= least.units } else { not money.fits(hundredths) }
}
