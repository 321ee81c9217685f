// Prices a booking, room by room and night by night. `Quote.of` is the library's entry point.
//
// In the code that prices a room, `night` is a Night, `index` is its position among the room's
// nights, `day` is its day number, and `full` is its RoomCharge.
import json { Json }
import time { Date, DayNumber }
import ./ages { AgePrices }
import ./booking { Booking, Room, Tax }
import ./charges
import ./choice
import ./guest { Guest }
import ./money { Charge, Money, Payment }
import ./names { can_be_seen }
import ./occupancy { Occupancy, Place, is_adult }
import ./offers { Offer, RoomCharge }
import ./party { Occupant, Spell, WholeStay, guests_of, person_named }
import ./problem { Problem }
import ./span { Span }

part promises, ceiling
part age_and_name_lemmas, ceiling_lemmas, counting_lemmas, dearest_first_lemmas, night_lemmas
part offer_lemmas, tax_lemmas

pub data Quote is Json { rooms: List<RoomQuote>, payment: Payment }

pub data RoomQuote is Json { name: Text, offer: Text?, nights: List<Night>, payment: Payment }

// One night in one room.
pub data Night is Json {
  date: Date,
  rate: Money,
  places: List<Place>,
  before_offer: Money,  // The rate and the extra-guest charges.
  discount: Money?,     // What the room's offer takes off this night.
  room: Charge,         // What's left to pay for the room.
  meals: Charge?,
  service: Charge?,
  taxes: List<Charge>,  // One for each of the booking's taxes, even if it comes to 0.
  payment: Payment,
}

// Everything that's paid for this night apart from the room charge.
pub fn Night.other_charges(self) -> List<Charge> { list_charges(@meals, @service, @taxes) }

fn list_charges(meals: Charge?, service: Charge?, taxes: [Charge]) -> List<Charge> {
  var others = List<Charge>()
  if meals is some(charge) { others.push(charge) }
  if service is some(charge) { others.push(charge) }
  others + taxes
}

pub fn Quote.of(booking: Booking) -> Quote fails Problem {
  claim never panics
  claim terminates
  claim if booking.is_sound() and money.fits(stay_ceiling(booking)) { succeeds }
  claim if succeeds { booking.is_sound() and result.is_for(booking) }

  people = booking.checked_party()

  var rooms = List<RoomQuote>()
  for index, room in booking.rooms {
    invariant rooms.size == index

    rooms.push(price_room(booking, room, people.occupants(booking.spells_in(room))))
  }

  proof total_is_within_ceiling(booking, rooms)
  Quote { rooms, payment: Payment.sum_of(rooms.map(room => room.payment)) }
}

fn price_room(booking: Booking, room: Room, occupants: [Occupant]) -> RoomQuote {
  proved require occupants == booking.occupants_of(room)
  proved require room.nightly_rates.size == booking.span_of(room).night_count() >= 1
  claim if money.fits(room_ceiling(booking, room)) { succeeds }
  claim if succeeds { result.payment.total.units <= room_ceiling(booking, room) }
  claim if succeeds { result.is_for(booking, room) }

  span = booking.span_of(room)
  proof nights_are_within_ceiling(booking, room)
  occupancies = occupancy.by_night(room, span, occupants)
  proof room_charges_are_within_ceiling(booking, room, occupancies)
  full_charges = room_charges(span, room.nightly_rates, occupancies)
  offer = choice.best_offer(booking, room, occupancies, full_charges)
  discounts = offers.discounts_from(offer, room.name, full_charges)

  var nights = List<Night>()
  for index, full in full_charges {
    invariant nights.size == index
    invariant every at, night in nights {
      night.is_for(booking, room, at)
        and night.discount == discounts[at]
        and night.date == full_charges[at].date
        and night.before_offer == full_charges[at].amount
        and night.payment.total.units <= ceiling_at(booking, room, at)
    }

    nights.push(price_night(booking, room, occupancies[index], index, full, discounts[index]))
  }

  prove nights.map(night => night.discount) == discounts
  proof nights_add_up(booking, room, full_charges, discounts, nights, nights.size)
  proof room_total_is_within_ceiling(booking, room, nights)

  payment = Payment.sum_of(nights.map(night => night.payment))
  RoomQuote { name: room.name, offer: offer?.name, nights, payment }
}

// Everything that's a share of the room charge is worked out once the discount has come off.
fn price_night(
  booking: Booking,
  room: Room,
  present: Occupancy,
  index: Int,
  full: RoomCharge,
  discount: Money?,
) -> Night {
  proved require 0 <= index < room.nightly_rates.size
  proved require present.is_for(room, booking.occupants_on(room, booking.day_of(room, index)))
  proved require is_room_charge(
    full,
    booking.day_of(room, index),
    room.nightly_rates[index],
    present,
  )
  proved require (discount else 0) <= full.amount
  claim if money.fits(ceiling_at(booking, room, index)) { succeeds }
  claim if succeeds {
    result.payment.total.units <= ceiling_at(booking, room, index)
  }

  claim if succeeds {
    result.is_for(booking, room, index)
      and result.date == full.date
      and result.before_offer == full.amount
      and result.discount == discount
  }

  rate = room.nightly_rates[index]
  day = full.date.day_number()
  charge = Charge { name: "Room", amount: full.amount - (discount else 0), due: room.due }

  spec guests = guests_of(present.occupants)
  proof occupancy.extras_are_at_most_full_price(room, guests, present.places)
  proof taxes_are_within_ceiling(booking, room, guests, rate, charge.amount)
  prove (present.meals?.amount else 0).units == charges.meals_cost(room, guests)
  service = charges.for_service(booking.service, charge, present.meals)
  taxes = booking.visitor_taxes.map(tax => charges.for_tax(tax, present, day, charge.amount))

  proof charges_are_within_ceiling(booking, room, present, day, rate, charge, service, taxes)
  payment = Payment.of([charge] + list_charges(present.meals, service, taxes))
  Night {
    date: full.date,
    rate,
    places: present.places,
    before_offer: full.amount,
    discount,
    room: charge,
    meals: present.meals,
    service,
    taxes,
    payment,
  }
}

fn room_charges(span: Span, rates: [Money], occupancies: [Frozen<Occupancy>]) -> List<RoomCharge> {
  proved require rates.size == occupancies.size == span.night_count()
  claim if every index, rate in rates {
    money.fits(rate.units + occupancies[index].extra_charges.units)
  } {
    succeeds
  }

  claim if succeeds {
    result.size == rates.size and every index, full in result {
      is_room_charge(full, span.arrival + index, rates[index], occupancies[index])
    }
  }

  var full_charges = List<RoomCharge>()
  for index, rate in rates {
    date = Date.from_day_number(span.arrival + index)
    full_charges.push(RoomCharge {
      date,
      amount: money.add(rate, occupancies[index].extra_charges),
    })
  }

  full_charges
}

spec fn is_room_charge(full: RoomCharge, day: Int, rate: Money, present: Occupancy) -> Bool {
  full.date.day_number() == day and full.amount == rate + present.extra_charges
}
