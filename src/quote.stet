// Prices a booking, room by room and night by night. `Quote.of` is the library's entry point.
import json { Json }
import time { Date }
import ./booking { Booking, Room }
import ./charges
import ./money { Charge, Money, Payment }
import ./occupancy { Place }
import ./offers { Discounts, RoomCharge }

pub data Quote is Json { rooms: List<RoomQuote>, payment: Payment }

pub data RoomQuote is Json { name: Text, offer: Text?, nights: List<Night>, payment: Payment }

// One night in one room.
pub data Night is Json {
  date: Date,
  rate: Money,
  places: List<Place>,
  discount: Money?,  // What the room's offer takes off this night.
  room: Charge,      // The rate and the extra-guest charges, less the discount.
  meals: Charge?,
  service: Charge?,
  taxes: List<Charge>,  // One for each of the booking's taxes, even if it comes to 0.
  payment: Payment,
}

// Everything that's paid for this night apart from the room charge.
pub fn Night.other_charges(self) -> List<Charge> {
  var others = List<Charge>()
  if @meals is some(meals) { others.push(meals) }
  if @service is some(service) { others.push(service) }
  others + @taxes
}

pub fn Quote.of(booking: Booking) -> Quote {
  booking.validate()

  rooms = booking.rooms.map(room => price_room(booking, room))
  Quote { rooms, payment: Payment.sum_of(rooms.map(room => room.payment)) }
}

fn price_room(booking: Booking, room: Room) -> RoomQuote {
  places = occupancy.assign_places(room)
  before_offer = room_charges(booking.arrival, room.nightly_rates, places)
  offer = offers.best(booking.offers, room.name, before_offer)
  discounts: Discounts = if offer is some(chosen) {
    chosen.discounts(room.name, before_offer)
  } else {
    List.filled(before_offer.size, none)
  }

  meals = charges.for_meals(room)
  var nights = List<Night>()
  for index, full in before_offer {
    discount = discounts[index]
    charge = Charge { name: "Room", amount: full.amount - (discount else 0), due: room.due }
    var night = Night {
      date: full.date,
      rate: room.nightly_rates[index],
      places,
      discount,
      room: charge,
      meals,
      service: charges.for_service(booking.service, charge, meals),
      taxes: booking.visitor_taxes.map(
        tax => charges.for_tax(tax, room.guests, index, charge.amount)
      ),
      payment: Payment.zero(),
    }

    night.payment = Payment.of([night.room] + night.other_charges())
    nights.push(night)
  }

  payment = Payment.sum_of(nights.map(night => night.payment))
  RoomQuote { name: room.name, offer: offer?.name, nights, payment }
}

fn room_charges(arrival: Date, rates: [Money], places: [Place]) -> List<RoomCharge> {
  extra_charges = money.sum(places.map(place => place.extra_charge))

  var nights = List<RoomCharge>()
  for index, rate in rates {
    date = arrival.plus_days(index) else panic("each night is before the departure")
    nights.push(RoomCharge { date, amount: money.add(rate, extra_charges) })
  }

  nights
}
