// Prices a booking, room by room and night by night. `Quote.of` is the library's entry point.
import json { Json }
import time { Date }
import ./booking { Booking, Room }
import ./charges
import ./money { Charge, Money, Payment }
import ./occupancy { Place }

pub data Quote is Json { rooms: List<RoomQuote>, payment: Payment }

pub data RoomQuote is Json { name: Text, nights: List<Night>, payment: Payment }

// One night in one room.
pub data Night is Json {
  date: Date,
  rate: Money,
  places: List<Place>,
  room: Charge,  // The rate and the extra-guest charges.
  meals: Charge?,
  payment: Payment,
}

// Everything that's paid for this night apart from the room charge.
pub fn Night.other_charges(self) -> List<Charge> {
  if @meals is some(meals) { [meals] } else { [] }
}

pub fn Quote.of(booking: Booking) -> Quote {
  booking.validate()

  rooms = booking.rooms.map(room => price_room(booking, room))
  Quote { rooms, payment: Payment.sum_of(rooms.map(room => room.payment)) }
}

fn price_room(booking: Booking, room: Room) -> RoomQuote {
  places = occupancy.assign_places(room)
  extra_charges = money.sum(places.map(place => place.extra_charge))
  meals = charges.for_meals(room)

  var nights = List<Night>()
  for index, rate in room.nightly_rates {
    date = booking.arrival.plus_days(index) else panic("each night is before the departure")
    charge = Charge { name: "Room", amount: money.add(rate, extra_charges), due: room.due }
    var night = Night { date, rate, places, room: charge, meals, payment: Payment.zero() }
    night.payment = Payment.of([night.room] + night.other_charges())
    nights.push(night)
  }

  RoomQuote { name: room.name, nights, payment: Payment.sum_of(nights.map(night => night.payment)) }
}
