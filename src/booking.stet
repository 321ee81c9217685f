// What the reservations desk supplies.
import json { Json }
import time { Date }
import ./money { Due, Money }
import ./problem { Problem }

pub data Booking is Json { arrival: Date, departure: Date, rooms: List<Room> }

pub data Room is Json {
  name: Text,
  nightly_rates: List<Money>,  // One for each night, from the night of arrival.
  due: Due = :prepaid,
}

pub fn Booking.night_count(self) -> Int { time.days_between(@arrival, @departure) }

// Refuses a booking whose parts don't fit together.
pub fn Booking.validate(self) {
  claim if succeeds {
    every room in @rooms { room.nightly_rates.size == @night_count() }
  }

  nights = @night_count()
  if nights < 1 { fail Problem.no_nights(@arrival, @departure) }
  if @rooms.is_empty() { fail Problem.no_rooms }

  var room_names = Set<Text>()
  for room in @rooms {
    if not room_names.add(room.name) { fail Problem.room_listed_twice(room.name) }
    if room.nightly_rates.size != nights {
      fail Problem.wrong_rate_count(room.name, room.nightly_rates.size, nights)
    }
  }
}
