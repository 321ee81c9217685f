// Mistypes the dates and ages of small bookings, and compares what's refused with a plain model
// that looks at one night at a time.
import time { Date }
import ./booking { Booking, Room }
import ./guest { Guest }
import ./problem { Problem }
import ./quote { Quote }
import ./samples { july, room_at }

// A day of July. The booking is from the 2nd to the 6th.
type Day = Int where 1 <= it <= 7

fn guest(name: Str, age: Int, from: Day, to: Day) -> Guest {
  Guest { name, age, arrival: july(from), departure: july(to) }
}

// Leo goes to the Attic and comes back, and Ann leaves the Garden to him on the last night.
fn sound_rooms() -> List<Room> {
  [
    Room {
      ..room_at([], "Garden"),
      guests: [guest("Leo", 9, 5, 6), guest("Ann", 41, 2, 5), guest("Leo", 9, 2, 3)],
    },
    Room {
      ..room_at([], "Attic"),
      arrival: july(3),
      departure: july(5),
      guests: [Guest { name: "Leo", age: 9 }, guest("Rosa", 68, 4, 5), guest("Ben", 39, 3, 4)],
    },
  ]
}

type RoomAt = Int where 0 <= it <= 1
type GuestAt = Int where 0 <= it <= 2
type GreatAge = Int where 129 <= it <= 132

type Slip =
  | room_arrival(RoomAt, Day?)
  | room_departure(RoomAt, Day?)
  | guest_arrival(RoomAt, GuestAt, Day?)
  | guest_departure(RoomAt, GuestAt, Day?)
  | older(RoomAt, GuestAt)
  | aged(RoomAt, GuestAt, GreatAge)
  | named_leo(RoomAt, GuestAt)
  | longer_booking

fn booking_with(slips: [Slip]) -> Booking {
  var stay = Booking { arrival: july(2), departure: july(6), rooms: sound_rooms() }
  for slip in slips {
    match slip {
      :room_arrival(room, day) => stay.rooms[room].arrival = day.map(july)
      :room_departure(room, day) => stay.rooms[room].departure = day.map(july)
      :guest_arrival(room, at, day) => stay.rooms[room].guests[at].arrival = day.map(july)
      :guest_departure(room, at, day) => stay.rooms[room].guests[at].departure = day.map(july)
      :older(room, at) => stay.rooms[room].guests[at].age += 1
      :aged(room, at, age) => stay.rooms[room].guests[at].age = age
      :named_leo(room, at) => stay.rooms[room].guests[at].name = "Leo"
      :longer_booking => {
        stay.rooms[0].departure = stay.rooms[0].departure else july(6)
        stay.departure = july(7)
      }
    }
  }

  rooms = stay.rooms.map(room => {
    Room { ..room, nightly_rates: List.filled(room_nights(stay, room).size, 100) }
  })

  Booking { ..stay, rooms }
}

fn nights(arrival: Date, departure: Date) -> List<Date> {
  july(1).through(july(7)).filter(date => arrival <= date < departure)
}

fn room_nights(stay: Booking, room: Room) -> List<Date> {
  nights(room.arrival else stay.arrival, room.departure else stay.departure)
}

data Listing { name: Text, age: Int, nights: List<Date> }

fn listings_in(stay: Booking, room: Room) -> List<Listing> {
  room.guests.map(each => Listing {
    name: each.name,
    age: each.age,
    nights: nights(
      each.arrival else room.arrival else stay.arrival,
      each.departure else room.departure else stay.departure,
    ),
  })
}

fn first_missing(wanted: [Date], found: [Date]) -> Date? {
  wanted.filter(night => not found.has(night)).min()
}

fn room_problems(stay: Booking, room: Room) -> List<Problem> {
  var problems = List<Problem>()
  taken = room_nights(stay, room)
  if taken.is_empty() { problems.push(:room_without_nights(room.name)) }
  if first_missing(taken, nights(stay.arrival, stay.departure)) is some(night) {
    problems.push(:room_outside_booking(room.name, night))
  }

  listings = listings_in(stay, room)
  for listing in listings {
    if listing.age > 130 {
      problems.push(:guest_too_old(listing.name, room.name, listing.age))
    }

    if listing.nights.is_empty() {
      problems.push(:guest_without_nights(listing.name, room.name))
    }

    if first_missing(listing.nights, taken) is some(night) {
      problems.push(:guest_outside_room(listing.name, room.name, night))
    }
  }

  if first_missing(taken, listings.flat_map(listing => listing.nights)) is some(night) {
    problems.push(:room_left_empty(room.name, night))
  }

  problems
}

fn person_problems(name: Str, listings: [Listing]) -> List<Problem> {
  var problems = List<Problem>()
  slept = listings.flat_map(listing => listing.nights)
  if Set.of(slept).size < slept.size { problems.push(:guest_listed_twice(name)) }
  if slept.min() is some(first) and slept.max() is some(last) {
    if first_missing(first.through(last), slept) is some(night) {
      problems.push(:guest_without_room(name, night))
    }
  }

  for one in listings {
    for other in listings {
      if one.age != other.age and not one.nights.any(night => other.nights.has(night)) {
        problems.push(:ages_differ(name, one.age, other.age))
      }
    }
  }

  problems
}

// Every problem that the booking may be refused with.
fn model_problems(stay: Booking) -> List<Problem> {
  var problems = stay.rooms.flat_map(room => room_problems(stay, room))
  taken = stay.rooms.flat_map(room => room_nights(stay, room))
  if first_missing(nights(stay.arrival, stay.departure), taken) is some(night) {
    problems.push(:night_without_room(night))
  }

  listings = stay.rooms.flat_map(room => listings_in(stay, room))
  for name, own in listings.group_by(listing => listing.name) {
    problems.append(person_problems(name, own))
  }

  problems
}

// Most bookings with many slips are refused for the first thing that's checked, so this tries the
// last few together.
test "a booking is refused just when the model has a problem, and with one of those" (
  slips: List<Slip>,
) {
  for count in 0..=min(slips.size, 4) {
    stay = booking_with(slips.last_items(count))
    problems = model_problems(stay)
    _ = Quote.of(stay) catch problem {
      expect problems.has(problem)
      continue
    }

    expect problems == []
  }
}
