// Sound bookings for the tests to generate. A test takes a Plan, and calls its `booking`.
import time { Date }
import ./ages { AgePrices, ChildPrice }
import ./booking { Booking, MealPlan, Room, Service, Tax }
import ./guest { Guest }
import ./money { Due, Money, Percent }
import ./offers { FreeNight, Offer }
import ./samples { breakfast, july, percent_off, room_at, stay_in }

const most_nights = 35

// The ranges are small, so that ages, rates and dates often tie.
type Few = Int where 0 <= it <= 4
type Years = Int where 0 <= it <= 20
type Nights = Int where 1 <= it <= most_nights

// Days from the arrival. An offer may begin before the stay, or after it.
type Offset = Int where -2 <= it <= most_nights + 2

pub data Plan {
  departure: Date,
  nights: Nights,
  first_room: RoomPlan,
  other_rooms: List<RoomPlan>,
  travelers: List<Traveler>,
  offers: List<OfferPlan>,
  service: Service?,
  taxes: List<TaxPlan>,
}

pub data RoomPlan {
  rates: [Few; most_nights],
  trim: Trim,
  included_places: Few,
  dearest_first: Bool,
  first_guest: GuestPlan,
  other_guests: List<GuestPlan>,
  extra_guest: PricesPlan,
  meals: (PricesPlan, Due?)?,
  due: Due,
}

pub data GuestPlan { age: Years, trim: Trim }

// Someone who joins the rooms' own guests, and moves from room to room.
pub data Traveler { age: Years, late: Few, moves: List<Move> }

// It lasts for one more than `nights`, unless the room is given up first.
pub data Move { room: Few, nights: Few, is_listed_first: Bool, is_in_capitals: Bool }

// How many nights late a room or a guest arrives, and how many early they leave. None leaves that
// date out.
pub data Trim { late: Few?, early: Few? }

// Nights from the booking's arrival, with the last left out.
data Run { from: Int, to: Int }

fn Run.has(self, night: Int) -> Bool { @from <= night < @to }

// At least one night is left.
fn Trim.of(self, whole: Run) -> Run {
  from = min(whole.from + (@late else 0), whole.to - 1)
  Run { from, to: max(whole.to - (@early else 0), from + 1) }
}

pub data PricesPlan { adult: Few, bands: List<(Years, Few)> }

pub data OfferPlan {
  percent: Percent?,
  one_in: Few,
  at_most: Few?,
  first_night: Offset?,
  last_night: Offset?,
  rooms: (Few, List<Few>)?,  // The first room and any others, since an empty list is refused.
}

pub data TaxPlan { percent: Percent?, prices: PricesPlan, max_nights: Few?, due: Due }

// An odd step, so that percentages have to round.
fn price(steps: Few) -> Money { Money.units(steps * 3335) }

fn PricesPlan.prices(self) -> AgePrices {
  children = Map.of_pairs(@bands).map((under, steps) => ChildPrice { under, price: price(steps) })
  AgePrices { adult: price(@adult), children }
}

fn RoomPlan.guests(self, number: Int, arrival: Date, room: Run) -> List<Guest> {
  plans = [@first_guest] + @other_guests
  var guests = List.filled_by(plans.size, at => {
    trim = plans[at].trim
    Guest {
      name: "Guest {number}.{at}",
      age: plans[at].age,
      arrival: trim.late.map(_ => days_after(arrival, trim.of(room).from)),
      departure: trim.early.map(_ => days_after(arrival, trim.of(room).to)),
    }
  })

  // A night that would have nobody gets a guest of its own.
  for night in room.from..room.to {
    if plans.any(plan => plan.trim.of(room).has(night)) { continue }

    guests.push(Guest {
      name: "Guest {number}.{guests.size}",
      age: @first_guest.age,
      arrival: days_after(arrival, night),
      departure: days_after(arrival, night + 1),
    })
  }

  guests
}

fn RoomPlan.room(self, number: Int, arrival: Date, nights: Int) -> Room {
  run = @trim.of(Run { from: 0, to: nights })
  Room {
    name: "Room {number}",
    nightly_rates: @rates[run.from..run.to].map(steps => price(steps)),
    included_places: @included_places,
    extra_guest: @extra_guest.prices(),
    guests: @guests(number, arrival, run),
    due: @due,
    meal_plan: @meals.map(((plan, due)) => MealPlan {
      name: "Meals {number}",
      prices: plan.prices(),
      due,
    }),
    arrival: @trim.late.map(_ => days_after(arrival, run.from)),
    departure: @trim.early.map(_ => days_after(arrival, run.to)),
    dearest_first: @dearest_first,
  }
}

fn Traveler.add_to(self, edit rooms: List<Room>, name: Str, arrival: Date, departure: Date) {
  var date = days_after(arrival, @late)
  for move in @moves {
    if date >= departure { return }

    open = List.filled_by(rooms.size, at => at).filter(at => {
      (rooms[at].arrival else arrival) <= date < (rooms[at].departure else departure)
    })

    edit room = rooms[open[move.room % open.size]]
    until = min(days_after(date, move.nights + 1), room.departure else departure)
    spelling: Text = if move.is_in_capitals { name.upper_ascii() } else { name }
    guest = Guest { name: spelling, age: @age, arrival: date, departure: until }
    room.guests.insert(if move.is_listed_first { 0 } else { room.guests.size }, guest)
    date = until
  }
}

fn OfferPlan.offer(self, number: Int, arrival: Date, rooms: [Room]) -> Offer {
  free_night = FreeNight { one_in: @one_in + 1, at_most: @at_most.map(most => most + 1) }
  Offer {
    name: "Offer {number}",
    deal: if @percent is some(percent) { :percent_off(percent) } else { :free_night(free_night) },
    rooms: @rooms.map(
      ((first, others)) => Set.of<Text>(
        ([first] + others).map(pick => rooms[pick % rooms.size].name)
      )
    ),
    first_night: @first_night.map(days => days_after(arrival, days)),
    last_night: @last_night.map(days => days_after(arrival, max(days, @first_night else days))),
  }
}

fn TaxPlan.tax(self, number: Int) -> Tax {
  Tax {
    name: "Tax {number}",
    levy: if @percent is some(percent) {
      :percent_of_room(percent)
    } else {
      :per_person(@prices.prices())
    },
    max_nights: @max_nights,
    due: @due,
  }
}

// Stops at either end of the calendar.
fn days_after(date: Date, days: Int) -> Date {
  first = Date { year: 0, month: 1, day: 1 }
  last = Date { year: 9999, month: 12, day: 31 }
  date.plus_days(days) else if days < 0 { first } else { last }
}

// No two rooms, people, meal plans, offers or taxes have the same name, so a mix-up shows.
pub fn Plan.booking(self) -> Booking {
  arrival = days_after(@departure, -@nights)
  plans = [@first_room] + @other_rooms
  var rooms = List.filled_by(plans.size, at => plans[at].room(at, arrival, @nights))

  // A night that would have no room gets one of its own.
  for night in 0..@nights {
    if plans.any(plan => plan.trim.of(Run { from: 0, to: @nights }).has(night)) { continue }

    spare = @first_room.room(rooms.size, days_after(arrival, night), 1)
    rooms.push(Room {
      ..spare,
      arrival: days_after(arrival, night),
      departure: days_after(arrival, night + 1),
    })
  }

  departure = days_after(arrival, @nights)
  for at, traveler in @travelers {
    traveler.add_to(edit rooms, "Traveler {at}", arrival, departure)
  }

  Booking {
    arrival,
    departure,
    rooms,
    offers: List.filled_by(@offers.size, at => @offers[at].offer(at, arrival, rooms)),
    service: @service,
    visitor_taxes: List.filled_by(@taxes.size, at => @taxes[at].tax(at)),
  }
}

// A Plan's offers are seldom close. Here each night has an offer of its own, and they take nearly
// the same off, so that the taxes and the rounding decide between them.
pub data Rivals {
  nights: [(Few, Few); 5],  // The hundredths over 100 in its rate, and the percent over 20 off.
  has_meals: Bool,
  service: Service?,
  taxed_nights: Few,  // How long a 10% tax lasts.
  other_taxes: List<TaxPlan>,
}

pub fn Rivals.booking(self) -> Booking {
  room = room_at(@nights[..].map(((extra, _)) => Money.units(10_000 + extra)))
  city_tax = Tax { name: "City tax", levy: :percent_of_room(10), max_nights: @taxed_nights }

  Booking {
    ..stay_in([Room { ..room, meal_plan: if @has_meals { breakfast() } else { none } }]),
    offers: List.filled_by(@nights.size, night => Offer {
      ..percent_off("Offer {night}", Percent.units((20 + @nights[night].1) * 10_000)),
      first_night: july(1 + night),
      last_night: july(1 + night),
    }),
    service: @service,
    visitor_taxes: [city_tax] + List.filled_by(@other_taxes.size, at => @other_taxes[at].tax(at)),
  }
}
