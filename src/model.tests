// Compares the library with a slow, plain model on generated bookings. The model counts in whole
// cents, sorts nothing, and calls none of the library's functions.
import ./ages { AgePrices, ChildPrice, Guest }
import ./booking { Booking, MealPlan, Room, Service, Tax }
import ./money { Due, Money, Percent }
import ./offers { FreeNight, Offer }
import ./quote { Quote }
import ./samples { july }

// The ranges are small, so that ages, rates and dates often tie.
type Few = Int where 0 <= it <= 4
type Years = Int where 0 <= it <= 20
type Day = Int where 1 <= it <= 9

data Plan {
  nights: Day,
  first_room: RoomPlan,
  second_room: RoomPlan?,
  offers: List<OfferPlan>,
  service: Service?,
  taxes: List<TaxPlan>,
}

data RoomPlan {
  rates: [Few; 9],
  included_places: Few,
  first_age: Years,
  other_ages: List<Years>,
  extra_guest: PricesPlan,
  meals: (PricesPlan, Due?)?,
  due: Due,
}

data PricesPlan { adult: Few, bands: List<(Years, Few)> }

data OfferPlan {
  percent: Percent?,
  one_in: Few,
  at_most: Few?,
  first_day: Day?,
  last_day: Day?,
  is_for_first_room: Bool,
}

data TaxPlan { percent: Percent?, prices: PricesPlan, max_nights: Few?, due: Due }

// An odd step, so that percentages have to round.
fn price(steps: Few) -> Money { Money.units(steps * 3335) }

fn PricesPlan.prices(self) -> AgePrices {
  children = Map.of_pairs(@bands).map((under, steps) => ChildPrice { under, price: price(steps) })
  AgePrices { adult: price(@adult), children }
}

fn RoomPlan.room(self, name: Str, nights: Int) -> Room {
  years = [@first_age] + @other_ages
  Room {
    name,
    nightly_rates: @rates[..nights].map(steps => price(steps)),
    included_places: @included_places,
    extra_guest: @extra_guest.prices(),
    guests: List.filled_by(years.size, at => Guest { name: "{name} {at}", age: years[at] }),
    due: @due,
    meal_plan: @meals.map(((plan, due)) => MealPlan { name: "Meals", prices: plan.prices(), due }),
  }
}

fn OfferPlan.offer(self) -> Offer {
  free_night = FreeNight { one_in: @one_in + 1, at_most: @at_most.map(most => most + 1) }
  Offer {
    name: "Offer",
    deal: if @percent is some(percent) { :percent_off(percent) } else { :free_night(free_night) },
    rooms: if @is_for_first_room { Set.of<Text>(["First"]) } else { none },
    first_night: @first_day.map(day => july(day)),
    last_night: @last_day.map(day => july(max(day, @first_day else day))),
  }
}

fn TaxPlan.tax(self) -> Tax {
  Tax {
    name: "Tax",
    levy: if @percent is some(percent) {
      :percent_of_room(percent)
    } else {
      :per_person(@prices.prices())
    },
    max_nights: @max_nights,
    due: @due,
  }
}

fn Plan.booking(self) -> Booking {
  var rooms: List<Room> = [@first_room.room("First", @nights)]
  if @second_room is some(second) { rooms.push(second.room("Second", @nights)) }

  Booking {
    arrival: july(1),
    departure: july(1 + @nights),
    rooms,
    offers: @offers.map(plan => plan.offer()),
    service: @service,
    visitor_taxes: @taxes.map(plan => plan.tax()),
  }
}

fn cents_at(prices: AgePrices, age: Int) -> Int {
  for birthday in age + 1..=20 {
    for band in prices.children {
      if band.under == birthday { return band.price.units }
    }
  }

  prices.adult.units
}

fn share(cents: Int, percent: Percent) -> Int { (cents * percent.units + 500_000) / 1_000_000 }

// A guest pays extra if there are enough guests ahead of them to fill the included places.
fn extra_cents(room: Room) -> Int {
  var cents = 0
  for at, guest in room.guests {
    ahead = room.guests.count(other => other.age > guest.age)
      + room.guests[..at].count(other => other.age == guest.age)
    if ahead >= room.included_places { cents += cents_at(room.extra_guest, guest.age) }
  }

  cents
}

fn after_offer(offer: Offer, room: Room, full: [Int]) -> List<Int> {
  var left = copy full, eligible = List<Int>()
  if offer.rooms is some(names) and not names.has(room.name) { return left }

  for night in 0..full.size {
    if (offer.first_night?.day else 1) <= night + 1 <= (offer.last_night?.day else 31) {
      eligible.push(night)
    }
  }

  match offer.deal {
    :percent_off(percent) => for night in eligible { left[night] -= share(full[night], percent) }
    :free_night(deal) => for _ in 0..min(eligible.size / deal.one_in, deal.at_most else 99) {
      var cheapest = 0
      for at, night in eligible {
        if full[night] <= full[eligible[cheapest]] { cheapest = at }
      }

      left[eligible.remove(cheapest)] = 0
    }
  }

  left
}

// The cents that are prepaid and due on arrival, for each night.
fn model(stay: Booking, room: Room) -> List<(Int, Int)> {
  full = room.nightly_rates.map(rate => rate.units + extra_cents(room))
  var lowest = copy full
  for offer in stay.offers {
    left = after_offer(offer, room, full)
    if left.sum() < lowest.sum() { lowest = left }
  }

  var nights = List<(Int, Int)>()
  for night, cents in lowest {
    var bill: List<(Int, Due)> = [(cents, room.due)]
    if room.meal_plan is some(plan) {
      for guest in room.guests {
        bill.push((cents_at(plan.prices, guest.age), plan.due else room.due))
      }
    }

    if stay.service is some(service) {
      bill.push((share(bill.sum(line => line.0), service.percent), service.due else room.due))
    }

    for tax in stay.visitor_taxes.filter(tax => night < (tax.max_nights else 99)) {
      match tax.levy {
        :percent_of_room(percent) => bill.push((share(cents, percent), tax.due))
        :per_person(prices) => for guest in room.guests {
          bill.push((cents_at(prices, guest.age), tax.due))
        }
      }
    }

    prepaid = bill.filter(line => line.1 == :prepaid).sum(line => line.0)
    on_arrival = bill.filter(line => line.1 == :on_arrival).sum(line => line.0)
    nights.push((prepaid, on_arrival))
  }

  nights
}

test "every night costs what the model says" (plan: Plan) {
  stay = plan.booking()
  quoted = Quote.of(stay)
  expected = stay.rooms.map(room => model(stay, room))

  expect expected == quoted.rooms.map(room => {
    room.nights.map(night => (night.payment.prepaid.units, night.payment.on_arrival.units))
  })

  expect quoted.payment.total.units == expected.sum(room => room.sum(night => night.0 + night.1))
}

test "the order of the guests and the rooms doesn't change the price" (plan: Plan) {
  stay = plan.booking()
  rooms = stay.rooms.reversed().map(room => Room { ..room, guests: room.guests.reversed() })
  expect Quote.of(Booking { ..stay, rooms }).payment == Quote.of(stay).payment
}

test "offers never raise what's prepaid or what's due on arrival" (plan: Plan) {
  stay = plan.booking()
  offered = Quote.of(stay).payment
  plain = Quote.of(Booking { ..stay, offers: [] }).payment
  expect offered.prepaid <= plain.prepaid and offered.on_arrival <= plain.on_arrival
}
