// Compares the library with a slow, plain model on generated bookings. The model counts in whole
// cents, sorts nothing, and calls none of the library's functions.
import time { Date }
import ./ages { AgePrices }
import ./booking { Booking, Room }
import ./money { Due, Percent }
import ./offers { Offer }
import ./plans { Plan }
import ./quote { Quote }

fn cents_at(prices: AgePrices, age: Int) -> Int {
  for birthday in age + 1..=20 {
    for band in prices.children {
      if band.under == birthday { return band.price.units }
    }
  }

  prices.adult.units
}

fn share(cents: Int, percent: Percent) -> Int { (cents * percent.units + 500_000) / 1_000_000 }

// A guest pays extra if there are enough guests ahead of them to fill the included places.
fn extra_cents(room: Room) -> Int {
  var cents = 0
  for at, guest in room.guests {
    ahead = room.guests.count(other => other.age > guest.age)
      + room.guests[..at].count(other => other.age == guest.age)
    if ahead >= room.included_places { cents += cents_at(room.extra_guest, guest.age) }
  }

  cents
}

fn after_offer(offer: Offer, room: Room, dates: [Date], full: [Int]) -> List<Int> {
  var left = copy full, eligible = List<Int>()
  if offer.rooms is some(names) and not names.has(room.name) { return left }

  for night in 0..full.size {
    date = dates[night]
    if (offer.first_night else date) <= date <= (offer.last_night else date) {
      eligible.push(night)
    }
  }

  match offer.deal {
    :percent_off(percent) => for night in eligible { left[night] -= share(full[night], percent) }
    :free_night(deal) => for _ in 0..min(eligible.size / deal.one_in, deal.at_most else 99) {
      var cheapest = 0
      for at, night in eligible {
        if full[night] <= full[eligible[cheapest]] { cheapest = at }
      }

      left[eligible.remove(cheapest)] = 0
    }
  }

  left
}

// The cents that are prepaid and due on arrival, for each night.
fn model(stay: Booking, room: Room) -> List<(Int, Int)> {
  full = room.nightly_rates.map(rate => rate.units + extra_cents(room))
  var lowest = copy full
  for offer in stay.offers {
    left = after_offer(offer, room, stay.arrival.through(stay.departure), full)
    if left.sum() < lowest.sum() { lowest = left }
  }

  var nights = List<(Int, Int)>()
  for night, cents in lowest {
    var bill: List<(Int, Due)> = [(cents, room.due)]
    if room.meal_plan is some(plan) {
      for guest in room.guests {
        bill.push((cents_at(plan.prices, guest.age), plan.due else room.due))
      }
    }

    if stay.service is some(service) {
      bill.push((share(bill.sum(line => line.0), service.percent), service.due else room.due))
    }

    for tax in stay.visitor_taxes.filter(tax => night < (tax.max_nights else 99)) {
      match tax.levy {
        :percent_of_room(percent) => bill.push((share(cents, percent), tax.due))
        :per_person(prices) => for guest in room.guests {
          bill.push((cents_at(prices, guest.age), tax.due))
        }
      }
    }

    prepaid = bill.filter(line => line.1 == :prepaid).sum(line => line.0)
    on_arrival = bill.filter(line => line.1 == :on_arrival).sum(line => line.0)
    nights.push((prepaid, on_arrival))
  }

  nights
}

test "every night costs what the model says" (plan: Plan) {
  stay = plan.booking()
  quoted = Quote.of(stay)
  expected = stay.rooms.map(room => model(stay, room))

  expect expected == quoted.rooms.map(room => {
    room.nights.map(night => (night.payment.prepaid.units, night.payment.on_arrival.units))
  })

  expect quoted.payment.total.units == expected.sum(room => room.sum(night => night.0 + night.1))
}

test "the order of the guests and the rooms doesn't change the price" (plan: Plan) {
  stay = plan.booking()
  rooms = stay.rooms.reversed().map(room => Room { ..room, guests: room.guests.reversed() })
  expect Quote.of(Booking { ..stay, rooms }).payment == Quote.of(stay).payment
}

test "offers never raise what's prepaid or what's due on arrival" (plan: Plan) {
  stay = plan.booking()
  offered = Quote.of(stay).payment
  plain = Quote.of(Booking { ..stay, offers: [] }).payment
  expect offered.prepaid <= plain.prepaid and offered.on_arrival <= plain.on_arrival
}
