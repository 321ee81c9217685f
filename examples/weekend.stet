// Calls the library directly, to price a weekend for a parent and two children.
import stay_quote { AgePrices, Booking, ChildPrice, Guest, Quote, Room }
import time { Date }

fn main() {
  room = Room {
    name: "Garden",
    nightly_rates: [120, 150],
    included_places: 2,
    extra_guest: AgePrices { adult: 40, children: [ChildPrice { under: 12, price: 20 }] },
    guests: [
      Guest { name: "Leo", age: 9 },
      Guest { name: "Sam", age: 15 },
      Guest { name: "Ann", age: 41 },
    ],
  }

  quote = Quote.of(Booking {
    arrival: Date { year: 2027, month: 7, day: 2 },
    departure: Date { year: 2027, month: 7, day: 4 },
    rooms: [room],
  })

  Console.print("{quote.payment.prepaid} now, and {quote.payment.on_arrival} on arrival")
}
