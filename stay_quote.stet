// Prices a hotel stay. Build a `Booking`, and pass it to `Quote.of`.
//
// This is all that another project can use. Each type is described where it's declared, in src/.
pub module

import ./src/ages
import ./src/booking
import ./src/guest
import ./src/money
import ./src/occupancy
import ./src/offers
import ./src/problem
import ./src/quote
import ./src/report

// What the desk supplies.
pub type Booking = booking.Booking
pub type Room = booking.Room
pub type MealPlan = booking.MealPlan
pub type Service = booking.Service
pub type Tax = booking.Tax
pub type Levy = booking.Levy
pub type Guest = guest.Guest
pub type AgePrices = ages.AgePrices
pub type ChildPrice = ages.ChildPrice
pub type Offer = offers.Offer
pub type Deal = offers.Deal
pub type FreeNight = offers.FreeNight

// What it gets back.
pub type Quote = quote.Quote
pub type RoomQuote = quote.RoomQuote
pub type Night = quote.Night
pub type Place = occupancy.Place
pub type Charge = money.Charge
pub type Payment = money.Payment
pub type Problem = problem.Problem

// The values that those are made of.
pub type Money = money.Money
pub type Hundredths = money.Hundredths
pub type Percent = money.Percent
pub type TenThousandths = money.TenThousandths
pub type Due = money.Due
pub type Age = guest.Age
pub type Count = booking.Count
pub type Positive = offers.Positive

// Lays a quote out for people to read, as the command does.
pub fn format_table(priced: Quote) -> Text { report.text(priced) }
