// Exact amounts of money, and when they're paid.
import json { Json }
import ./problem { Problem }

pub type Hundredths = Decimal(2)

pub type Money = Hundredths where it >= 0, "can't be negative"

// Whether this many hundredths can be held as Money, which goes up to 92,233,720,368,547,758.07.
pub spec fn fits(hundredths: Int) -> Bool { hundredths <= Int.max_value() }

// Prices have no upper limit, so every sum goes through this function.
pub fn add(a: Money, b: Money) -> Money {
  claim succeeds == fits(a.units + b.units)
  claim if succeeds { result == a + b }

  a.checked_add(b) else fail Problem.too_large
}

pub fn sum(amounts: [Money]) -> Money {
  claim succeeds == fits(amounts.sum(amount => amount.units))
  claim if succeeds { result == amounts.sum() }

  var total: Money = 0
  for amount in amounts { total = add(total, amount) }
  total
}

pub type TenThousandths = Decimal(4)

// 8.875 means 8.875%.
pub type Percent = TenThousandths where 0 <= it <= 100, "must be from 0 to 100"

// Rounds to the nearest hundredth, with a half going up.
pub fn percent_of(amount: Money, percent: Percent) -> Money {
  claim is_percent_of(result, amount.units, percent)
  claim result <= amount

  amount.mul_div(percent.units, 1_000_000, :half_up) else panic("a share is no more than the whole")
}

pub spec fn is_percent_of(amount: Money, hundredths: Int, percent: Percent) -> Bool {
  amount.units == share(hundredths, percent)
}

pub spec fn share(hundredths: Int, percent: Percent) -> Int {
  (hundredths * percent.units + 500_000) / 1_000_000
}

pub type Due = prepaid | on_arrival

pub Due is Json

// One thing to pay for.
pub data Charge is Json { name: Text, amount: Money, due: Due }

// A total, and how it splits by when it's paid.
pub type Payment {
  pub readonly prepaid: Money,
  pub readonly on_arrival: Money,
  pub readonly total: Money,
}
  claim @prepaid + @on_arrival == @total

pub Payment is Json

pub fn Payment.zero() -> Payment { Payment { prepaid: 0, on_arrival: 0, total: 0 } }

// The payment for these charges and no others.
internal fn Payment.of(charges: [Charge]) -> Payment {
  claim succeeds == fits(charges.sum(charge => charge.amount.units))
  claim if succeeds { result.pays_for(charges) }

  var payment = Payment.zero()
  for charge in charges { payment = payment.plus(charge.payment()) }
  payment
}

pub spec fn Payment.pays_for(self, charges: [Charge]) -> Bool {
  @total == charges.sum(charge => charge.amount)
    and @prepaid == charges.sum(charge => if charge.due == :prepaid { charge.amount } else { 0 })
}

internal fn Payment.sum_of(parts: [Payment]) -> Payment {
  claim succeeds == fits(parts.sum(part => part.total.units))
  claim if succeeds { result.is_sum_of(parts) }

  var payment = Payment.zero()
  for part in parts { payment = payment.plus(part) }
  payment
}

pub spec fn Payment.is_sum_of(self, parts: [Payment]) -> Bool {
  @total == parts.sum(part => part.total) and @prepaid == parts.sum(part => part.prepaid)
}

fn Charge.payment(self) -> Payment {
  match @due {
    :prepaid => Payment { prepaid: @amount, on_arrival: 0, total: @amount }
    :on_arrival => Payment { prepaid: 0, on_arrival: @amount, total: @amount }
  }
}

fn Payment.plus(self, other: Payment) -> Payment {
  Payment {
    prepaid: add(@prepaid, other.prepaid),
    on_arrival: add(@on_arrival, other.on_arrival),
    total: add(@total, other.total),
  }
}
