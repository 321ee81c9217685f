const largest: Money = 92_233_720_368_547_758.07

test "charges are split by when they're due" {
  payment = Payment.of([
    Charge { name: "Room", amount: 120, due: :prepaid },
    Charge { name: "City tax", amount: 2.50, due: :on_arrival },
    Charge { name: "Breakfast", amount: 0.10, due: :prepaid },
  ])
  expect (payment.prepaid, payment.on_arrival, payment.total) == (120.10, 2.50, 122.60)
}

test "no charges cost nothing" { expect Payment.of([]) == Payment.zero() }

test "a total that's too large is refused, even if each part fits" {
  room = Charge { name: "Room", amount: largest, due: :prepaid }
  tax = Charge { name: "City tax", amount: 0.01, due: :on_arrival }
  expect Payment.of([room]).total == largest
  expect Payment.of([room, tax]) fails Problem.too_large
}

test "a percentage is rounded to the nearest hundredth, and a half goes up" {
  expect percent_of(100, 8.875) == 8.88
  expect percent_of(0.04, 10) == 0
  expect percent_of(0.05, 10) == 0.01
  expect percent_of(largest, 100) == largest
}
