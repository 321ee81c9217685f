const infant = ChildPrice { under: 3, price: 0 }
const child = ChildPrice { under: 12, price: 20 }

test "a price changes on the birthday, in whatever order the bands are listed" {
  prices = AgePrices { adult: 40, children: each([infant, child], [child, infant]) }
  expect [0, 2, 3, 11, 12, 90].map(age => prices.at(age)) == [0, 0, 20, 20, 40, 40]
}

test "without children's prices, everyone pays the adult price" {
  expect AgePrices { adult: 40 }.at(0) == 40
}

test "two prices for one age are refused" {
  twice = `{"adult": 9, "children": [{"under": 3, "price": 0}, {"under": 3, "price": 5}]}`
  expect json.decode<AgePrices>(twice) fails json.Error { .. }
}
