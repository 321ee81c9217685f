{
  "arrival": "2027-07-01",
  "departure": "2027-07-05",
  "rooms": [
    {
      "name": "Garden",
      "nightly_rates": [100, 100, 100, 100],
      "included_places": 2,
      "extra_guest": {"adult": 30, "children": [{"under": 12, "price": 10}]},
      "guests": [
        {"name": "Ann", "age": 41},
        {"name": "Ben", "age": 39},
        {"name": "Leo", "age": 9, "departure": "2027-07-03"}
      ]
    },
    {
      "name": "Attic",
      "arrival": "2027-07-03",
      "nightly_rates": [80, 70],
      "included_places": 2,
      "extra_guest": {"adult": 30, "children": [{"under": 12, "price": 10}]},
      "guests": [{"name": "Rosa", "age": 68}, {"name": "Leo", "age": 9}]
    }
  ],
  "visitor_taxes": [{"name": "City tax", "levy": {"per_person": {"adult": 2}}, "max_nights": 3}]
}
