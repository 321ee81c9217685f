{
  "arrival": "2027-07-01",
  "departure": "2027-07-05",
  "rooms": [
    {
      "name": "Garden",
      "nightly_rates": [120, 150, 150, 130],
      "included_places": 2,
      "extra_guest": {
        "adult": 40,
        "children": [{"under": 3, "price": 0}, {"under": 12, "price": 20}]
      },
      "guests": [
        {"name": "Mia", "age": 2},
        {"name": "Leo", "age": 9},
        {"name": "Ann", "age": 41},
        {"name": "Ben", "age": 39}
      ],
      "meal_plan": {
        "name": "Breakfast",
        "prices": {"adult": 14, "children": [{"under": 3, "price": 0}, {"under": 12, "price": 7}]}
      }
    },
    {
      "name": "Attic",
      "nightly_rates": [80, 95, 95, 80],
      "included_places": 2,
      "extra_guest": {"adult": 30},
      "guests": [{"name": "Rosa", "age": 68}, {"name": "Sam", "age": 15}],
      "due": "on_arrival"
    }
  ],
  "offers": [
    {"name": "Fourth night free", "deal": {"free_night": {"one_in": 4}}, "rooms": ["Garden"]},
    {"name": "Early bird", "deal": {"percent_off": 10}, "last_night": "2027-07-02"}
  ],
  "service": {"percent": 10},
  "visitor_taxes": [
    {
      "name": "City tax",
      "levy": {"per_person": {"adult": 2.50, "children": [{"under": 16, "price": 0}]}},
      "max_nights": 7
    }
  ]
}
