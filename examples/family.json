{
  "arrival": "2027-07-01",
  "departure": "2027-07-05",
  "rooms": [
    {
      "name": "Garden",
      "nightly_rates": [120, 150, 150, 130]
    },
    {
      "name": "Attic",
      "nightly_rates": [80, 95, 95, 80],
      "due": "on_arrival"
    }
  ]
}
