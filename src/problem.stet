// Why a booking can't be quoted. A `night` is the earliest that's at fault for that room or guest.
import time { Date }
import ./guest { max_guest_age }

pub type Problem =
  | no_nights(arrival: Date, departure: Date)
  | no_rooms
  | room_listed_twice(room: Text)
  | wrong_rate_count(room: Text, rates: Int, nights: Int)
  | room_without_nights(room: Text)
  | room_outside_booking(room: Text, night: Date)
  | night_without_room(night: Date)
  | no_guests(room: Text)
  | guest_too_old(guest: Text, room: Text, age: Int)
  | guest_without_nights(guest: Text, room: Text)
  | guest_outside_room(guest: Text, room: Text, night: Date)
  | room_left_empty(room: Text, night: Date)
  | guest_listed_twice(guest: Text)
  | guest_without_room(guest: Text, night: Date)
  | ages_differ(guest: Text, age: Int, other_age: Int)
  | unknown_room(offer: Text, room: Text)
  | offer_for_no_rooms(offer: Text)
  | tax_listed_twice(tax: Text)
  | unnamed_room
  | unnamed_guest(room: Text)
  | unnamed_meal_plan(room: Text)
  | unnamed_offer
  | unnamed_tax
  | too_large

pub Problem is Shown {
  fn text(self) -> Text {
    match self {
      :no_nights(arrival, departure) =>
        "the departure, {departure}, isn't after the arrival, {arrival}"
      :no_rooms => "the booking has no rooms"
      :room_listed_twice(room) => "two rooms are named \"{room}\""
      :wrong_rate_count(room, rates, nights) =>
        "room \"{room}\" has {rates.with_noun("rate", "rates")} for "
          + nights.with_noun("night", "nights")
      :room_without_nights(room) =>
        "room \"{room}\" has no nights, since its departure isn't after its arrival"
      :room_outside_booking(room, night) =>
        "room \"{room}\" is taken on the night of {night}, which is outside the booking's dates"
      :night_without_room(night) => "the booking has no room on the night of {night}"
      :no_guests(room) => "room \"{room}\" has no guests"
      :guest_too_old(guest, room, age) =>
        "guest \"{guest}\" in room \"{room}\" is aged {age}, but an age is at most {max_guest_age}"
      :guest_without_nights(guest, room) =>
        "guest \"{guest}\" has no nights in room \"{room}\", since their departure isn't after "
          + "their arrival"
      :guest_outside_room(guest, room, night) => "guest \"{guest}\" is in room \"{room}\" on the night of {night}, which is outside its dates"
      :room_left_empty(room, night) => "room \"{room}\" has nobody in it on the night of {night}"
      :guest_listed_twice(guest) => "guest \"{guest}\" is listed twice"
      :guest_without_room(guest, night) =>
        "guest \"{guest}\" is in no room on the night of {night}, between two of their listings"
      :ages_differ(guest, age, other_age) =>
        "guest \"{guest}\" is aged {age} in one listing and {other_age} in another"
      :unknown_room(offer, room) =>
        "offer \"{offer}\" is for room \"{room}\", which isn't in the booking"
      :offer_for_no_rooms(offer) =>
        "offer \"{offer}\" has an empty list of rooms. Leave the list out to mean every room"
      :tax_listed_twice(tax) => "tax \"{tax}\" is listed twice"
      :unnamed_room => "a room has a blank name"
      :unnamed_guest(room) => "a guest in room \"{room}\" has a blank name"
      :unnamed_meal_plan(room) => "the meal plan of room \"{room}\" has a blank name"
      :unnamed_offer => "an offer has a blank name"
      :unnamed_tax => "a tax has a blank name"
      :too_large => "the amounts are too large to add up"
    }
  }
}
