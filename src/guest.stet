// A guest, as the desk lists them and as a quote shows them. party.stet has the shapes in between.
import json { Json }
import time { Date }

// In whole years, on the day of the person's first arrival.
pub type Age = Int where it >= 0, "can't be negative"

// A greater age is a slip, such as a year of birth. It's a Problem and not part of Age, so that the
// refusal can name the guest, and a children's price can still go past it.
pub const max_guest_age = 130

// In a Room, this is a listing: one run of nights that someone spends in that room. Listings with
// the same name are one person, who moves from one to the next.
//
// In a quote's Place, it's just a name and an age. Its dates are none, since the Night has the
// date.
pub data Guest is Json {
  name: Text,
  age: Age,
  arrival: Date? = none,  // In a listing, none means the room's, here and for the departure.
  departure: Date? = none,
}
