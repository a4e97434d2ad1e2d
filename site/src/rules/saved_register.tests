import json
import ./fixtures { bright, dim, heron, museum, showing, today, unmeasured }
import ./register { Booking }

fn saved_with(item: Item) -> SavedRegister {
  SavedRegister.of(museum([item])) else panic("it has a clash")
}

const april = showing(bright, "2027-04-01", "2027-04-30")

test "a booking is accepted only if it fits" {
  var saved = saved_with(heron()), fitting = museum([heron()]), harsh = museum([heron()])
  fitting.book(Booking { item: heron().id, showing: april })
  harsh.book(Booking { item: heron().id, showing: showing(unmeasured, "2027-04-01", "2027-04-16") })
  expect saved.accept(harsh, today) fails Refusal { .. }
  saved.accept(fitting, today)
  expect saved.register.bookings() == [Booking { item: heron().id, showing: april }]
}

test "a corrected reading is accepted even though it puts an object over" {
  var saved = saved_with(heron([april]))
  var corrected = copy saved.register
  corrected.lighting.cases[0].readings[0].lux = 900
  saved.accept(corrected, today)
}

test "it's stored as a plain register, and one with an object in two places can't be read" {
  plain = json.encode(museum([heron([april])]))
  expect json.encode(saved_with(heron([april]))) == plain
  expect json.try_decode<SavedRegister>(plain) == saved_with(heron([april]))
  clashing = museum([heron([april, showing(dim, "2027-04-30", "2027-04-30")])])
  expect json.try_decode<SavedRegister>(json.encode(clashing)) is none
}
