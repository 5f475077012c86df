// Adding and removing players' lines and innings.
import ./desk { Desk, end }

test "a line that's added takes part in the checks" {
  var desk = Desk.new()
  desk.type_keys("\t\t\t")
  desk.type_keys("Wood\r")
  expect desk.shows("Wood 8-9")
  desk.type_keys("6.1 iHall\r")
  expect desk.shows("Wood 6.1") and desk.shows("Hall 1.2-2.2")
}

test "lines and innings can be removed and brought back, but not the last of them" {
  var desk = Desk.new()
  desk.type_keys(" i")
  expect desk.shows("9 10 R")
  desk.type_keys("{end}{"d".repeat(10)}")
  expect desk.shows("Line score 1 R H E") and desk.shows("one has to stay")
  desk.type_keys("\tHooper\r4 d")
  expect desk.shows("Removed Hooper") and not desk.shows("Hooper 4")
  desk.type_keys("u")
  expect desk.shows("Hooper 4")
}
