import time { Date }

test "each order's presses are saved in this form, and an untouched order takes no room" {
  day = Choice.market(Date.parse("2027-01-08") else panic("it's a date"))
  var bookmark = Bookmark()
  bookmark.move_to(:feather(6), [1])
  bookmark.move_to(day, [2, 0])
  bookmark.move_to(:feather(3), [])
  bookmark.move_to(:feather(4), [3])
  text = `{"choice":{"feather":4},"presses":[3],"set_aside":[[{"feather":6},[1]],[{"market":"2027-01-08"},[2,0]]]}`
  expect json.encode(bookmark) == text
  expect json.try_decode<Bookmark>(text) == bookmark
}
