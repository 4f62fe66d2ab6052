import time { Date }
import ./spelling { drafted }

test "each order's presses are saved in this form, and an untouched order takes no room" {
  day = Choice.market(Date.parse("2027-01-08") else panic("it's a date"))
  var bookmark = Bookmark()
  bookmark.move_to(:feather(6), [1])
  bookmark.move_to(day, [2, 0])
  bookmark.move_to(:feather(3), [])
  bookmark.move_to(:feather(4), [3])
  text = `{"choice":{"feather":4},"presses":[3],"set_aside":[[{"feather":6},[1]],[{"market":"2027-01-08"},[2,0]]],"made_presses":{}}`
  expect json.encode(bookmark) == text
  expect json.try_decode<Bookmark>(text) == bookmark
}

// This is all that the version before made orders knows of a bookmark.
type OldChoice = feather(Int) | market(Date)

data OldBookmark is Json {
  choice: OldChoice,
  presses: List<Size>,
  set_aside: Map<OldChoice, List<Size>>,
}

test "a made order's presses are kept by its stones, where an older version can pass them over" {
  one = drafted("solid g5 g2 g7 | jar 3x3 b8 b5 b10", title: "One")
  var bookmark = Bookmark()
  bookmark.move_to(:feather(1), [0])
  bookmark.move_to(:made(one), [2, 1])
  bookmark.move_to(:made(drafted("solid g5 g2 g7 | jar 2x3 b8 b5 b10", title: "One")), [1])
  expect bookmark.presses_in(:made(Draft { ..one, title: "Three" })) == [2, 1]
  expect bookmark.presses_in(:feather(1)) == [0]
  expect json.try_decode<Bookmark>(json.encode(bookmark)) == bookmark
  expect json.try_decode<OldBookmark>(json.encode(bookmark))
    == OldBookmark { choice: :feather(1), presses: [0], set_aside: Map() }
}
