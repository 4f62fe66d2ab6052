import time { Date }
import ./test_helpers/spelling { drafted }

fn older(text: Str) -> Bookmark {
  json.try_decode<Bookmark>(text) else panic("it's a bookmark")
}

test "the presses that older versions saved are read, and are kept as other orders open" {
  day = Choice.market(Date.parse("2027-01-08") else panic("it's a date"))
  var bookmark = older(
    `{"choice":{"feather":4},"presses":[3],"set_aside":[[{"feather":6},[1]],[{"market":"2027-01-08"},[2,0]]],"made_presses":{}}`
  )
  expect bookmark.latest() == :feather(4)
  bookmark.move_to(day)
  saved = older(json.encode(bookmark))
  expect saved.latest() == day
  expect [Choice.feather(4), :feather(6), day, :feather(3)].map(it => saved.older_presses_in(it))
    == [[3], [1], [2, 0], []]
}

// This is all that the version before made orders knows of a bookmark.
type OldChoice = feather(Int) | market(Date)

data OldBookmark is Json {
  choice: OldChoice,
  presses: List<Size>,
  set_aside: Map<OldChoice, List<Size>>,
}

test "a made order's presses are found by its stones, and an older version can pass it over" {
  one = drafted("solid g5 g2 g7 | jar 3x3 b8 b5 b10", title: "One")
  var bookmark =
    older(`{"choice":{"feather":1},"presses":[0],"made_presses":{"` + one.key() + `":[2,1]}}`)
  bookmark.move_to(:made(drafted("solid g5 g2 g7 | jar 2x3 b8 b5 b10", title: "One")))
  expect bookmark.older_presses_in(:made(Draft { ..one, title: "Three" })) == [2, 1]
  expect bookmark.older_presses_in(bookmark.latest()).is_empty()
  expect bookmark.older_presses_in(:feather(1)) == [0]
  expect json.try_decode<Bookmark>(json.encode(bookmark)) == bookmark
  expect json.try_decode<OldBookmark>(json.encode(bookmark))
    == OldBookmark { choice: :feather(1), presses: [0], set_aside: Map() }
}
