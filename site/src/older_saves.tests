// What older versions saved still opens. older_saves.stet lists the versions. The saves that are
// written out here are never edited: if a test fails, mend the code that reads them.
import json { Json }
import test_tabs { BrowserTab, css, open_blank_tab, open_tab, wait }
import time { Date }
import ./bookmark { Bookmark }
import ./test_helpers/editing { appraisal, listed, show_list }
import ./test_helpers/opening { link_a, link_b, long_link_b, open_muted }
import ./test_helpers/playing { card, feathers, jars, press_rows, scores, stack }
import ./test_helpers/spelling { drafted }
import ./test_helpers/storing { crash, lose_local_bests }

test "version 1's bookmark opens its order, and a filled one gets its feather" with test_tabs {
  (bookmark, shown, painted) = each(
    (`{"choice":{"feather":2},"presses":[]}`, "Grit, 0, 3", 0),
    (`{"choice":{"feather":2},"presses":[0]}`, "Grit, 1, 3", 0),
    (`{"choice":{"feather":2},"presses":[2]}`, "Grit, 1, 3", 0),
    (`{"choice":{"feather":2},"presses":[0,0,0]}`, "Grit, 3, 3", 0),
    (`{"choice":{"feather":2},"presses":[2,0,0]}`, "Grit, 3, 3, 3", 1),
    (`{"choice":{"feather":0},"presses":[0,0]}`, "A First Pinch, 2, 2, 2", 1),
    (`{"choice":{"market":"2027-01-11"}}`, "11 January 2027, 0, 7", 0),
  )

  tab = open_muted(saved: [("bookmark", bookmark)])
  expect card(tab) == shown
  tab.click("Order 4")
  tab.reload()
  expect feathers(tab, "perfect").size == painted
}

test "presses that version 1 saved are kept when another order is opened" with test_tabs {
  tab = open_tab("/")
  tab.store(:local, "bookmark", `{"choice":{"market":"2027-03-01"},"presses":[1]}`)
  tab.reload()
  expect scores(tab)[0] == "1"
  tab.click("Order 1")
  tab.reload()
  tab.click("Today's order")
  expect scores(tab)[0] == "1"
}

// The page runs as JavaScript, and has to make the same stones as market.tests expects of native
// code.
test "version 1's game on a market day comes back with that day's stones and best" with test_tabs {
  tab = open_tab("/")
  tab.store(:local, "bookmark", `{"choice":{"market":"2027-01-08"},"presses":[1]}`)
  tab.store(:local, "record", `{"fewest":{"A First Pinch":2,"Grit":4,"8 January 2027":6}}`)
  tab.reload()
  expect tab.is_visible("8 January 2027") and scores(tab) == ["1", "5", "6"]
  expect feathers(tab, "perfect") == ["1"] and feathers(tab, "filled") == ["3"]
  expect jars(tab) == ["grit", "0/2"]
  tab.click("Undo")
  expect stack(tab, 1) == ["6", "3", "7"]
  expect stack(tab, 2) == ["14", "7", "11"] and stack(tab, 3) == ["15", "12", "13"]
  expect tab.texts(css(".stack .blue")) == ["14", "15", "12", "13"]
  expect tab.texts(css(".sieve")) == ["≤ 3", "≤ 4"] and jars(tab) == ["0/2", "0/2"]
}

test "a damaged bookmark in version 1's form still opens a game" with test_tabs {
  tab = open_tab("/")
  tab.store(:local, "bookmark", each("nonsense", `{"choice":{"feather":18}}`, `{"presses":[40,9]}`))
  tab.reload()
  expect tab.is_visible("A First Pinch") and scores(tab) == ["0", "2"]
}

test "the bests that version 2 saved are kept, bettered, and safe from a crash" with test_tabs {
  tab = open_blank_tab()
  tab.store(:local, "record", `{"fewest":{"A First Pinch":2,"What Is Left":4,"9 January 2027":6}}`)
  tab.store(:local, "bookmark", `{"choice":{"market":"2027-01-09"}}`)
  tab.visit("/")
  expect tab.is_visible("2 of 18 painted, 1 gilded") and scores(tab) == ["0", "6", "6"]
  tab.click("Order 2")
  press_rows(tab, [1, 3, 2])
  tab.click("Order 1")
  if each(false, true) { lose_local_bests(tab) }
  tab.store(:local, "bookmark", `{"choice":{"market":"2027-01-09"}}`)
  tab.reload()
  expect tab.is_visible("2 of 18 painted, 2 gilded") and scores(tab) == ["0", "6", "6"]
  tab.click("Order 2")
  expect scores(tab) == ["0", "3", "3"]
}

// Version 4 saved this after `long_link_b` was opened, filled in four presses, started over,
// pressed once and left for order 3.
fn open_version_4s_save() -> BrowserTab {
  key = "made:ogIEfPq0owImX_z6wAAJBcAACQLAAAkHwLTLowImX_z6wDZ3CMA2dwXANncKwn9jAwM"
  open_muted(saved: [
    (
      "bookmark",
      `{"choice":{"feather":2},"presses":[],"set_aside":[],"made_presses":{"` + key + `":[0]}}`,
    ),
    ("record", `{"fewest":{"` + key + `":4}}`),
    (
      "shelf",
      `{"listings":[{"draft":{"title":"What Is Left","stones":[{"floor":"solid","lumps":[`
        + `{"size":5,"color":"gray"},{"size":2,"color":"gray"},{"size":7,"color":"gray"}]},`
        + `{"floor":{"jar":[3,3]},"lumps":[{"size":8,"color":"blue"},{"size":5,"color":"blue"},`
        + `{"size":10,"color":"blue"}]}]},"par":3}]}`,
    ),
  ])
}

test "version 4's presses and best come back by either link, or from the list" with test_tabs {
  tab = open_version_4s_save()
  expect card(tab) == "Grit, 0, 3"
  if each(some(link_b), some(long_link_b), none) is some(link) {
    tab.visit(link)
  } else {
    show_list(tab)
    tab.click(css(".my-orders strong", text: "What Is Left"))
  }

  expect card(tab) == "What Is Left, 1, 3, 4"
  show_list(tab)
  expect listed(tab) == ["What Is Left: Par 3, Best 4"]
}

test "version 4's open made order comes back, unless it has no par" with test_tabs {
  (columns, heading, shown) = each(
    ("solid g3 g4 g3 | jar 5x3 b9 b7 b5", "A painter's own order", "A First Pinch, 0, 4"),
    ("solid g3 g4 g3 | jar 3x3 g9 g7 b6", "Order 1 of 18", "A First Pinch, 0, 2"),
  )

  draft = json.encode(drafted(columns, title: "A First Pinch"))
  tab = open_muted(saved: [("bookmark", "\{\"open_made\":{draft}\}")])
  expect tab.texts(css(".eyebrow")) == [heading] and card(tab) == shown
}

// Version 5 saved this after two links were opened, the second was pressed twice, order 5 was
// pressed once, and a copy of that was titled in the editor.
fn open_version_5s_save() -> BrowserTab {
  open_muted(saved: [
    (
      "bookmark",
      `{"choice":{"feather":4},"presses":[0],"set_aside":[],"made_presses":{"made:`
        + `ogIEfPq0owImX_z6wAAJBcAACQLAAAkHwLTLowImX_z6wDZ3CMA2dwXANncKwn9jAwM":[0,2]}}`,
    ),
    (
      "shelf",
      `{"listings":[{"draft":{"title":"What Is Left","stones":[{"floor":"solid","lumps":[`
        + `{"size":5,"color":"gray"},{"size":2,"color":"gray"},{"size":7,"color":"gray"}]},`
        + `{"floor":{"jar":[3,3]},"lumps":[{"size":8,"color":"blue"},{"size":5,"color":"blue"},`
        + `{"size":10,"color":"blue"}]}]},"par":3},`
        + `{"draft":{"title":"A First Pinch","stones":[{"floor":"solid","lumps":[`
        + `{"size":3,"color":"gray"},{"size":4,"color":"gray"},{"size":3,"color":"gray"}]},`
        + `{"floor":{"jar":[3,3]},"lumps":[{"size":9,"color":"blue"},{"size":7,"color":"blue"},`
        + `{"size":6,"color":"blue"}]}]},"par":2}]}`,
    ),
    (
      "draft",
      `{"title":"Kept","stones":[{"floor":"solid","lumps":[{"size":3,"color":"gray"},`
        + `{"size":2,"color":"gray"},{"size":6,"color":"gray"},{"size":8,"color":"gray"}]},`
        + `{"floor":{"jar":[2,4]},"lumps":[{"size":7,"color":"blue"},{"size":9,"color":"gray"},`
        + `{"size":10,"color":"blue"},{"size":13,"color":"blue"}]}]}`,
    ),
  ])
}

test "all that version 5 saved is still there, and a removed order stays so" with test_tabs {
  tab = open_version_5s_save()
  expect tab.is_visible("Order 5 of 18") and card(tab).ends_with(", 1, 4")
  tab.click("Make an order")
  expect tab.value("Title") == "Kept" and appraisal(tab) == "Par 4"
  tab.click("My orders")
  expect listed(tab) == ["What Is Left: Par 3", "A First Pinch: Par 2"]
  tab.click(css(".my-orders strong", text: "What Is Left"))
  expect card(tab) == "What Is Left, 2, 3"
  tab.click("My orders")
  tab.click("Remove A First Pinch")
  tab.reload()
  show_list(tab)
  expect listed(tab) == ["What Is Left: Par 3"]
}

// Version 6 saved all of these, in Chromium, after the steps in `take_version_6s_steps`.
const stones_a = `[{"floor":"solid","lumps":[{"size":3,"color":"gray"},{"size":4,"color":"gray"},`
  + `{"size":3,"color":"gray"}]},{"floor":{"jar":[3,3]},`
  + `"lumps":[{"size":9,"color":"blue"},{"size":7,"color":"blue"},`
  + `{"size":6,"color":"blue"}]}]`

const stones_b = `[{"floor":"solid","lumps":[{"size":5,"color":"gray"},{"size":2,"color":"gray"},`
  + `{"size":7,"color":"gray"}]},{"floor":{"jar":[3,3]},`
  + `"lumps":[{"size":8,"color":"blue"},{"size":5,"color":"blue"},`
  + `{"size":10,"color":"blue"}]}]`

const listing_a = `{"draft":{"title":"A First Pinch","stones":`
  + stones_a
  + `},"par":2,"opened_at":1799491809543,"changed_at":1799491809753,"is_removed":true}`

const listing_b = `{"draft":{"title":"What Is Left","stones":`
  + stones_b
  + `},"par":3,"opened_at":1799491809594,"changed_at":1799491809594,"is_removed":false}`

const version_6s_slots: List<(Text, Text)> = [
  (
    "bookmark",
    `{"open":{"made":{"title":"What Is Left","stones":`
      + stones_b
      + `}},"choice":{"feather":0},"presses":[],"set_aside":[],"made_presses":{}}`,
  ),
  ("cleared/feather:0", `{"presses":[],"at":1799491809351}`),
  ("draft", `{"title":"Kept","stones":` + stones_b + `}`),
  ("draft_changed_at", `1799491809939`),
  ("played/feather:0", `{"presses":[0,0],"at":1799491809351}`),
  ("played/feather:2", `{"presses":[0],"at":1799491809456}`),
  (
    "played/made:ogIEfPq0owImX_z6wAAJBcAACQLAAAkHwLTLowImX_z6wDZ3CMA2dwXANncKwn9jAwM",
    `{"presses":[0,2],"at":1799491809663}`,
  ),
  ("record", `{"fewest":{"A First Pinch":2}}`),
  ("shelf", `{"listings":[` + listing_a + `,` + listing_b + `]}`),
]

const version_6s_backups: List<(Text, Text)> = [
  ("bests/2 A First Pinch", `{"title":"A First Pinch","presses":2}`),
  (
    "drafts/1799491809939",
    `{"draft":{"title":"Kept","stones":` + stones_b + `},"at":1799491809939}`,
  ),
  (
    "listings/1799491809594 made:ogIEfPq0owImX_z6wAAJBcAACQLAAAkHwLTLowImX_z6wDZ3CMA2dwXANncKwn9jAwM",
    listing_b,
  ),
  (
    "listings/1799491809753 made:ogIEfPq0owImX_z6wAAJA8AACQTAAAkDwLTLowImX_z6wDZ3CcA2dwfANncGwn9jAwM",
    listing_a,
  ),
]

fn take_version_6s_steps(tab: BrowserTab) {
  press_rows(tab, [1, 1])
  tab.click("Order 3")
  press_rows(tab, [1])
  tab.click("Order 1")
  for link in [link_a, link_b] { tab.visit(link) }
  press_rows(tab, [1, 3])
  for label in ["My orders", "Remove A First Pinch", "Back to the mortar", "Make an order"] {
    tab.click(label)
  }

  tab.type("Title", "Kept")
  wait(2s)
}

fn expect_version_6s_work(tab: BrowserTab) {
  expect tab.is_visible("1 of 18 painted, 1 gilded")
  tab.click("Make an order")
  expect tab.value("Title") == "Kept" and appraisal(tab) == "Par 3"
  tab.click("My orders")
  expect listed(tab) == ["What Is Left: Par 3"]
}

test "all that version 6 saved is still there, and its backups outlast a crash" with test_tabs {
  tab = open_muted()

  // Without its backups, only the slots can be read, and the page has to make new ones.
  if each(true, false) {
    for (name, text) in version_6s_backups { tab.store_file(name, text.bytes) }
  }

  for (key, text) in version_6s_slots { tab.store(:local, key, text, is_heard: false) }
  tab.reload()
  expect tab.is_visible("A painter's own order") and card(tab) == "What Is Left, 2, 3"
  tab.click("Order 3")
  expect card(tab) == "Grit, 1, 3"
  tab.click("Order 1")
  expect card(tab) == "A First Pinch, 0, 2, 2"
  expect_version_6s_work(tab)
  crash(tab)
  expect_version_6s_work(tab)
}

// A time has thirteen digits, and no other number here has over two.
fn without_times(text: Str) -> Text {
  var kept = List<u8>()
  for byte in text.bytes {
    kept.push(byte)
    if kept.size >= 13 and kept[kept.size - 13..].all(it => it.is_digit()) {
      kept.truncate(kept.size - 13)
    }
  }

  kept.utf8_lossy()
}

// If this fails, a tab that's still on version 6 may no longer read what's saved.
test "the same steps still save what version 6 did, but for the times" with test_tabs {
  tab = open_muted()
  take_version_6s_steps(tab)
  for (key, text) in version_6s_slots {
    expect tab.stored(:local, key).map(it => without_times(it)) == without_times(text)
  }
}

fn bookmark_in(text: Str) -> Bookmark {
  json.try_decode<Bookmark>(text) else panic("it's a bookmark")
}

test "the presses that version 4 saved are read, and are kept as other orders open" {
  day = Choice.market(Date.parse("2027-01-08") else panic("it's a date"))
  var bookmark = bookmark_in(
    `{"choice":{"feather":4},"presses":[3],"set_aside":[[{"feather":6},[1]],[{"market":"2027-01-08"},[2,0]]],"made_presses":{}}`
  )
  expect bookmark.latest() == :feather(4)
  bookmark.move_to(day)
  saved = bookmark_in(json.encode(bookmark))
  expect saved.latest() == day
  expect [Choice.feather(4), :feather(6), day, :feather(3)].map(it => saved.older_presses_in(it))
    == [[3], [1], [2, 0], []]
}

// This is all that version 3 knows of a bookmark.
type OldChoice = feather(Int) | market(Date)

data OldBookmark is Json {
  choice: OldChoice,
  presses: List<Size>,
  set_aside: Map<OldChoice, List<Size>>,
}

test "version 4's made presses are found by their stones, and version 3 can pass them over" {
  one = drafted("solid g5 g2 g7 | jar 3x3 b8 b5 b10", title: "One")
  var bookmark = bookmark_in(
    `{"choice":{"feather":1},"presses":[0],"made_presses":{"` + one.stones_id() + `":[2,1]}}`
  )
  bookmark.move_to(:made(drafted("solid g5 g2 g7 | jar 2x3 b8 b5 b10", title: "One")))
  expect bookmark.older_presses_in(:made(Draft { ..one, title: "Three" })) == [2, 1]
  expect bookmark.older_presses_in(bookmark.latest()).is_empty()
  expect bookmark.older_presses_in(:feather(1)) == [0]
  expect json.try_decode<Bookmark>(json.encode(bookmark)) == bookmark
  expect json.try_decode<OldBookmark>(json.encode(bookmark))
    == OldBookmark { choice: :feather(1), presses: [0], set_aside: Map() }
}
