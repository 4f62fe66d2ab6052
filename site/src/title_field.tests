// Typing and pasting into a title that has little room left.
import json
import test_tabs { BrowserTab }
import ./test_helpers/opening { open_muted }
import ./test_helpers/spelling { drafted }

with test_tabs

const alexandria = "A puzzle for my dear friend Alexandria"

// It selects `count` characters, after the first `skipped`.
fn select_in(title: Str, skipped: Int, count: Int) -> BrowserTab {
  tab = open_muted()
  tab.store(:local, "draft", json.encode(drafted("solid g2 | jar 1x2 b4", title: title)))
  tab.click("Make an order")
  tab.press_in("Title", "home")
  for _ in 0..skipped { tab.press("right") }
  for _ in 0..count { tab.press("shift+right") }
  tab
}

// A Backspace shows where the caret was left.
fn expect_title(tab: BrowserTab, before_caret: Str, after_caret: Str) {
  expect tab.value("Title") == before_caret + after_caret
  tab.press("backspace")
  kept = before_caret.first_chars(max(before_caret.char_count() - 1, 0)) + after_caret
  expect tab.value("Title") == kept
  tab.reload()
  tab.click("Make an order")
  expect tab.value("Title") == kept
}

test "typing at the start of a long title leaves its end alone" {
  tab = select_in(alexandria, 0, 0)
  for key in ["H", "a", "r", "d", "!", "space"] { tab.press(key) }
  expect_title(tab, "Ha", alexandria)
}

test "a paste is cut to the room that there is" {
  (selected, pasted, let_in) =
    each((0, "Hard! ", "Ha"), (0, "🦚🦚🦚", "🦚🦚"), (8, "A very hard puzzle", "A very har"))
  tab = select_in(alexandria, 0, selected)
  tab.paste("Title", pasted)
  expect_title(tab, let_in, alexandria[selected..])
}

type Letter = Int where 0 <= it <= 3
type Letters = List<Letter> where it.size <= 5
type Spare = Int where 0 <= it <= 3

const letters: List<Text> = ["a", "é", "天", "🦚"]

fn spelled(word: Letters) -> Text { word.map(letter => copy letters[letter]).join("") }

// The title is `start`, `selected` and an end that leaves room for `spare` more characters.
test "whatever goes in, and wherever, the rest of the title stays" (
  start: Letters,
  selected: Letters,
  added: Letters,
  spare: Spare,
) {
  end: Text = "é🦚z".repeat(14).first_chars(40 - spare - start.size - selected.size)
  tab = select_in(spelled(start) + spelled(selected) + end, start.size, selected.size)
  tab.paste("Title", "+{spelled(added)}")
  expect_title(tab, spelled(start) + "+{spelled(added)}".first_chars(spare + selected.size), end)
}
