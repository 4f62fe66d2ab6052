import test_tabs { css, open_tab, role, wait }
import ./test_helpers/playing {
  caption, feathers, jars, press_rows, scores, stack, stones, verdict,
}

with test_tabs

test "the first order is drawn as it's given" {
  tab = open_tab("/")
  expect stack(tab, 1) == ["3", "4", "3"]
  expect stack(tab, 2) == ["9", "7", "6"]
  expect tab.texts(css(".stack .blue")) == ["9", "7", "6"]
  expect tab.texts(css(".sieve")) == ["≤ 3"]
  expect jars(tab) == ["0/3"]
  expect scores(tab) == ["0", "2"]
  expect tab.is_disabled("Undo") and tab.is_disabled("Start over")
}

test "the first order goes as README.md shows it" {
  tab = open_tab("/")
  tab.hover("Press row 1")
  expect caption(tab) == "Row 1 breaks blue 9 into 3+6."
  press_rows(tab, [1])
  expect stack(tab, 2) == ["6", "7", "6"] and jars(tab) == ["1/3"] and scores(tab) == ["1", "2"]
  tab.hover("Press row 1")
  expect caption(tab) == "Row 1 breaks blue 6 into 3+3."
  press_rows(tab, [1])
  expect stack(tab, 1) == ["3", "4", "3"] and stack(tab, 2) == ["7", "6"] and jars(tab) == ["3/3"]
  expect verdict(tab) == ["A perfect grind", "2 presses. Nobody can do it in fewer."]
  expect scores(tab) == ["2", "2", "2"] and tab.is_visible("1 of 18 painted, 1 gilded")
}

test "a press chips the lapis and fills the jar, and Undo takes it back" {
  tab = open_tab("/")
  press_rows(tab, [2, 1])
  expect stack(tab, 2) == ["6", "4", "6"]
  expect jars(tab) == ["2/3"]
  tab.click("Undo")
  expect stack(tab, 2) == ["9", "4", "6"]
  expect jars(tab) == ["1/3"] and scores(tab) == ["1", "2"]
  tab.click("Start over")
  expect stack(tab, 2) == ["9", "7", "6"] and scores(tab) == ["0", "2"]
}

test "the verdict tells par from a longer grind" {
  tab = open_tab("/")
  press_rows(tab, [1, 1])
  expect verdict(tab) == ["A perfect grind", "2 presses. Nobody can do it in fewer."]
  tab.click("Start over")
  expect verdict(tab).is_empty()
  press_rows(tab, [2, 1, 3])
  expect verdict(tab) == ["Order filled", "3 presses. It can be done in 2."]
  tab.click("Next order")
  expect tab.is_visible("What Is Left") and scores(tab) == ["0", "3"]
}

test "a press that breaks nothing isn't counted, and nor is one after the order is filled" {
  tab = open_tab("/")
  press_rows(tab, [2])
  tab.press_in("Press row 2", "enter")
  expect scores(tab) == ["1", "2"]
  tab.press_in("Press row 3", "enter")
  tab.press_in("Press row 1", "space")
  wait(1s)
  expect scores(tab) == ["2", "2", "2"] and jars(tab) == ["3/3"]
}

test "the jar and the verdict wait for the pieces to land" {
  tab = open_tab("/")
  press_rows(tab, [1])
  tab.click("Press row 1")
  expect tab.texts(css(".breaking")) == ["6"] and tab.texts(css(".sifting")) == ["3", "3"]
  expect jars(tab) == ["1/3"] and verdict(tab).is_empty()
  wait(1s)
  expect tab.count(css(".sifting")) == 0
  expect jars(tab) == ["3/3"] and verdict(tab).size == 2
}

test "the pieces that tumble and sift have the sizes and colors that the press made" {
  tab = open_tab("/")
  tab.click("Order 12")

  // A gray 12 breaks into 4+8, and a blue 15 into 12+3.
  tab.click("Press row 2")
  expect stones(tab, ".breaking") == "gray [12], blue [15]"
  expect stones(tab, ".piece") == "gray [4 8], blue [12]"
  expect stones(tab, ".sifting") == "gray [], blue [3]"
  expect stones(tab, ".shifting") == "gray [3 4 2 5 11 14], blue [5]"
  expect tab.count(css(".stream.blue")) == 1 and tab.count(css(".stream.gray")) == 0

  // The gray 11 is lifted from the third row to the fourth, and the rows are 60 units high.
  lifted = tab.attribute(css(".shifting", text: "11"), "style") else ""
  expect lifted.contains("--from: -150") and lifted.contains("--to: -210")

  // This press comes before those have landed. A gray 5 breaks into 3+2, and a gray 14 into 5+9.
  tab.click("Press row 1")
  expect stones(tab, ".breaking") == "gray [5 14], blue []"
  expect stones(tab, ".piece") == "gray [5 9], blue []"
  expect stones(tab, ".sifting") == "gray [3 2], blue []"
  expect stones(tab, ".shifting") == "gray [3 4 2 4 8 11], blue [12 5]"
  expect tab.count(css(".stream.blue")) == 0 and tab.count(css(".stream.gray")) == 2
}

test "a press that's undone while its pieces fall leaves nothing behind" {
  tab = open_tab("/")
  press_rows(tab, [1])
  tab.click("Press row 1")
  tab.click("Undo")
  expect stack(tab, 2) == ["6", "7", "6"]
  wait(1s)
  expect jars(tab) == ["1/3"] and verdict(tab).is_empty()
}

test "with reduced motion, the pieces land at once" {
  tab = open_tab("/")
  tab.set_reduced_motion(true)
  tab.click("Press row 1")
  tab.hover(css("h1"))
  expect jars(tab) == ["1/3"] and stack(tab, 2) == ["6", "7", "6"]
}

test "pointing at a row forecasts its press, without making it" {
  tab = open_tab("/")
  tab.hover("Press row 2")
  expect stack(tab, 2) == ["9", "4+3", "6"]
  expect caption(tab) == "Row 2 breaks blue 7 into 4+3."
  expect tab.texts(css(".gain")) == ["+1"]
  tab.hover("Press row 3")
  expect stack(tab, 2) == ["9", "7", "3+3"] and tab.texts(css(".gain")) == ["+2"]
  tab.hover(css("h1"))
  expect stack(tab, 2) == ["9", "7", "6"] and tab.count(css(".gain")) == 0
  expect scores(tab) == ["0", "2"] and jars(tab) == ["0/3"]
}

test "grit is forecast, spoils the jar, paints nothing, and can be taken back" {
  tab = open_tab("/")
  tab.click("Order 3")
  press_rows(tab, [1, 1])
  tab.hover("Press row 1")
  expect caption(tab) == "Row 1 breaks gray 7 into 3+4. Grit would fall into a jar!"
  expect tab.texts(css(".gain")) == ["grit!"]
  press_rows(tab, [1])
  expect jars(tab) == ["grit"] and verdict(tab)[0] == "Grit in the jar"
  expect feathers(tab, "unfilled").size == 18
  tab.click("Take it back")
  expect jars(tab) == ["3/4"] and stack(tab, 2) == ["7", "8"]
}

test "dust is forecast and doesn't count, which can leave an order stuck" {
  tab = open_tab("/")
  tab.click("Order 2")
  press_rows(tab, [2])
  tab.hover("Press row 2")
  expect caption(tab) == "Row 2 breaks blue 10 into 2+8."
  expect tab.texts(css(".gain")) == ["dust"]
  press_rows(tab, [2, 2, 2, 2, 1])
  expect jars(tab) == ["2/3"] and stack(tab, 2) == ["5"]
  expect verdict(tab)[0] == "Nothing left to break"
}

test "the keyboard's focus forecasts too, and says when nothing would break" {
  tab = open_tab("/")
  press_rows(tab, [2])
  tab.focus("Press row 2")
  expect caption(tab) == "Nothing in row 2 has a larger lump on its right."
}

test "the row that has the focus is forecast in the next order, and after the pointer has passed" {
  tab = open_tab("/")
  tab.focus("Press row 1")
  for key in ["enter", "enter", "n"] { tab.press(key) }
  expect caption(tab) == "Row 1 breaks blue 8 into 5+3."
  tab.hover("Press row 3")
  expect caption(tab) == "Row 3 breaks blue 10 into 7+3."
  tab.hover(css("h1"))
  expect caption(tab) == "Row 1 breaks blue 8 into 5+3."
}

test "a row that went while it was aimed at isn't aimed at when it comes back" {
  tab = open_tab("/")
  tab.click("Order 4")
  press_rows(tab, [3])
  if each(true, false) { tab.focus("Press row 4") } else { tab.hover("Press row 4") }
  expect tab.count(css(".spotlight")) == 1
  tab.press("z")
  tab.hover(css("h1"))
  tab.press("3")
  wait(1s)
  expect tab.count(css(".spotlight")) == 0 and caption(tab) == ""
}

test "a tap leaves no forecast behind" {
  tab = open_tab("/")
  tab.tap("Press row 1")
  wait(1s)
  expect stack(tab, 2) == ["6", "7", "6"]
}

test "a hint marks the next row, says how it stands with par, and goes at the next press" {
  tab = open_tab("/")
  tab.click("Order 4")
  tab.click("Hint")
  expect caption(tab) == "Try row 3. You can finish in 3 presses, at par."
  expect tab.texts(css(".advised")) == ["3"]
  press_rows(tab, [3])
  expect caption(tab) == "" and tab.count(css(".advised")) == 0
  tab.click("Order 1")
  press_rows(tab, [2, 1])
  tab.click("Hint")
  expect caption(tab) == "Try row 1. You can finish in 1 press, 1 over par."
}

test "a hint at a dead end says how far to go back" {
  tab = open_tab("/")
  tab.click("Order 3")
  press_rows(tab, [1, 1, 1])
  tab.click("Hint")
  expect caption(tab) == "The order can't be filled from here. Undo 2 presses."
}

test "the keys press, undo, start over, hint and move on" {
  tab = open_tab("/")
  for key in ["n", "9", "2", "1", "z"] { tab.press(key) }
  expect stack(tab, 2) == ["9", "4", "6"] and scores(tab) == ["1", "2"]
  for key in ["r", "h"] { tab.press(key) }
  expect caption(tab) == "Try row 1. You can finish in 2 presses, at par."
  for key in ["1", "1", "n"] { tab.press(key) }
  expect tab.is_visible("What Is Left") and stack(tab, 2) == ["8", "5", "10"]
}

test "Undo brings back all the presses that Start over dropped, and then takes back one at a time" {
  tab = open_tab("/")
  tab.click("Order 2")
  press_rows(tab, [1, 3])
  by_key = each(true, false)
  if by_key { tab.press("r") } else { tab.click("Start over") }
  expect scores(tab) == ["0", "3"] and jars(tab) == ["0/3"]
  expect caption(tab) == "Started over. Undo brings back your 2 presses."
  for key in ["r", "h"] { tab.press(key) }
  expect caption(tab).starts_with("Try row")
  if by_key { tab.press("z") } else { tab.click("Undo") }
  for _ in 0..2 {
    expect scores(tab) == ["2", "3"] and jars(tab) == ["2/3"] and caption(tab) == ""
    expect stack(tab, 2) == ["5", "5", "7"]
    tab.reload()
  }

  tab.press("z")
  expect scores(tab) == ["1", "3"]
}

test "the offer to bring presses back ends at a counted press, and not at an idle one" {
  tab = open_tab("/")
  tab.click("Order 2")
  for key in ["1", "r", "9"] { tab.press(key) }
  tab.hover("Press row 1")
  expect caption(tab) == "Row 1 breaks blue 8 into 5+3."
  tab.hover(css("h1"))
  expect caption(tab) == "Started over. Undo brings back your 1 press."
  tab.press("z")
  press_rows(tab, [3])
  tab.press("r")
  press_rows(tab, [2])
  expect scores(tab) == ["1", "3"] and jars(tab) == ["1/3"]
  for _ in 0..2 {
    tab.press("z")
    expect scores(tab) == ["0", "3"] and tab.is_disabled("Undo")
  }
}

test "a verdict comes back with its presses, until another order is opened or the page reloads" {
  tab = open_tab("/")
  tab.click("Order 3")
  press_rows(tab, [1, 1, 1])
  for key in ["r", "z"] { tab.press(key) }
  expect scores(tab)[0] == "3" and verdict(tab)[0] == "Grit in the jar"
  tab.press("r")
  if each(true, false) { tab.click("Order 1") } else { tab.reload() }
  tab.click("Order 3")
  expect scores(tab)[0] == "0" and tab.is_disabled("Undo")
}

test "the help's pictures follow the rules, and keys don't reach the game behind it" {
  tab = open_tab("/")
  tab.click("How to play")
  expect tab.texts(css(".rule .blue")) == ["8", "3", "5", "10", "7", "3"]
  tab.press("1")
  tab.click("Back to the mortar")
  expect tab.count(css(".rule")) == 0 and scores(tab) == ["0", "2"]
}

test "the sound stays off once it's turned off" {
  tab = open_tab("/")
  expect tab.attribute("Sound", "aria-pressed") == "true"
  tab.click("Sound")
  tab.reload()
  expect tab.attribute("Sound", "aria-pressed") == "false"
}

test "the keys still work after the button that had the focus has gone" {
  tab = open_tab("/")
  press_rows(tab, [1])
  tab.click("Undo")
  tab.press("1")
  tab.press("1")
  wait(1s)
  tab.click("Next order")
  tab.press("1")
  expect scores(tab) == ["1", "3"]
}

test "the powder stands as high as the jar is full" {
  tab = open_tab("/")
  press_rows(tab, [3])

  // Two thirds of the jar's 74 units, above a bench at 186, is at 136.7.
  expect (tab.attribute(css(".powder"), "style") else "").contains("136.6")
}

test "a chain of breaks is forecast and drawn from the row before the press" {
  tab = open_tab("/")
  tab.click("Order 12")
  tab.hover("Press row 2")
  expect caption(tab) == "Row 2 breaks gray 12 into 4+8, blue 15 into 12+3."
  expect tab.count(css(".wedge")) == 5
  press_rows(tab, [2, 1])
  expect stack(tab, 2) == ["4", "8", "11"] and stack(tab, 3) == ["5", "9", "12", "5"]
  expect tab.texts(css(".pail .gray")) == ["2", "3"] and jars(tab) == ["1/2"]
  expect tab.attribute("Press row 3", "aria-description") == "gray 2, gray 11, blue 12"
  expect tab.count(css(".wedge")) == 6 and verdict(tab).is_empty()
}

test "the widest order fits a phone" {
  tab = open_tab("/")
  tab.resize(340, 700)
  tab.click("Order 18")
  expect not tab.overflows_horizontally(css("html"))
}

test "clicking about at random breaks nothing" {
  set_time_limit(120s)
  open_tab("/").run_random_steps(80)
}

test "each jar shows its own grade, count and dust" {
  tab = open_tab("/")
  tab.click("Order 10")
  expect tab.texts(css(".sieve")) == ["≤ 2", "≤ 4"] and tab.texts(css(".tag .blue")) == ["2", "4"]

  // The first press drops a 1 into the first jar, and the second a 2.
  press_rows(tab, [3, 1])
  expect jars(tab) == ["1/5", "0/4"]
  expect tab.attribute(css(".outlet:has(.jar):nth-of-type(3) .dust"), "y") == "183"
  expect tab.attribute(css(".outlet:has(.jar):nth-of-type(4) .dust"), "y") == "186"
  expect tab.is_visible(
    role(:img, "Column 2 has a sieve of size 2, over a jar with 1 of 5 blue 2s")
  )
}

test "a stone stands over its own sieve, and level with its own pestle" {
  tab = open_tab("/")
  stone = tab.bounding_box(css(".stack .blue", text: "6"))
  sieve = tab.bounding_box(css(".sieve"))
  pestle = tab.bounding_box("Press row 3")
  expect sieve.x < stone.x + stone.width / 2.0 < sieve.x + sieve.width
  expect pestle.y < stone.y + stone.height / 2.0 < pestle.y + pestle.height
  expect pestle.y < tab.bounding_box("Press row 1").y < sieve.y
}
