import test_tabs { css, open_tab }
import ./playing { jars, press_rows, scores, stack, verdict }

with test_tabs

test "the first order is drawn as it's given" {
  tab = open_tab("/")
  expect stack(tab, 1) == ["3", "4", "3"]
  expect stack(tab, 2) == ["9", "7", "6"]
  expect tab.texts(css(".stack .blue")) == ["9", "7", "6"]
  expect tab.texts(css(".sieve")) == ["≤ 3"]
  expect jars(tab) == ["0/3"]
  expect scores(tab) == ["0", "2"]
  expect tab.is_disabled("Undo") and tab.is_disabled("Start over")
}

test "a press chips the lapis and fills the jar, and Undo takes it back" {
  tab = open_tab("/")
  press_rows(tab, [2, 1])
  expect stack(tab, 2) == ["6", "4", "6"]
  expect jars(tab) == ["2/3"]
  tab.click("Undo")
  expect stack(tab, 2) == ["9", "4", "6"]
  expect jars(tab) == ["1/3"] and scores(tab) == ["1", "2"]
  tab.click("Start over")
  expect stack(tab, 2) == ["9", "7", "6"] and scores(tab) == ["0", "2"]
}

test "the verdict tells par from a longer grind" {
  tab = open_tab("/")
  press_rows(tab, [1, 1])
  expect verdict(tab) == ["A perfect grind", "2 presses. Nobody can do it in fewer."]
  tab.click("Start over")
  expect verdict(tab).is_empty()
  press_rows(tab, [2, 1, 3])
  expect verdict(tab) == ["Order filled", "3 presses. It can be done in 2."]
  tab.click("Next order")
  expect tab.is_visible("What Is Left") and scores(tab) == ["0", "3"]
}

test "a press that breaks nothing isn't counted, and nor is one after the order is filled" {
  tab = open_tab("/")
  press_rows(tab, [2])
  tab.press_in("Press row 2", "enter")
  expect scores(tab) == ["1", "2"]
  tab.press_in("Press row 3", "enter")
  tab.press_in("Press row 1", "space")
  expect scores(tab) == ["2", "2"] and jars(tab) == ["3/3"]
}
