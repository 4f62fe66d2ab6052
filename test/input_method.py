#!/usr/bin/env python3
"""Composes a word in a title that has too little room for it, which no page test can do."""
import sys

sys.dont_write_bytecode = True
from driver import doomed_tab, expect_draft, fill_in, run_checks, wait_for

TITLE = "A puzzle for my dear friend Alexandria"


def a_composed_word_is_cut_once_its_finished(profile, address):
    with doomed_tab(profile, address) as tab:
        expect_draft(tab, "A First Pinch", 2)
        fill_in(tab, ".editor input", TITLE)
        tab.run("field.focus(); field.setSelectionRange(2, 2)")

        # The caret may be anywhere in the word until then.
        for word, caret in [("に", 1), ("にほ", 2), ("にほんご", 4), ("日本語", 0)]:
            tab.call("Input.imeSetComposition", text=word, selectionStart=caret, selectionEnd=caret)
            wait_for("The field", lambda: tab.run("field.value"), f"A {word}{TITLE[2:]}")

        tab.call("Input.insertText", text="日本語")
        wait_for("The field", lambda: tab.run("field.value"), f"A 日本{TITLE[2:]}")
        wait_for("The caret", lambda: tab.run("field.selectionStart"), 4)
        tab.run("document.querySelector('.editor .primary').click()")
        tab.expect(".order h2", f"A 日本{TITLE[2:]}")


if __name__ == "__main__":
    run_checks(a_composed_word_is_cut_once_its_finished)
