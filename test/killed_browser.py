#!/usr/bin/env python3
"""Plays the built site in Chromium, kills the browser, and looks in a new one for the bests, the
draft and the list of made orders."""
import sys
import time

sys.dont_write_bytecode = True
from driver import LINKS, doomed_tab, expect_draft, fill_in, open_day, run_checks, wait_for


def feathers_outlast_a_kill(profile, address):
    with doomed_tab(profile, address) as tab:
        tab.press_rows(1, 1)
        tab.click("Order 2")
        tab.press_rows(1, 3, 2)
        tab.expect("figcaption", "2 of 18 painted, 2 gilded")
        time.sleep(2)

    # The first of these is killed too, as soon as it has the bests back.
    for _ in range(2):
        with doomed_tab(profile, address) as tab:
            tab.expect("figcaption", "2 of 18 painted, 2 gilded")


def a_days_best_outlasts_a_kill(profile, address):
    with doomed_tab(profile, address) as tab:
        open_day(tab, "2027-01-08", "8 January 2027")
        tab.press_rows(1, 2, 2, 3, 3)
        tab.expect(".order dl", "Presses5Par5Best5")
        time.sleep(2)

    with doomed_tab(profile, address) as tab:
        open_day(tab, "2027-01-08", "8 January 2027")
        tab.expect(".order dl", "Presses0Par5Best5")


def a_made_orders_best_outlasts_a_kill(profile, address):
    with doomed_tab(profile, address) as tab:
        tab.click("Make an order")
        tab.expect(".appraisal", "Par 2")

        # The link has to show even if the browser won't copy it.
        tab.run("navigator.clipboard.writeText = () => Promise.reject(new DOMException())")
        tab.run("document.querySelector('.editor footer button').click()")
        tab.expect(".shown-link span", "Copy it from here.")
        link = tab.run("document.querySelector('.shown-link input').value")
        tab.run("document.querySelector('.editor .primary').click()")
        tab.expect(".eyebrow", "A painter's own order")
        tab.press_rows(1, 1)
        tab.expect(".order dl", "Presses2Par2Best2")
        time.sleep(2)

    with doomed_tab(profile, link) as tab:
        tab.expect(".eyebrow", "A painter's own order")
        tab.expect(".order dl", "Presses0Par2Best2")
        tab.expect("figcaption", "Each order paints a feather. Par gilds it.")


def made_work_outlasts_a_kill(profile, address):
    with doomed_tab(profile, address) as tab:
        expect_draft(tab, "A First Pinch", 2)
        tab.click("Column 2")
        fill_in(tab, '[aria-label="Size in row 3"]', "5")
        fill_in(tab, ".floor label:last-child select", "5")
        fill_in(tab, ".editor input", "Mine")
        tab.run("document.querySelector('.editor .primary').click()")
        tab.expect(".order h2", "Mine")
        time.sleep(2)

    # The editor is opened at once, so it mustn't take the draft for missing while that's on its way.
    with doomed_tab(profile, address) as tab:
        expect_draft(tab, "Mine", 4)
        tab.expect_listed("Mine")
        tab.expect(".my-orders small", "Par 4")
        tab.click("Remove Mine")
        time.sleep(2)

    with doomed_tab(profile, address) as tab:
        expect_draft(tab, "Mine", 4)
        time.sleep(2)
        tab.expect_listed()


def slips_that_were_taken_back_outlast_a_kill(profile, address):
    with doomed_tab(profile, address) as tab:
        expect_draft(tab, "A First Pinch", 2)
        fill_in(tab, ".editor input", "No jar")
        tab.click("Column 2")
        fill_in(tab, ".floor select", "pail")
        tab.run("document.querySelector('#copy-order').click()")
        tab.expect(".appraisal", "Par 2")
        tab.run("document.querySelector('.offer button').click()")
        for title, link in LINKS.items():
            tab.run(f"location.hash = {link!r}")
            tab.expect(".order h2", title)
            tab.expect(".eyebrow", "A painter's own order")
            if title == "A First Pinch":
                tab.press_rows(1, 1)

        tab.expect_listed(*LINKS)
        tab.click("Remove What Is Left", "Remove A First Pinch")
        tab.run("document.querySelector('.my-orders header button').click()")
        time.sleep(2)

    with doomed_tab(profile, address) as tab:
        tab.click("Make an order")
        tab.expect(".appraisal", "Add a jar.")
        tab.expect(".offer", None)
        wait_for("The title", lambda: tab.run("document.querySelector('.editor input').value"), "No jar")
        tab.expect_listed("The Masterpiece", "A First Pinch")
        tab.expect(".my-orders li:first-child small", "Par 8")
        tab.expect(".my-orders li:last-child small", "Par 2, Best 2")


if __name__ == "__main__":
    run_checks(
        feathers_outlast_a_kill,
        a_days_best_outlasts_a_kill,
        a_made_orders_best_outlasts_a_kill,
        made_work_outlasts_a_kill,
        slips_that_were_taken_back_outlast_a_kill,
    )
