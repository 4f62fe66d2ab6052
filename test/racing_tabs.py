#!/usr/bin/env python3
"""Has tabs of a real Chromium save at nearly the same time, and looks for what each one saved."""
import functools
import sys
import time

sys.dont_write_bytecode = True
from driver import LINKS, Tab, doomed_tab, open_day, run_checks


def open_links(browser, address, titles, pause):
    tabs = []
    for title in titles:
        tabs.append(Tab(browser, address + LINKS[title], background=True))
        time.sleep(pause)

    for tab, title in zip(tabs, titles):
        tab.expect(".order h2", title)
    return tabs


def links_that_open_at_once_are_all_listed(profile, address):
    with doomed_tab(profile, address) as first:
        tabs = open_links(first.browser, address, LINKS, pause=0)
        for tab in tabs:
            tab.expect_listed(*LINKS)
        for tab in tabs:
            tab.reload()
            tab.expect_listed(*LINKS)


# Each tab stands still for a second or two as it opens, while it makes that day's order.
def links_that_open_over_a_slow_day_are_both_listed(profile, address, pause=0.5):
    with doomed_tab(profile, address) as first:
        open_day(first, "2027-03-13", "13 March 2027")
        first.browser.call("Target.closeTarget", {}, first.target)
        titles = ["A First Pinch", "What Is Left"]
        for tab in open_links(first.browser, address, titles, pause):
            tab.expect_listed(*titles)


def a_press_outlasts_another_tabs_slow_day(profile, address):
    with doomed_tab(profile, address) as second:
        open_day(second, "2026-12-12", "12 December 2026")
        first = Tab(second.browser, address)
        first.expect(".order h2", "12 December 2026")
        first.click("Order 5")
        time.sleep(0.5)

        previous_day = {"expression": "document.querySelector('.errands button').click()"}
        second.browser.send("Runtime.evaluate", second.session, previous_day)
        time.sleep(0.2)
        first.press_rows(1)
        second.expect(".order h2", "11 December 2026")
        time.sleep(2)
        first.click("Order 1", "Order 5")
        first.expect(".order dd", "1")


if __name__ == "__main__":
    run_checks(
        links_that_open_at_once_are_all_listed,
        links_that_open_over_a_slow_day_are_both_listed,
        functools.partial(links_that_open_over_a_slow_day_are_both_listed, pause=1),
        a_press_outlasts_another_tabs_slow_day,
    )
