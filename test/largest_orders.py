#!/usr/bin/env python3
"""Gives the built site the slowest drafts that a random search found, the longest links, and a long
list of orders."""
import contextlib
import functools
import json
import sys

sys.dont_write_bytecode = True
from driver import doomed_tab, run_checks

MOST_POSITIONS = (
    "solid 1 1 3 4 | pail 3 17 19 14 | pail 5 18 18 18 | pail 2 18 13 11 8 | jar 3 5 15 9 15 15"
)
# This has 2,806 positions, and a par of 3.
LARGEST_WITH_A_PAR = (
    "solid 3 3 6 6 | pail 5 15 19 16 15 | solid 5 1 | pail 4 19 12 16 19 | jar 5 2 13 14 12"
)


def column(text):
    """A floor and its numbers, and then the sizes of some blue lumps."""
    kind, *numbers = (int(word) if word.isdigit() else word for word in text.split())
    floor, sizes = {
        "solid": ("solid", numbers),
        "pail": ({"pail": numbers[0]}, numbers[1:]),
        "jar": ({"jar": numbers[:2]}, numbers[2:]),
    }[kind]
    return {"floor": floor, "lumps": [{"size": size, "color": "blue"} for size in sizes]}


def draft(columns):
    return {"title": "Large", "stones": [column(text) for text in columns.split("|")]}


def reload_with(tab, key, value):
    tab.run(f"localStorage.{key} = {json.dumps(json.dumps(value))}")
    tab.reload()


@contextlib.contextmanager
def within(seconds, tab, job):
    """Counts the page's own processor time, which a busy machine doesn't add to."""
    def spent():
        metrics = tab.call("Performance.getMetrics")["metrics"]
        return next(metric["value"] for metric in metrics if metric["name"] == "ThreadTime")

    tab.call("Performance.enable")
    before = spent()
    yield
    took = spent() - before
    print(f"{job}: {took:.2f} s")
    if took > seconds:
        sys.exit(f"that should take under {seconds} s")


def the_slowest_drafts_are_judged_in_time(profile, address):
    with doomed_tab(profile, address) as tab:
        for columns, said in [
            (MOST_POSITIONS, "There are too many ways to grind this."),
            (LARGEST_WITH_A_PAR, "Par 3"),
        ]:
            reload_with(tab, "draft", draft(columns))
            with within(1, tab, said):
                tab.click("Make an order")
                tab.expect(".appraisal", said)

        with within(1, tab, "Typing forty characters of a title"):
            for size in range(40):
                tab.run(f"""field = document.querySelector('.editor input');
                    field.value = '{"a" * (size + 1)}';
                    field.dispatchEvent(new InputEvent('input', {{bubbles: true}}))""")

        with within(1, tab, "Opening it"):
            tab.run("document.querySelector('.editor .primary').click()")
            tab.expect(".order h2", "a" * 40)

        with within(1, tab, "Its hint"):
            tab.run("document.querySelector('.controls button:last-child').click()")
            tab.expect(".caption", "Try row 1. You can finish in 3 presses, at par.")


def the_longest_links_are_made_and_read_in_time(profile, address):
    title = "".join(chr(0x10FFFF - 26_000 * at) for at in range(40))
    with doomed_tab(profile, address) as tab:
        reload_with(tab, "draft", {**draft(LARGEST_WITH_A_PAR), "title": title})
        tab.click("Make an order")
        tab.expect(".appraisal", "Par 3")
        with within(1, tab, "Making the link for the most varied title"):
            tab.run("document.querySelector('.editor footer button').click()")
            tab.expect(".shown-link input", "")

        link = tab.run("document.querySelector('.shown-link input').value")
        with within(1, tab, "Opening it"):
            tab.run(f"location = {json.dumps(link)}")
            tab.expect(".order h2", title)

        with within(2, tab, "Refusing a link of a million characters"):
            tab.run("location.hash = 'Blue'.repeat(250_000) + '.2'")
            tab.expect(".toast button", "OK")


def version_5s_listing(n):
    """It has no times. The versions are listed in site/src/older_saves.stet."""
    columns = f"solid 2 {n % 10 + 1} {n // 10 % 10 + 1} {n // 100 + 1} | jar 2 1 4"
    return {"draft": draft(columns), "par": 1}


def todays_listing(n):
    return {**version_5s_listing(n), "opened_at": n + 1, "changed_at": n + 1, "is_removed": False}


def a_thousand_orders_are_listed(profile, address, listing):
    listings = [listing(n) for n in range(1000)]
    with doomed_tab(profile, address) as tab:
        reload_with(tab, "shelf", {"listings": listings})
        tab.click("Make an order")
        with within(2, tab, "Listing 1,000 orders"):
            tab.run("document.querySelector('.editor header button').click()")
            tab.expect(".my-orders li:nth-child(1000) small", "Par 1")

        with within(2, tab, "Removing one"):
            tab.run("document.querySelector('.my-orders li .ghost').click()")
            tab.expect(".my-orders li:nth-child(1000) small", None)

        with within(2, tab, "Putting it back"):
            tab.run("document.querySelector('.my-orders header button').click()")
            tab.expect(".my-orders li:nth-child(1000) small", "Par 1")


if __name__ == "__main__":
    run_checks(
        the_slowest_drafts_are_judged_in_time,
        the_longest_links_are_made_and_read_in_time,
        functools.partial(a_thousand_orders_are_listed, listing=todays_listing),
        functools.partial(a_thousand_orders_are_listed, listing=version_5s_listing),
    )
