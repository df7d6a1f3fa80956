#!/usr/bin/env -S python3 -B
"""The page can be read with large type set in the browser."""
import itertools
import sys

from support.chromium import open_page, overlap

CLOSE_SPANS = ("05:30-07:30 driving / 07:30-08:15 pause / 08:15-10:25 driving / 10:25-11:00 pause / "
               "11:00-11:35 driving / 11:35-11:55 loading / 11:55-12:50 driving / 12:50-13:15 pause")


def overlaps(boxes):
    return [f"{a['text']!r} overlaps {b['text']!r}" for a, b in itertools.combinations(boxes, 2) if overlap(a, b)]


def page_faults(tab):
    if tab.evaluate("document.documentElement.scrollWidth > document.documentElement.clientWidth"):
        yield "the page scrolls sideways"


def strip_faults(tab):
    yield from overlaps(tab.boxes(".sheet .lettering"))
    is_labeled = len(tab.boxes(".sheet .bar > span")) == len(tab.boxes(".sheet .bar"))
    if not is_labeled and not tab.boxes(".sheet .log[open]"):
        yield "a length is left out, and the list is shut"


def answer_faults(tab, font_size):
    [card], [field], [hint], [check] = map(tab.boxes, [".sheet", "#mark", "#call", ".answer .primary"])
    if hint["right"] - hint["left"] < 9 * font_size:
        yield "the hint has no room for ordinary lines"
    if not card["left"] < check["left"] < check["right"] < card["right"]:
        yield "the Check button sticks out of the card"
    if max(field["top"] - check["bottom"], check["top"] - field["bottom"]) > 6 * font_size:
        yield "the Check button is far from the field"


faults = []

with open_page(minimum_font_size=16) as tab:
    tab.resize(360)
    tab.enter(CLOSE_SPANS)
    faults += [f"minimum 16, 360 px: {fault}" for fault in strip_faults(tab)]

for font_size in [20, 24]:
    with open_page(font_size) as tab:
        for width in [910, 1024, 1100]:
            tab.resize(width)
            faults += [f"size {font_size}, {width} px: {fault}" for fault in [*page_faults(tab), *answer_faults(tab, font_size)]]

sys.exit("\n".join(faults) or None)
