#!/usr/bin/env -S python3 -B
"""The page can be read at font sizes up to 24, minimum sizes up to 16 and widths from 360 px."""
import concurrent.futures
import itertools
import sys

from support.chromium import open_page, overlap

# Each is a font size and a minimum size, as they're set in the browser.
SETTINGS = [(16, 0), (16, 12), (16, 16), (12, 16), (9, 16), (20, 0), (20, 16), (24, 0)]

CLOSE_SPANS = ("05:30-07:30 driving / 07:30-08:15 pause / 08:15-10:25 driving / 10:25-11:00 pause / "
               "11:00-11:35 driving / 11:35-11:55 loading / 11:55-12:50 driving / 12:50-13:15 pause")
EVERY_SHELF = " / ".join(f"{6 + i // 12}:{i % 12 * 5:02}-{6 + (i + 1) // 12}:{(i + 1) % 12 * 5:02} {activity}"
                         for i, activity in enumerate(["driving", "loading", "pause"] * 16))

# Each line of each text that shows, without the space above and below its letters.
WORDS = """(() => {
    const texts = document.createTreeWalker(document.querySelector('dialog') ?? document.body, NodeFilter.SHOW_TEXT);
    const range = document.createRange(), found = [];
    while (texts.nextNode()) {
        const node = texts.currentNode, holder = node.parentElement, style = getComputedStyle(holder);
        if (!node.data.trim() || !holder.checkVisibility({visibilityProperty: true})) continue;
        if (holder.closest('.sr-only, .answered, .duty-log')) continue;
        range.selectNode(node);
        const space = parseFloat(style.fontSize) / 5, [x, y] = style.writingMode == 'horizontal-tb' ? [0, space] : [space, 0];
        const frame = holder.closest('button, .flag, .graph, .rule-card > div, .skills li, .sheet, dialog, body').getBoundingClientRect();
        for (const {left, top, right, bottom} of range.getClientRects()) {
            found.push({text: node.data, left: left + x, top: top + y, right: right - x, bottom: bottom - y,
                sticks_out: left < frame.left - 1 || right > frame.right + 1});
        }
    }
    return found;
})()"""


def overlaps(boxes):
    return [f"{a['text']!r} overlaps {b['text']!r}" for a, b in itertools.combinations(boxes, 2) if overlap(a, b)]


def is_too_wide(tab, selector):
    return tab.evaluate(f"[...document.querySelectorAll('{selector}')].some(it => it.scrollWidth > it.clientWidth)")


def page_faults(tab):
    if is_too_wide(tab, "html, dialog, .answered div:has(> table)"):
        yield "the page scrolls sideways"
    if is_too_wide(tab, "input"):
        yield "a field is too narrow for its text"
    words = tab.evaluate(WORDS)
    yield from overlaps(words)
    yield from (f"{line['text']!r} sticks out" for line in words if line["sticks_out"])


def strip_faults(tab):
    yield from overlaps(tab.boxes(".sheet :is(.lettering, .marker span)"))
    is_labeled = len(tab.boxes(".sheet .bar > span")) == len(tab.boxes(".sheet .bar"))
    if not is_labeled and not tab.boxes(".sheet .day-list[open]"):
        yield "a length is left out, and the list is shut"


def answer_faults(tab, type_size):
    [card], [field], [hint], [check] = map(tab.boxes, [".sheet", "#mark", "#call", ".answer .primary"])
    parts = tab.boxes(".answer :is(label, input, button, p)")
    yield from overlaps(parts)
    yield from (f"{part['text']!r} leaves the card" for part in parts if not card["left"] < part["left"] < part["right"] < card["right"])
    if hint["right"] - hint["left"] < 9 * type_size:
        yield "the hint has no room for ordinary lines"
    if max(field["top"] - check["bottom"], check["top"] - field["bottom"]) > 8 * type_size:
        yield "the Check button is far from the field"


def screens(tab):
    """Takes the page through its screens, and names each one."""
    yield "a fresh page"
    tab.type("#mark", "23:58")
    yield "a mark past the strip"
    tab.answer("15:10")
    yield "a slip"
    tab.enter(CLOSE_SPANS)
    yield "close spans"
    tab.enter(EVERY_SHELF, leg="8h30")
    yield "many spans"
    tab.answer("13:55")
    yield "many spans, answered"
    for button, closer in [("Open day 2", "Close"), ("Edit rules", "Cancel"), ("Enter a day", "Cancel")]:
        tab.click(button)
        yield button
        tab.click(closer)


def faults_under(setting):
    font_size, minimum = setting
    # The layout changes at these multiples of the type's size, and is at its tightest just past them.
    widths = sorted({360, 910, 1024, 1100, *(max(360, ems * max(setting) + 1) for ems in [22, 45, 60])})
    faults = []
    with open_page(font_size, minimum) as tab:
        for screen in screens(tab):
            for width in widths:
                tab.resize(width)
                found = [*page_faults(tab), *strip_faults(tab)]
                if tab.boxes(".answer"):
                    found += answer_faults(tab, max(setting))
                faults += [f"size {font_size}, minimum {minimum}, {width} px, {screen}: {fault}" for fault in found]
    return faults


if __name__ == "__main__":
    with concurrent.futures.ProcessPoolExecutor(3) as pool:
        sys.exit("\n".join(itertools.chain(*pool.map(faults_under, SETTINGS))) or None)
