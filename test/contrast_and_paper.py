#!/usr/bin/env -S python3 -B
"""The strip and the counters can be seen with forced colors, and on paper. This goes by pixels."""
import itertools
import json
import sys

from support.chromium import open_page

# By default, a printer leaves out each background that doesn't insist. The print styles alone don't.
SAVE_INK = """for (const element of document.querySelectorAll('*')) {
    if (getComputedStyle(element).printColorAdjust != 'exact') element.style.background = 'none';
}"""

MARK_FILLED = """for (const element of document.querySelectorAll(':is(.sheet, .skills) :not(button, input)')) {
    if (getComputedStyle(element).backgroundColor != 'rgba(0, 0, 0, 0)') element.dataset.filled = '';
}"""

LUMINANCES = """async (picture, points) => {
    const bitmap = await createImageBitmap(new Blob([Uint8Array.from(atob(picture), it => it.charCodeAt(0))]));
    const canvas = new OffscreenCanvas(bitmap.width, bitmap.height).getContext('2d');
    canvas.drawImage(bitmap, 0, 0);
    return points.map(([x, y]) => {
        const [red, green, blue] = [...canvas.getImageData(x, y, 1, 1).data].map(it => (it / 255) ** 2.2);
        return 0.2126 * red + 0.7152 * green + 0.0722 * blue;
    });
}"""


def contrasts(tab, points):
    """Each point's contrast with the card's margin, from 1 to 21."""
    [card] = tab.boxes(".sheet")
    picture = tab.send("Page.captureScreenshot")["data"]
    points = [(card["left"] + 4, card["top"] + 40), *points]
    blank, *found = tab.evaluate(f"({LUMINANCES})({json.dumps(picture)}, {json.dumps(points)})")
    return [(max(it, blank) + 0.05) / (min(it, blank) + 0.05) for it in found]


def across(box, fraction):
    return box["left"] + fraction * (box["right"] - box["left"])


def middle(box):
    return across(box, 0.5), (box["top"] + box["bottom"]) / 2


def strip_faults(tab):
    [drawing], bars = tab.boxes(".drawing"), tab.boxes(".bar:not(.leg)")
    height = (drawing["bottom"] - drawing["top"]) / 3
    rows = [int((middle(bar)[1] - drawing["top"]) / height) for bar in bars]
    if rows != [1, 0, 2, 0, 2, 0, 1]:
        yield f"the bars are in rows {rows}"
    for bar, contrast in zip(bars, contrasts(tab, [(across(bar, 0.35), middle(bar)[1]) for bar in bars])):
        if contrast < 3:
            yield f"the bar of {bar['text']} can't be seen"

    # Marta's strip is 630 minutes long. Nothing else is drawn at the foot of it at 06:40 or 15:40.
    history, to_come = contrasts(tab, [(across(drawing, minute / 630), drawing["bottom"] - 5) for minute in [40, 580]])
    if to_come / history < 1.25:
        yield "the part to come looks like the history"


def counter_faults(tab):
    # At 07:20, as fractions of each limit. A graph is a fifth higher than its limit.
    for graph, used in zip(tab.boxes(".graph"), [50 / 240, 80 / 315, 50 / 510, 80 / 720], strict=True):
        y = graph["bottom"] - used / 1.2 * (graph["bottom"] - graph["top"])
        if max(contrasts(tab, [(across(graph, 80 / 630), y + step) for step in [-1, 0, 1]])) < 3:
            yield "a counter's line can't be seen"


def fills(tab):
    """The contrast of each thing that has a color behind it on an ordinary screen, just inside its left edge."""
    boxes = tab.boxes("[data-filled]")
    points = [(min(box["left"] + 3, middle(box)[0]), middle(box)[1]) for box in boxes]
    return list(zip(boxes, contrasts(tab, points)))


def emulate(tab, medium, scheme):
    features = {"prefers-color-scheme": scheme, "forced-colors": "active" if medium == "forced colors" else "none"}
    tab.send("Emulation.setEmulatedMedia", media="print" if medium == "paper" else "screen",
             features=[{"name": name, "value": value} for name, value in features.items()])
    tab.settle()


def faults_in(tab, medium, scheme, is_answered):
    emulate(tab, "screen", "light")
    tab.start_afresh()
    if is_answered:
        tab.answer("15:10")
    tab.evaluate(MARK_FILLED)
    on_screen = fills(tab)
    emulate(tab, medium, scheme)
    if medium == "paper":
        tab.evaluate(SAVE_INK)

    yield from strip_faults(tab)
    if is_answered:
        yield from counter_faults(tab)
    for (box, before), (_, after) in zip(on_screen, fills(tab), strict=True):
        if before >= 3 > after:
            yield f"{box['text'] or 'a dot'} has lost its fill"


def printing_faults(tab):
    """A real print is narrower than the window, which the print styles alone don't show."""
    tab.resize(1400)
    tab.answer("15:10")
    on_screen = tab.boxes(".lettering")
    tab.evaluate("""(window.printing = matchMedia('print')).onchange = event => {
        if (event.matches) window.cut = [...document.querySelectorAll('.lettering')].filter(it => it.scrollWidth > it.clientWidth);
    }""")
    tab.send("Page.printToPDF")
    tab.settle()
    yield from (f"{text!r} doesn't fit its place on paper" for text in tab.evaluate("cut.map(it => it.textContent)"))
    if tab.boxes(".lettering") != on_screen:
        yield "the labels don't go back after a print"


with open_page() as tab:
    faults = list(printing_faults(tab))
    for width, *case in itertools.product([700, 1280], ["forced colors", "paper"], ["light", "dark"], [False, True]):
        tab.resize(width, 2400)
        faults += [f"{width} px, {case}: {fault}" for fault in faults_in(tab, *case)]

sys.exit("\n".join(faults) or None)
