#!/usr/bin/env python3
"""Measures the built page with large text and with forced colors, which a page test can't set."""
import collections
import json
import os
import sys

sys.dont_write_bytecode = True
import chromium

# The melody has Bea, then Cleo an octave down, Dot an octave up and Eli.
OCTAVES = "/?carol=jingle&plan=ABCDEFGH-BCdDuE-HG-DE-FE-A"

# Boxes are rounded, so those that only touch may seem to overlap by this many pixels.
SLACK = 0.5


class Box(collections.namedtuple("Box", "left top right bottom")):
    def holds(self, other):
        return self.left - SLACK <= other.left and other.right <= self.right + SLACK

    def covers(self, other):
        across = min(self.right, other.right) - max(self.left, other.left)
        down = min(self.bottom, other.bottom) - max(self.top, other.top)
        return across > SLACK and down > SLACK


def open_page(address):
    tab.visit(address)
    tab.run("""(async () => {
      while (!document.querySelector(".report") || location.search) await new Promise(requestAnimationFrame)
    })()""")


def set_screen(width, text, has_forced_colors=False):
    tab.call("Emulation.setDeviceMetricsOverride", width=width, height=800, deviceScaleFactor=1, mobile=False)
    tab.call("Page.setFontSizes", fontSizes={"standard": text})
    tab.call("Emulation.setEmulatedMedia", features=[
        {"name": "forced-colors", "value": "active" if has_forced_colors else "none"},
        {"name": "prefers-reduced-motion", "value": "reduce"},
    ])
    tab.run("new Promise(done => requestAnimationFrame(() => requestAnimationFrame(done)))")
    assert tab.run("getComputedStyle(document.documentElement).fontSize") == f"{text}px"


def boxes(selector, of_contents=False):
    found = tab.run(f"""[...document.querySelectorAll({json.dumps(selector)})].map(element => {{
      const range = new Range()
      range.selectNodeContents(element)
      const box = ({json.dumps(of_contents)} ? range : element).getBoundingClientRect()
      return [box.left, box.top, box.right, box.bottom]
    }})""")
    assert found, f"Nothing matches {selector}."
    return [Box(*sides) for sides in found]


def box_of(node):
    """Gives none if the node isn't drawn."""
    for quad in tab.call("DOM.getContentQuads", backendNodeId=node["backendNodeId"])["quads"]:
        return Box(min(quad[0::2]), min(quad[1::2]), max(quad[0::2]), max(quad[1::2]))


def ornaments(selector):
    """Gives each ::before and ::after of these elements, which no script in the page can measure."""
    root = tab.call("DOM.getDocument")["root"]["nodeId"]
    for number in tab.call("DOM.querySelectorAll", nodeId=root, selector=selector)["nodeIds"]:
        owner = tab.call("DOM.describeNode", nodeId=number)["node"]
        for ornament in filter(None, map(box_of, owner.get("pseudoElements", []))):
            yield owner, ornament


def the_first_plan_fits_a_phone_with_large_text():
    open_page("/")
    for width, text in [(390, 24), (360, 24), (360, 20), (320, 16)]:
        set_screen(width, text)
        [page] = boxes("html")
        needed = tab.run("document.documentElement.scrollWidth")
        assert needed <= page.right, f"With {text}-pixel text, the page is {needed} wide on a screen of {width}."
        assert all(page.holds(button) for button in boxes(".toolbar button")), (width, text)
        add = "#add-bass"
        assert boxes(add)[0].holds(boxes(add, of_contents=True)[0]), (width, text)
        [too_high] = boxes("[data-part=melody] .slot:nth-child(5) small")
        assert not too_high.covers(boxes("[data-part=melody] .slot:nth-child(6)")[0]), (width, text)


def forced_colors_draw_nothing_over_a_cross_or_a_word():
    open_page(OCTAVES)
    set_screen(1300, 16, has_forced_colors=True)
    kept_clear = boxes("[data-part=melody] :is(.drop, .then)")
    assert len(kept_clear) == 4
    for owner, ornament in ornaments(".lineup *"):
        assert not any(map(ornament.covers, kept_clear)), f"{owner['attributes']} draws over its neighbor."


# No case sees a plan that an earlier one saved.
with chromium.open_tab(os.environ["SITE"], "localStorage.clear(); sessionStorage.clear()") as tab:
    # A phone's scroll bars take no room.
    tab.call("Emulation.setScrollbarsHidden", hidden=True)
    for test in [
        the_first_plan_fits_a_phone_with_large_text,
        forced_colors_draw_nothing_over_a_cross_or_a_word,
    ]:
        print(test.__name__.replace("_", " "), flush=True)
        test()
