#!/usr/bin/env python3
"""Measures the built page with large text and with forced colors, which a page test can't set."""
import collections
import json
import os
import pathlib
import re
import sys

sys.dont_write_bytecode = True
import chromium

# The melody has Bea, then Cleo an octave down, Dot an octave up and Eli.
OCTAVES = "/?carol=jingle&plan=ABCDEFGH-BCdDuE-HG-DE-FE-A"
LONGEST = "/?carol=deck&plan=HGFEDCBA-CdAuBdDuEdFuGdHu-HuGdFuEdDuCdBuAd-DdAuBdCuEdFuGdHu-FuAdBuCdDuEdGuHd-AdBuCdDuEdFuGdHu"

# These have the fullest lineups, the emptiest, and the longest words that a cell can have.
PLANS = [
    "/",
    OCTAVES,
    LONGEST,
    "/?carol=wenceslas&plan=ABCDEFGH-A-B-C-D-E",
    "/?carol=deck&plan=BFHGADEC-C-HG-DE-FE-A",
    "/?carol=jingle&plan=BACDEFGH-Gd-Hu-D-F-A",
]

MORE = "[aria-label=More]"

SOURCE = pathlib.Path(__file__).resolve().parent.parent


class Box(collections.namedtuple("Box", "left top right bottom")):
    """Boxes are compared by layout.js, so that every test here has the same slack."""

    def holds(self, other):
        return self.compare("holds", other)

    def covers(self, other):
        return self.compare("covers", other)

    def compare(self, question, other):
        return tab.run(f"layout.{question}({json.dumps(self._asdict())}, {json.dumps(other._asdict())})")


def has(selector):
    return tab.run(f"document.querySelector({json.dumps(selector)}) !== null")


def wait_for_frame():
    tab.run("new Promise(done => requestAnimationFrame(() => requestAnimationFrame(done)))")


def wait_for(selector):
    for _ in range(600):
        if has(selector):
            return wait_for_frame()
        wait_for_frame()
    raise AssertionError(f"Nothing matches {selector}.")


def open_page(address):
    tab.visit(address)
    wait_for(".report")


def click(selector):
    wait_for(selector)
    tab.run(f"document.querySelector({json.dumps(selector)}).scrollIntoView({{ block: 'nearest' }})")
    box = boxes(selector)[0]
    x, y = (box.left + box.right) / 2, (box.top + box.bottom) / 2
    for kind in ["mousePressed", "mouseReleased"]:
        tab.call("Input.dispatchMouseEvent", type=kind, x=x, y=y, button="left", clickCount=1)


def set_screen(width, text, has_forced_colors=False, is_phone=True):
    # A phone has larger buttons, and its scroll bars take no room.
    tab.call("Emulation.setTouchEmulationEnabled", enabled=is_phone)
    tab.call("Emulation.setScrollbarsHidden", hidden=is_phone)
    tab.call("Emulation.setDeviceMetricsOverride", width=width, height=800, deviceScaleFactor=1, mobile=False)
    tab.call("Page.setFontSizes", fontSizes={"standard": text})
    tab.call("Emulation.setEmulatedMedia", features=[
        {"name": "forced-colors", "value": "active" if has_forced_colors else "none"},
        {"name": "prefers-reduced-motion", "value": "reduce"},
    ])
    assert tab.run("getComputedStyle(document.documentElement).fontSize") == f"{text}px"


def boxes(selector, of_contents=False):
    found = tab.run(f"""[...document.querySelectorAll({json.dumps(selector)})].map(element => {{
      const range = new Range()
      range.selectNodeContents(element)
      const box = ({json.dumps(of_contents)} ? range : element).getBoundingClientRect()
      return [box.left, box.top, box.right, box.bottom]
    }})""")
    assert found, f"Nothing matches {selector}."
    return [Box(*sides) for sides in found]


def box_of(node):
    """Gives none if the node isn't drawn."""
    for quad in tab.call("DOM.getContentQuads", backendNodeId=node["backendNodeId"])["quads"]:
        return Box(min(quad[0::2]), min(quad[1::2]), max(quad[0::2]), max(quad[1::2]))


def ornaments(selector):
    """Gives each ::before and ::after of these elements, which no script in the page can measure."""
    root = tab.call("DOM.getDocument")["root"]["nodeId"]
    for number in tab.call("DOM.querySelectorAll", nodeId=root, selector=selector)["nodeIds"]:
        owner = tab.call("DOM.describeNode", nodeId=number)["node"]
        for ornament in filter(None, map(box_of, owner.get("pseudoElements", []))):
            yield owner, ornament


def the_first_plan_fits_a_phone_with_large_text():
    open_page("/")
    for width, text in [(390, 24), (360, 24), (360, 20), (320, 16)]:
        set_screen(width, text)
        [page] = boxes("html")
        needed = tab.run("document.documentElement.scrollWidth")
        assert needed <= page.right, f"With {text}-pixel text, the page is {needed} wide on a screen of {width}."
        assert all(page.holds(button) for button in boxes(".toolbar button")), (width, text)
        add = "#add-bass"
        assert boxes(add)[0].holds(boxes(add, of_contents=True)[0]), (width, text)
        [too_high] = boxes("[data-part=melody] .slot:nth-child(5) small")
        assert not too_high.covers(boxes("[data-part=melody] .slot:nth-child(6)")[0]), (width, text)


def forced_colors_draw_nothing_over_a_cross_or_a_word():
    open_page(OCTAVES)
    set_screen(1300, 16, has_forced_colors=True)
    kept_clear = boxes("[data-part=melody] :is(.drop, .then)")
    assert len(kept_clear) == 4
    for owner, ornament in ornaments(".lineup *"):
        assert not any(map(ornament.covers, kept_clear)), f"{owner['attributes']} draws over its neighbor."


def layout_widths():
    """Gives each width, in rem, at which a style sheet changes the layout."""
    widths = set()
    for sheet in [SOURCE / "style.css", *SOURCE.glob("src/**/*.css")]:
        for query in re.findall(r"@media([^{]*width[^{]*)\{", sheet.read_text()):
            spelling = r" \(([\d.]+rem <=? )?width <=? [\d.]+rem\) "
            assert re.fullmatch(spelling, query), f"In {sheet.name}, write{query}as style.css lists its widths."
            widths.update(map(float, re.findall(r"([\d.]+)rem", query)))
    return widths


def the_list_of_layouts_has_just_the_widths_that_are_used():
    listed = re.findall(r"^ +\(width <=? ([\d.]+)rem\)", (SOURCE / "style.css").read_text(), re.MULTILINE)
    assert listed and set(map(float, listed)) == layout_widths(), (listed, layout_widths())


def screens():
    """Common widths, and the narrowest for each layout that the style sheets have."""
    for text in [16, 18, 20, 24]:
        edges = [round(rem * text) + beyond for rem in layout_widths() for beyond in [0, 1]]
        for width in sorted({360, 390, 1300, *edges}):
            if width >= 360:
                yield width, text


def expect_no_faults(*case):
    faults = tab.run("layout.faults()")
    assert not faults, f"{case} has {len(faults)} faults:\n" + "\n".join(faults[:10])


def nothing_is_off_the_screen_or_covered_at_any_size():
    for at, address in enumerate(PLANS):
        is_phone = at % 2 == 0
        set_screen(360, 16, is_phone=is_phone)
        open_page(address)
        for width, text in screens():
            set_screen(width, text, is_phone=is_phone)
            expect_no_faults(address, width, text)


def whatever_opens_above_the_page_fits_too():
    for width, text in [(360, 24), (360, 20), (360, 18), (360, 16), (1300, 24)]:
        set_screen(width, text)
        open_page(OCTAVES)
        for control in [".lead", ".lead-chip .octave", ".understudies .octave", ".add", ".tally button", MORE]:
            click(control)
            wait_for(".floating-panel")
            expect_no_faults(control, width, text)
            marks = [mark.left for mark in boxes(".fit i")] if has(".fit") else []
            assert marks == marks[:8] * (len(marks) // 8), (control, width, text)
            tab.call("Input.dispatchKeyEvent", type="keyDown", key="Escape")

        open_page(LONGEST)
        click(MORE)
        click("[role=menuitem]:last-child")
        wait_for("dialog[open]")
        expect_no_faults("giving up", width, text)

        open_page(LONGEST)
        click(MORE)
        click("[role=menuitem]:first-child")
        wait_for(".toast")
        expect_no_faults("a link that can't be copied", width, text)
        assert tab.run("document.querySelector('.toast span').textContent").endswith(tab.origin + LONGEST)


def a_score_that_scrolls_reaches_the_last_door_and_keeps_its_controls_in_view():
    for width, text in [(360, 24), (390, 24), (360, 20)]:
        set_screen(width, text)
        open_page(OCTAVES)
        tab.run("document.querySelector('.overview').scrollLeft = 1000")
        assert all(boxes("html")[0].holds(last) for last in boxes(".doors > :last-child")), (width, text)
        expect_no_faults(width, text)


def with_forced_colors_each_control_draws_only_within_itself():
    for address in PLANS:
        open_page(address)
        for width, text in [(1300, 16), (390, 16), (360, 24)]:
            set_screen(width, text, has_forced_colors=True)
            expect_no_faults(address, width, text)
            for owner, ornament in ornaments("button"):
                assert box_of(owner).holds(ornament), f"{owner['attributes']} draws outside itself."


judge = pathlib.Path(__file__).with_name("layout.js").read_text()
with chromium.open_tab(os.environ["SITE"], judge) as tab:
    for test in [
        the_list_of_layouts_has_just_the_widths_that_are_used,
        the_first_plan_fits_a_phone_with_large_text,
        forced_colors_draw_nothing_over_a_cross_or_a_word,
        nothing_is_off_the_screen_or_covered_at_any_size,
        whatever_opens_above_the_page_fits_too,
        a_score_that_scrolls_reaches_the_last_door_and_keeps_its_controls_in_view,
        with_forced_colors_each_control_draws_only_within_itself,
    ]:
        print(test.__name__.replace("_", " "), flush=True)
        test()
