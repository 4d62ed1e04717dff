#!/usr/bin/env python3
"""Wherever two fingers land, and whichever tool is in hand, they scroll or zoom and never remodel."""
import sys
import time

sys.dont_write_bytecode = True
import chromium

TOOLS = ["Move", "Narrow tubes", "Remove", "Hang the cardboard box"]

# A chamber, a bare peg, a tube, a bare gap and the wall, in the picture's units.
SPOTS = [(345, 125), (645, 575), (420, 275), (420, 575), (95, 425)]


def touch(tab, phase, *points):
    fingers = [{"x": x, "y": y, "id": i} for i, (x, y) in enumerate(points)]
    tab.send("Input.dispatchTouchEvent", type=phase, touchPoints=fingers)


def slide(tab, starts, moves):
    """Puts down those of the fingers that aren't down yet, and moves each by its (dx, dy)."""
    touch(tab, "touchStart", *starts)
    for share in [0.25, 0.5, 0.75, 1]:
        touch(tab, "touchMove",
              *[(x + dx * share, y + dy * share) for (x, y), (dx, dy) in zip(starts, moves)])


def lift(tab):
    time.sleep(0.1)  # Without this pause it would be a flick.
    touch(tab, "touchEnd")
    tab.settle()


def pinch(tab, y, first_reach, last_reach):
    """Moves a finger on each side of the screen's middle, from one distance to another."""
    for step in range(13):
        reach = first_reach + (last_reach - first_reach) * step / 12
        scale = zoom(tab)  # Chromium takes the page's pixels, and not the screen's.
        touch(tab, "touchMove" if step else "touchStart",
              *[(x / scale, y / scale) for x in (195 - reach, 195 + reach)])
        tab.settle()
    lift(tab)


def zoom(tab):
    return tab.run("visualViewport.scale")


def scrolled(tab):
    return tab.run("visualViewport.pageTop")


def saved(tab):
    return tab.run("localStorage.getItem('floor-plan')")


# Each gesture returns whether the page did what it should.

def spread(tab, x, y):
    way = 1 if x < 195 else -1
    slide(tab, [(x, y), (x + way * 70, y)], [(0, 58), (way * 120, 0)])
    lift(tab)
    return zoom(tab) > 1.2


def late_spread(tab, x, y):
    """The first finger has reached the next peg before the second lands."""
    way = 1 if x < 195 else -1
    slide(tab, [(x, y)], [(way * 58, 0)])
    x += way * 58
    slide(tab, [(x, y), (x, y + 70)], [(0, 0), (0, 150)])
    lift(tab)
    return zoom(tab) > 1.2


def swipe(tab, x, y):
    slide(tab, [(x, y), (200, y + 60)], [(0, -58), (0, -58)])
    lift(tab)
    return scrolled(tab) > 20


def tap(tab, x, y):
    touch(tab, "touchStart", (x, y))
    touch(tab, "touchStart", (x, y), tab.middle(".hint"))
    lift(tab)
    return True


def tap_second(tab, x, y):
    touch(tab, "touchStart", tab.middle(".hint"))
    touch(tab, "touchStart", tab.middle(".hint"), (x, y))
    lift(tab)
    return True


def try_every_gesture(tab):
    tab.new_game(390, 664, is_phone=True)
    board = tab.box(".board > svg")
    scale = board["width"] / 1140
    points = [(board["x"] + x * scale, board["y"] + y * scale) for x, y in SPOTS]
    for tool in TOOLS:
        for x, y in [tab.middle(".tray .tool")] if tool.startswith("Hang") else points:
            for gesture in [spread, late_spread, swipe, tap, tap_second]:
                tab.click(tool)
                has_moved = gesture(tab, x, y)
                case = f"{gesture.__name__} at ({x:.0f}, {y:.0f}) with {tool}"
                assert saved(tab) is None, f"a {case} remodeled the home"
                assert has_moved, f"a {case} neither scrolled nor zoomed"
                tab.send("Emulation.setPageScaleFactor", pageScaleFactor=1)
                tab.run("document.querySelector('header').scrollIntoView(); scrollTo(0, 0)")
                tab.settle()


def zoom_in_and_out(tab, tool):
    tab.new_game(390, 664, is_phone=True)
    tab.please_biscuit()
    tab.click(tool)
    before, board, (_, hint) = saved(tab), tab.box(".board"), tab.middle(".hint")
    for _ in range(2):
        pinch(tab, hint, 20, 180)
    assert zoom(tab) >= 4

    # This puts the box in the middle of the screen.
    tab.run("document.querySelector('#peg-B3').scrollIntoView({block: 'center', inline: 'center'})")
    tab.settle()
    assert board["top"] <= scrolled(tab) <= board["bottom"] - 664 / zoom(tab)

    for _ in range(2):
        pinch(tab, 332, 180, 20)
    assert zoom(tab) < 1.01 and saved(tab) == before, f"a pinch with {tool} didn't just zoom out"


with chromium.open_tab() as tab:
    try_every_gesture(tab)
    for tool in ["Move", "Narrow tubes"]:
        zoom_in_and_out(tab, tool)
