#!/usr/bin/env python3
"""A pen drags a chamber from the tray, and hangs it on the peg that it's lifted over."""
import sys

sys.dont_write_bytecode = True
import chromium


def pen(tab, phase, selector):
    x, y = tab.middle(selector)
    tab.send("Input.dispatchMouseEvent", type=phase, x=x, y=y, pointerType="pen", button="left",
             buttons=int(phase != "mouseReleased"), clickCount=1)
    tab.settle()


with chromium.open_tab() as tab:
    # The release goes to the peg, unless the browser holds the pen to where it was pressed, as it
    # does on a touch screen.
    for is_held in [False, True]:
        tab.new_game(1280, 800)
        if is_held:
            tab.run("addEventListener('pointerdown', e => e.target.setPointerCapture(e.pointerId))")
        pen(tab, "mousePressed", ".tray .tool")
        pen(tab, "mouseMoved", "#peg-F2")
        pen(tab, "mouseReleased", "#peg-F2")
        assert tab.run("document.querySelector('#peg-F2').ariaLabel") == "Cardboard box at F2"
