#!/usr/bin/env python3
"""In a high-contrast theme, all that's chosen can be read, and the tool in hand stands out."""
import collections
import json
import sys

sys.dont_write_bytecode = True
import chromium

TOOLS = ["Move", "Wide tubes", "Narrow tubes", "Remove"]
CHOSEN = '[aria-pressed="true"], [aria-selected="true"]'


def boxes(tab, selector):
    """The box of each match, and the boxes of the words and icons in it."""
    return tab.run(f"""[...document.querySelectorAll({json.dumps(selector)})].map(control => {{
        const place = r => ({{ x: r.x + scrollX, y: r.y + scrollY, width: r.width, height: r.height }})
        const parts = [...control.querySelectorAll(':scope > svg, .swatch')]
        const texts = document.createTreeWalker(control, NodeFilter.SHOW_TEXT)
        while (texts.nextNode()) {{
          if (!texts.currentNode.data.trim()) continue
          parts.push(new Range())
          parts.at(-1).selectNode(texts.currentNode)
        }}
        return {{
          name: control.ariaLabel ?? control.textContent,
          whole: place(control.getBoundingClientRect()),
          parts: parts.map(part => place(part.getBoundingClientRect())),
        }}
      }})""")


def colors(tab, box):
    """The colors in a box, with the commonest first."""
    picture = tab.send("Page.captureScreenshot", clip={**box, "scale": 2})["data"]
    values = tab.run(f"""(async () => {{
        const bytes = Uint8Array.from(atob("{picture}"), each => each.charCodeAt(0))
        const bitmap = await createImageBitmap(new Blob([bytes]))
        const pen = new OffscreenCanvas(bitmap.width, bitmap.height).getContext('2d')
        pen.drawImage(bitmap, 0, 0)
        return [...pen.getImageData(0, 0, bitmap.width, bitmap.height).data]
      }})()""")
    counts = collections.Counter(zip(values[0::4], values[1::4], values[2::4]))
    return [color for color, _ in counts.most_common()]


def luminance(color):
    linear = [c / 255 / 12.92 if c <= 10 else ((c / 255 + 0.055) / 1.055) ** 2.4 for c in color]
    return 0.2126 * linear[0] + 0.7152 * linear[1] + 0.0722 * linear[2]


def contrast(one, other):
    dark, light = sorted([luminance(one), luminance(other)])
    return (light + 0.05) / (dark + 0.05)


def check_words(tab, theme):
    tab.run("document.getAnimations().forEach(each => each.cancel())")
    for chosen in boxes(tab, CHOSEN):
        for part in chosen["parts"]:
            paper, *inks = colors(tab, part)
            ratio = max(contrast(paper, ink) for ink in inks)
            assert ratio >= 4.5, f"{chosen['name']} has a contrast of {ratio:.1f} in a {theme} theme"


def check_tool_stands_out(tab, theme):
    [chosen] = boxes(tab, '.tool[aria-pressed="true"]')
    other = boxes(tab, '.tool[aria-pressed="false"]')[0]
    ratio = contrast(colors(tab, chosen["whole"])[0], colors(tab, other["whole"])[0])
    assert ratio >= 3, f"{chosen['name']} stands out by only {ratio:.1f} in a {theme} theme"


def point_at(tab, box):
    tab.send("Input.dispatchMouseEvent", type="mouseMoved", x=box["x"] + 5, y=box["y"] + 20)
    tab.settle()


with chromium.open_tab() as tab:
    for theme in ["light", "dark"]:
        tab.new_game(1280, 1200)
        tab.send("Emulation.setEmulatedMedia", features=[
            {"name": "forced-colors", "value": "active"},
            {"name": "prefers-color-scheme", "value": theme},
        ])
        for tool in TOOLS:
            tab.click(tool)
            check_words(tab, theme)
            check_tool_stands_out(tab, theme)

            # The mouse is still over a tool that it has just picked.
            point_at(tab, boxes(tab, '.tool[aria-pressed="true"]')[0]["whole"])
            check_words(tab, theme)

        for steps in [["Lights out", "Fast forward"], ["Skip to morning", "Glass tower at B1"],
                      ["Darkness"], ["Draft"], ["Traffic"], ["Distance"], ["Clean"]]:
            tab.click(*steps)
            check_words(tab, theme)
