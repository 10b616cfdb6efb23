#!/usr/bin/env -S python3 -B
"""The wheel turns a crate, but not while Ctrl is held, which is how a browser zooms. A page test's
wheel doesn't carry the keys that are held."""
from support.chromium import open_browser
from support.links import row

CTRL = 2


def roll_down_over_b(tab, modifiers):
    box = tab.run("piece('B').getBoundingClientRect().toJSON()")
    tab.run("window.is_heard = false; addEventListener('wheel', () => is_heard = true)")
    tab.send("Input.dispatchMouseEvent", type="mouseWheel", deltaX=0, deltaY=100, modifiers=modifiers,
             x=box["x"] + box["width"] / 2, y=box["y"] + box["height"] / 2)
    tab.expect("is_heard")


with open_browser() as browser:
    [tab] = browser.new_tabs(1)
    tab.run(f"location.hash = 'order={row('Row')}'")
    tab.expect_place("B", 0, 0)
    tab.run("piece('B').focus()")
    roll_down_over_b(tab, CTRL)
    tab.expect_place("B", 0, 0)
    roll_down_over_b(tab, 0)
    tab.expect("piece('B').getAttribute('transform')", "translate(0 0) rotate(15)")
