#!/usr/bin/env -S python3 -B
"""Each form's refusal is a new alert every time, so that a screen reader says it again. A page test
can't tell a new element from an old one that has the same words."""
import json

from support.chromium import open_browser
from support.links import row

ALERTS = "texts('[role=alert]')"


def refuse_twice(tab, button, reason):
    tab.click(button)
    tab.expect(ALERTS, [reason])
    tab.run("void (window.first_alert = all('[role=alert]')[0])")
    tab.click(button)
    tab.expect("first_alert.isConnected", False)
    tab.expect(ALERTS, [reason])


def type_in(tab, selector, text):
    tab.expect(f"all({json.dumps(selector)}).length", 1)
    tab.run(f"{{ const [field] = all({json.dumps(selector)}); field.focus(); field.select() }}")
    tab.send("Input.insertText", text=text)


with open_browser() as browser:
    [tab] = browser.new_tabs(1)
    tab.run(f"location.hash = 'order={row('Row')}'")
    tab.expect("texts('.clipboard h2')", ["Row"])
    tab.click("Orders", "Rename Row")
    type_in(tab, "#new-title", " ")
    refuse_twice(tab, "Save", "An order needs a title of 1 to 24 characters.")
    type_in(tab, "#new-title", "Line")
    tab.expect(ALERTS, [])

    tab.click("Cancel", "Write an order")
    refuse_twice(tab, "Publish", "An order needs at least three items.")
    type_in(tab, "#order-title", "Line")
    tab.expect(ALERTS, [])

    tab.click("Add item")
    refuse_twice(tab, "Add", "A name needs 1 to 12 characters.")
    tab.click("Drum")
    tab.expect(ALERTS, [])
