#!/usr/bin/env -S python3 -B
"""Tabs that really run side by side, with the largest orders, and a storage that's really full."""
import json
import time

from support.chromium import Tab, open_browser
from support.links import dozen, row

FOREMANS_DRUMS = json.load(open("site/src/golden/full_shift.json"))["bests"]["three-drums"]
READY = {"current": "three-drums", "drafts": {"three-drums": FOREMANS_DRUMS}}
FULL = "Your list of orders is full, at fifty. Delete one to make room."
UNSAVED = "Your changes couldn't be saved on this device."
HEADING = "texts('.clipboard h2')[0]"
TOASTS = "texts('.toast span')"


def dozens(count):
    return [f"Dozen {number}" for number in range(count)]


def save_with(titles):
    return {"progress": READY, "orders": {"codes": [dozen(title) for title in titles]}}


def follow(title):
    return f"location.hash = 'order={row(title)}'"


def at_once(tabs, steps):
    """Each tab is kept busy until the same moment, so that it hears nothing before its step."""
    moment = 1000 * time.time() + 500
    for tab, step in zip(tabs, steps):
        tab.run(f"""window.is_done = false;
          setTimeout(() => {{ while (Date.now() < {moment}); {step}; is_done = true }})""")
    for tab in tabs:
        tab.expect("is_done && location.hash === ''")


def titles_after_reload(tab, count):
    tab.visit("/")
    tab.click("Orders")
    tab.expect("all('.own .bay').length", count)
    return [numbered.split(" ", 1)[1] for numbered in tab.run("texts('.own .bay strong')")]


def five_links(browser):
    tabs, titles = browser.new_tabs(5), [f"Row {number}" for number in range(1, 6)]
    at_once(tabs, map(follow, titles))
    for tab, title in zip(tabs, titles):
        tab.expect("texts('.particulars span')[0].endsWith('of 5')")
        tab.expect(HEADING, title)
    lists = [titles_after_reload(tab, 5) for tab in tabs]
    assert sorted(lists[0]) == titles and lists == [lists[0]] * 5, lists


def last_place(browser):
    tabs, titles = browser.new_tabs(2, save_with(dozens(49))), ["Row 1", "Row 2"]
    at_once(tabs, map(follow, titles))
    watcher = Tab(browser, tabs[0].context)
    *earlier, winner = titles_after_reload(watcher, 50)
    assert earlier == dozens(49), earlier
    for tab, title in zip(tabs, titles):
        tab.expect(TOASTS, [] if title == winner else [FULL])
        tab.expect(HEADING, title if title == winner else "Three Drums")
    watcher.click("Delete Dozen 0", "Delete")
    watcher.expect("all('.own .bay').length", 49)
    assert titles_after_reload(watcher, 49) == dozens(49)[1:] + [winner]


def wrap_and_delete_beside_links(browser):
    first, second = tabs = browser.new_tabs(2, save_with(dozens(48)))
    at_once(tabs, ["button('Wrap it').click()", follow("Row 1")])
    assert titles_after_reload(first, 49) == dozens(48) + ["Row 1"]
    first.expect("texts('.bay > span')[0]", "★★★ 9.2 in")
    first.click("Delete Dozen 0")
    first.expect("!!button('Delete')")
    at_once(tabs, ["button('Delete').click()", follow("Row 2")])
    first.expect("texts('.own .bay strong').at(-1)", "49. Row 2")
    assert titles_after_reload(first, 49) == dozens(48)[1:] + ["Row 1", "Row 2"]


def fill_storage(tab, room=0):
    tab.run(f"""for (let size = 1 << 22, i = 0; size > 0;) {{
      try {{ localStorage.setItem(`filler ${{i++}}`, 'x'.repeat(size)) }} catch {{ size >>= 1 }}
    }}
    localStorage['filler 0'] = localStorage['filler 0'].slice({room})""")


def follow_and_pack_row(tab):
    tab.run(follow("Row 1"))
    tab.expect(HEADING, "Row 1")
    tab.press("A", "ArrowRight", 10)
    tab.press("C", "ArrowLeft", 10)


def full_storage(browser):
    [tab] = browser.new_tabs(1, save_with(dozens(2)))
    fill_storage(tab)
    follow_and_pack_row(tab)
    tab.click("Dismiss")
    tab.expect(TOASTS, [])
    tab.click("Wrap it")
    tab.expect(TOASTS, [UNSAVED])
    tab.click("Orders", "Delete Dozen 0", "Delete")
    tab.expect("all('.own .bay').length", 2)
    tab.run("localStorage.removeItem('filler 0')")
    tab.click("1. Three Drums")
    tab.expect(TOASTS, [])
    assert titles_after_reload(tab, 2) == ["Dozen 1", "Row 1"]
    tab.expect("texts('.own .bay > span')", ["Waiting", "★★★ 8.0 in"])


def room_for_a_draft_but_not_its_order(browser):
    cramped, other = browser.new_tabs(2)
    fill_storage(cramped, room=380)
    follow_and_pack_row(cramped)
    cramped.expect(TOASTS, [UNSAVED])
    cramped.run("localStorage.removeItem('filler 0')")
    other.expect("'filler 0' in localStorage", False)
    other.run(follow("Row 1"))
    other.expect(HEADING, "Row 1")
    cramped.expect("Object.keys(localStorage).some(key => key.startsWith('entry/order/'))")
    cramped.click("Sound")
    other.expect_place("C", 200, 0)


for case in [five_links, last_place, wrap_and_delete_beside_links, full_storage,
             room_for_a_draft_but_not_its_order]:
    with open_browser() as browser:
        case(browser)
