#!/usr/bin/env -S python3 -B
"""Undo goes all the way back, and Redo all the way forward, at the bench and in play."""
from support.chromium import open_browser


def nudge_3000_times_and_undo(tab):
    for key in ["ArrowLeft", "ArrowRight"] * 3:
        tab.press("Pickles", key, 500, shift=True)
    tab.press("Pickles", "z", 2999, ctrl=True)
    tab.expect_place("Pickles", 169, 410)
    tab.click("Undo")
    tab.expect_place("Pickles", 170, 410)


def redo_3000_times(tab):
    tab.press("Pickles", "Z", 2999, ctrl=True, shift=True)
    tab.expect_place("Pickles", 169, 410)
    tab.click("Redo")
    tab.expect_place("Pickles", 170, 410)
    tab.expect("button('Redo').disabled")


with open_browser() as browser:
    [tab] = browser.new_tabs(1)
    tab.click("Orders", "Write an order", "Start afresh", "Spooning", "Start afresh", "Three Drums")
    nudge_3000_times_and_undo(tab)
    tab.click("Undo")
    tab.expect("all('.piece').length", 5)
    tab.click("Redo")
    redo_3000_times(tab)

    [tab] = browser.new_tabs(1)
    nudge_3000_times_and_undo(tab)
    tab.expect("button('Undo').disabled")
    redo_3000_times(tab)
