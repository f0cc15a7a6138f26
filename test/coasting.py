#!/usr/bin/env -S python3 -B
"""A finger that stops a coasting page changes nothing. In a page test, a page never coasts."""

import time

from chromium import open_tab

SHOWN = "document.querySelector('#strength').textContent"


def touch(tab, kind, y=None, **when):
    points = [] if y is None else [{"x": 300, "y": y}]
    tab.call("Input.dispatchTouchEvent", type=kind, touchPoints=points, **when)


def flick(tab):
    """The times are given, so that it's as fast on a slow machine."""
    start = time.time() - 0.1
    touch(tab, "touchStart", 700, timestamp=start)
    for move in range(1, 9):
        touch(tab, "touchMove", 700 - 60 * move, timestamp=start + 0.01 * move)
    touch(tab, "touchEnd", timestamp=start + 0.085)


with open_tab() as tab:
    for control, holder in [(".strength input",) * 2, (".transport input",) * 2, (".scrubber", ".charts")]:
        tab.load(390, 800, is_phone=True)

        # The control is made so tall that it's under the finger however far the page goes.
        tab.evaluate(f"""
            document.querySelector('#strength {holder}').style.height = '20000px'
            document.querySelector('#strength {control}').scrollIntoView({{block: 'center'}})
            new Promise(done => requestAnimationFrame(() => requestAnimationFrame(done)))""")
        before = tab.evaluate(SHOWN)
        flick(tab)
        lifted_at = tab.evaluate("scrollY")
        tab.wait_until(f"scrollY > {lifted_at} + 50")
        touch(tab, "touchStart", 400)
        touch(tab, "touchEnd")
        time.sleep(0.5)
        assert tab.evaluate(SHOWN) == before, f"stopping the page on {control} changed the figure"

        # Now that the page is still, the same touch is a tap.
        touch(tab, "touchStart", 400)
        touch(tab, "touchEnd")
        tab.wait_until(f"{SHOWN} != {before!r}")
