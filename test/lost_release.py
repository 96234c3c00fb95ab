#!/usr/bin/env -S python3 -B
"""Lets go of the wind's controls and a pace without telling the page, as when a menu takes the release."""
import os
import time
import unittest

from chromium import Chromium, Tab

HELPERS = """
const sleep = milliseconds => new Promise(wake => setTimeout(wake, milliseconds));
const sliders = () => [...document.querySelectorAll(".wind input")];

function wind() { return sliders().map(slider => slider.value).join(" at "); }

function pace() { return document.querySelector(".clouds li input").value; }

function focusOn(selector) { document.querySelector(selector).focus(); }

async function leftEdgeOf(selector) {
  while (!document.querySelector(selector)) await sleep(50);
  document.querySelector(selector).scrollIntoView({ block: "center" });
  const box = document.querySelector(selector).getBoundingClientRect();
  return { x: box.x + 4, y: box.y + box.height / 2 };
}

async function undo() {
  document.querySelector("[aria-label=Undo]").click();
  await new Promise(requestAnimationFrame);
}
"""


class LostReleaseTest(unittest.TestCase):
    def test_undo_reaches_the_setting_that_was_let_go_of(self):
        browser = Chromium(os.environ["SITE"])
        self.addCleanup(browser.close)
        for control, slider, setting, dragged, raised in [
            (".wind input", ".wind input", "wind", "0 at 100", "1 at 100"),
            (".vane", ".wind input", "wind", "4 at 270", "5 at 270"),
            (".clouds li input", ".clouds li input", "pace", "0", "5"),
        ]:
            with self.subTest(control=control):
                tab = Tab(browser, HELPERS)
                edge = tab.run("leftEdgeOf", control)
                mouse = "Input.dispatchMouseEvent"
                tab.call(mouse, type="mousePressed", button="left", clickCount=1, **edge)
                tab.call(mouse, type="mouseMoved", button="left", buttons=1, **edge)
                tab.call(mouse, type="mouseMoved", buttons=0, x=1, y=1)
                time.sleep(2.5)

                tab.run("focusOn", slider)
                tab.call("Input.dispatchKeyEvent", type="keyDown", key="ArrowRight", windowsVirtualKeyCode=39)
                self.assertEqual(tab.run(setting), raised)
                tab.run("undo")
                self.assertEqual(tab.run(setting), dragged)
                tab.close()


if __name__ == "__main__":
    unittest.main()
