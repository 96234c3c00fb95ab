"""A mouse and fingers on the built page, which can do what a page test's can't."""
import os
import time
import unittest

from chromium import Chromium, Tab

HELPERS = """
const sleep = milliseconds => new Promise(wake => setTimeout(wake, milliseconds));
const frame = () => new Promise(requestAnimationFrame);
const all = selector => [...document.querySelectorAll(selector)];

async function find(selector) {
  while (!document.querySelector(selector)) await sleep(50);
  return document.querySelector(selector);
}

async function box(selector) { return (await find(selector)).getBoundingClientRect().toJSON(); }

async function property(selector, name) { await frame(); return (await find(selector))[name]; }

async function count(selector) { await frame(); return all(selector).length; }

async function saved() { await frame(); return JSON.parse(localStorage.getItem("garden")); }

async function allThatIsSet() {
  const garden = await saved();
  const sliders = all("[type=range]").map(it => it.value);
  return { garden, sliders, drawn: all("#field, .veil").map(it => it.outerHTML) };
}

async function scrollToMiddleOf(selector) {
  (await find(selector)).scrollIntoView({ block: "center" });
  await frame();
  await frame();
}

async function focusOn(selector) { (await find(selector)).focus(); }

async function press(name) {
  await find("#field");
  all("button").find(it => (it.ariaLabel ?? it.textContent) == name).click();
  await frame();
}
"""

UNDO = "[aria-label=Undo]"
REDO = "[aria-label=Redo]"
STRENGTH = ".wind label:nth-of-type(1) input"
DIRECTION = ".wind label:nth-of-type(2) input"
CUMULUS = "[aria-label='Pace of Cumulus 1']"
STORM = "[aria-label='Pace of Storm 2']"
VOLUME = "[aria-label=Volume]"


class Page(Tab):
    """"First light", with the wind paused. Points are in pixels on the screen."""

    def __init__(self, browser, width, height, is_phone):
        super().__init__(browser, HELPERS)
        self.is_phone = is_phone
        self.call("Emulation.setTouchEmulationEnabled", enabled=is_phone, maxTouchPoints=5)
        self.resize(width, height)

    def resize(self, width, height):
        self.width, self.height = width, height
        self.call("Emulation.setDeviceMetricsOverride", width=width, height=height, deviceScaleFactor=1, mobile=self.is_phone)
        self.run("scrollToMiddleOf", "h1")

    def on(self, selector, across, down):
        """The point that's those shares of the way across and down an element."""
        box = self.run("box", selector)
        return box["x"] + across * box["width"], box["y"] + down * box["height"]

    def on_field(self, x, y):
        return self.on("#field", x / 1400, y / 700)

    def on_thumb(self, slider):
        """A thumb is 16 pixels wide."""
        box = self.run("box", slider)
        share = int(self.value(slider)) / int(self.run("property", slider, "max"))
        return box["x"] + 8 + share * (box["width"] - 16), box["y"] + box["height"] / 2

    def value(self, selector):
        return self.run("property", selector, "value")

    def is_enabled(self, selector):
        return not self.run("property", selector, "disabled")

    def scroll(self):
        return self.run("property", "html", "scrollTop")

    def is_in_view(self, selector):
        box = self.run("box", selector)
        return box["top"] >= 0 and box["left"] >= 0 and box["bottom"] <= self.height and box["right"] <= self.width

    def all_that_is_set(self):
        """What's saved, every slider, and what's drawn on the field."""
        return self.run("allThatIsSet")

    def raise_by_key(self, slider):
        self.run("focusOn", slider)
        self.call("Input.dispatchKeyEvent", type="keyDown", key="ArrowRight", windowsVirtualKeyCode=39)

    def mouse(self, kind, point, **details):
        self.call("Input.dispatchMouseEvent", type=kind, x=point[0], y=point[1], **details)

    def hold(self, first, *others):
        """Presses on the first point and drags to the others, without letting go."""
        self.hover(first)
        self.mouse("mousePressed", first, button="left", clickCount=1)
        for point in others:
            self.mouse("mouseMoved", point, button="left", buttons=1)

    def let_go(self, point):
        self.mouse("mouseReleased", point, button="left", clickCount=1)

    def click(self, point):
        self.hold(point)
        self.let_go(point)

    def hover(self, *points):
        """After `hold`, this is a lost release."""
        for point in points:
            self.mouse("mouseMoved", point, buttons=0)

    def touch(self, kind, *points):
        fingertips = [{"x": x, "y": y, "radiusX": 15, "radiusY": 15} for x, y in points]
        self.call("Input.dispatchTouchEvent", type=kind, touchPoints=fingertips)

    def swipe(self, start, across, down):
        self.trace(start, [(across * step / 4, down * step / 4) for step in range(1, 5)])

    def trace(self, start, offsets):
        """The finger rests before it lifts, so there's no flick."""
        self.touch("touchStart", start)
        for across, down in offsets:
            self.touch("touchMove", (start[0] + across, start[1] + down))
        time.sleep(0.15)
        self.touch("touchEnd")


class PageTest(unittest.TestCase):
    @classmethod
    def setUpClass(cls):
        cls.browser = Chromium(os.environ["SITE"])
        cls.addClassCleanup(cls.browser.close)

    def open(self, width=1280, height=800, is_phone=False):
        page = Page(self.browser, width, height, is_phone)
        self.addCleanup(page.close)
        return page

    def wait_until(self, is_so):
        deadline = time.monotonic() + 10
        while not is_so():
            self.assertLess(time.monotonic(), deadline)
