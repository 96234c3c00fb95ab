#!/usr/bin/env -S python3 -B
"""A mouse with no button down never changes the garden, even if the page missed its release."""
import time
import unittest

from hands import DIRECTION, REDO, UNDO, PageTest


class HoveringTest(PageTest):
    def assert_panels(self, page, count):
        self.assertEqual(page.run("count", ".panel"), count)
        self.assertEqual(len(page.run("saved")["garden"]["farm"]["panels"]), count)

    def test_the_eraser_stops_where_the_button_was_last_down(self):
        page = self.open()
        page.run("press", "Erase")
        page.hold(page.on_field(205, 130), page.on_field(205, 130))
        for place in [(315, 130), (755, 130), (865, 350), (425, 350)]:
            page.hover(page.on_field(*place))
        self.assert_panels(page, 25)
        self.assertTrue(page.is_enabled(UNDO))
        page.click(page.on_field(425, 350))
        self.assert_panels(page, 24)
        for count in [25, 26]:
            page.run("press", "Undo")
            self.assert_panels(page, count)

    def test_a_wire_stops_where_the_button_was_last_down(self):
        page = self.open()
        page.hold(page.on_field(315, 240), page.on_field(425, 240))
        page.hover(page.on_field(865, 240))
        self.assertEqual(page.run("count", "[data-chain=primrose] .panel"), 2)
        self.assert_panels(page, 28)

    def test_the_vane_stays_where_the_button_was_last_down(self):
        page = self.open()
        left = page.on(".vane", 0.1, 0.5)
        page.hold(left, left)
        page.run("press", "Haze")
        page.click(page.on_field(645, 240))
        time.sleep(3)
        page.hover(page.on(".vane", 0.5, 0.9))
        self.assertEqual(page.value(DIRECTION), "270")
        page.run("press", "Undo")
        page.hover(page.on(".vane", 0.5, 0.1))
        self.assertEqual((page.value(DIRECTION), page.run("count", ".veil.haze")), ("270", 1))
        self.assertTrue(page.is_enabled(REDO))
        page.run("press", "Redo")
        self.assertEqual((page.value(DIRECTION), page.run("count", ".veil.haze")), ("270", 2))


if __name__ == "__main__":
    unittest.main()
