#!/usr/bin/env -S python3 -B
"""A drag ends even if its release is lost, and a mouse with no button down never changes the garden."""
import itertools
import random
import time
import unittest

from hands import CUMULUS, DIRECTION, REDO, STORM, STRENGTH, UNDO, VOLUME, PageTest

TOOLS = ["Wire", "Bypass", "Panel", "Haze", "Cumulus", "Storm", "Erase", "Carry"]
CONTROLS = [".vane", STRENGTH, DIRECTION, STORM, VOLUME]


class HoveringTest(PageTest):
    def assert_panels(self, page, count):
        self.assertEqual(page.run("count", ".panel"), count)
        self.assertEqual(len(page.run("saved")["garden"]["farm"]["panels"]), count)

    def test_the_eraser_stops_where_the_button_was_last_down(self):
        page = self.open()
        page.run("press", "Erase")
        page.hold(page.on_field(205, 130), page.on_field(205, 130))
        for place in [(315, 130), (755, 130), (865, 350), (425, 350)]:
            page.hover(page.on_field(*place))
        self.assert_panels(page, 25)
        self.assertTrue(page.is_enabled(UNDO))
        page.click(page.on_field(425, 350))
        self.assert_panels(page, 24)
        for count in [25, 26]:
            page.run("press", "Undo")
            self.assert_panels(page, count)

    def test_a_wire_stops_where_the_button_was_last_down(self):
        page = self.open()
        page.hold(page.on_field(315, 240), page.on_field(425, 240))
        page.hover(page.on_field(865, 240))
        self.assertEqual(page.run("count", "[data-chain=primrose] .panel"), 2)
        self.assert_panels(page, 28)

    def test_the_vane_stays_where_the_button_was_last_down(self):
        page = self.open()
        left = page.on(".vane", 0.1, 0.5)
        page.hold(left, left)
        page.run("press", "Haze")
        page.click(page.on_field(645, 240))
        time.sleep(3)
        page.hover(page.on(".vane", 0.5, 0.9))
        self.assertEqual(page.value(DIRECTION), "270")
        page.run("press", "Undo")
        page.hover(page.on(".vane", 0.5, 0.1))
        self.assertEqual((page.value(DIRECTION), page.run("count", ".veil.haze")), ("270", 1))
        self.assertTrue(page.is_enabled(REDO))
        page.run("press", "Redo")
        self.assertEqual((page.value(DIRECTION), page.run("count", ".veil.haze")), ("270", 2))

    def test_undo_reaches_the_setting_that_was_let_go_of(self):
        for control, slider, dragged, raised in [
            (STRENGTH, STRENGTH, ["0", "100", "100"], ["1", "100", "100"]),
            (".vane", STRENGTH, ["4", "270", "100"], ["5", "270", "100"]),
            (CUMULUS, CUMULUS, ["4", "100", "0"], ["4", "100", "5"]),
        ]:
            with self.subTest(control=control):
                page = self.open()
                edge = page.on(control, 0.02, 0.5)
                page.hold(edge, edge)
                page.hover((1, 1))
                time.sleep(2.5)
                page.raise_by_key(slider)
                self.assertEqual([page.value(it) for it in [STRENGTH, DIRECTION, CUMULUS]], raised)
                page.run("press", "Undo")
                self.assertEqual([page.value(it) for it in [STRENGTH, DIRECTION, CUMULUS]], dragged)

    def test_a_press_that_follows_a_lost_release_at_once_begins_a_new_drag(self):
        page = self.open()
        page.run("press", "Erase")
        page.hold(page.on_field(205, 130), page.on_field(205, 130))
        page.mouse("mousePressed", page.on_field(755, 130), button="left", clickCount=1)
        page.let_go(page.on_field(755, 130))
        self.assert_panels(page, 24)
        page.run("press", "Undo")
        self.assert_panels(page, 25)

    def test_a_drag_outlasts_a_turn_of_the_wheel(self):
        page = self.open(800, 600)
        page.hold(page.on_field(315, 240), page.on_field(425, 240))
        page.mouse("mouseWheel", page.on_field(425, 240), deltaX=0, deltaY=10, buttons=1)
        self.wait_until(lambda: page.scroll() >= 10)
        page.mouse("mouseMoved", page.on_field(535, 240), button="left", buttons=1)
        page.let_go(page.on_field(535, 240))
        self.assert_panels(page, 29)

    def test_losing_a_release_is_the_same_as_letting_go(self):
        """Two pages get the same drags, and only one hears their releases."""
        draw = random.Random(1)
        heard, lost = self.open(), self.open()

        def anywhere(selector):
            return heard.on(selector, draw.uniform(0.2, 0.8), draw.uniform(0.2, 0.8))

        for tool, surface in [(it, "#field") for it in TOOLS] + [("Wire", it) for it in CONTROLS]:
            for moves, goes_to in itertools.product([0, 2], [surface, "h1"]):
                case = f"{tool} on {surface}, {moves} moves, and then to {goes_to}"

                # There's a panel under the storm there, so every tool has something to take.
                start = heard.on_field(645, 570) if surface == "#field" else anywhere(surface)
                drag = [start] + [anywhere(surface) for _ in range(moves)]
                for page in [heard, lost]:
                    page.run("press", tool)
                    page.hold(*drag)
                heard.let_go(drag[-1])
                expected = heard.all_that_is_set()
                for tour in [[goes_to], ["#field", draw.choice(CONTROLS), surface]]:
                    lost.hover(*map(anywhere, tour))
                    self.assertEqual(lost.all_that_is_set(), expected, case)
                for page in [heard, lost]:
                    page.run("press", "Undo")

    def test_a_mouse_that_passes_over_a_finger_leaves_its_drag_alone(self):
        alone, passed = self.open(), self.open()
        for surface in ["#field", *CONTROLS]:
            for page in [alone, passed]:
                page.touch("touchStart", page.on(surface, 0.2, 0.35))
                page.touch("touchMove", page.on(surface, 0.5, 0.35))
            passed.hover(passed.on(surface, 0.3, 0.8), passed.on("h1", 0.5, 0.5))
            self.assertEqual(passed.all_that_is_set(), alone.all_that_is_set(), surface)
            for page in [alone, passed]:
                page.touch("touchMove", page.on(surface, 0.8, 0.35))
                page.touch("touchEnd")
            self.assertEqual(passed.all_that_is_set(), alone.all_that_is_set(), surface)


if __name__ == "__main__":
    unittest.main()
