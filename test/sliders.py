#!/usr/bin/env -S python3 -B
"""A finger sets a slider by going sideways, and a swipe that scrolls never changes the garden."""
import random
import time
import unittest

from hands import DIRECTION, REDO, STORM, STRENGTH, UNDO, VOLUME, PageTest

SLIDERS = [STORM, STRENGTH, DIRECTION, VOLUME]


class SlidersTest(PageTest):
    def open_with_something_to_redo(self):
        page = self.open(390, 844, is_phone=True)
        page.run("press", "Erase")
        page.swipe(page.on_field(205, 130), 0, 0)
        page.run("press", "Undo")
        return page

    def test_a_swipe_that_starts_on_a_slider_only_scrolls(self):
        page = self.open_with_something_to_redo()
        for slider in SLIDERS:
            for is_on_thumb in [False, True]:
                page.run("scrollToMiddleOf", slider)
                before = page.scroll()
                start = page.on_thumb(slider) if is_on_thumb else page.on(slider, 0.08, 0.5)
                page.swipe(start, 0, 200 if before > 0 else -200)
                self.assertEqual([page.value(it) for it in SLIDERS], ["100", "4", "100", "80"])
                self.assertEqual((page.is_enabled(UNDO), page.is_enabled(REDO)), (False, True))
                self.assertNotEqual(page.scroll(), before)

        page.run("scrollToMiddleOf", STORM)
        thumb = page.on_thumb(STORM)
        page.swipe(thumb, page.on(STORM, 0, 0)[0] - thumb[0], 0)
        self.assertEqual(page.value(STORM), "0")
        page.run("press", "Undo")
        self.assertEqual((page.value(STORM), page.is_enabled(UNDO)), ("100", False))

    def test_no_swipe_that_scrolls_changes_anything(self):
        """Each wavers at first, leans by up to 45 degrees, and may then turn sideways."""
        draw = random.Random(1)
        page = self.open_with_something_to_redo()
        others = [".blend", ".forecast .window", ".chains select", ".chains button"]
        steep = [(it, lean) for it in SLIDERS for lean in [-0.9, 0.7, -0.3]] + [(it, 0) for it in others]
        for control, lean in steep + [(it, lean) for it in SLIDERS for lean in [1, -1]]:
            page.run("scrollToMiddleOf", control)
            scroll = page.scroll()
            before = page.all_that_is_set(), page.is_enabled(UNDO), page.is_enabled(REDO)
            down = 20 if scroll > 0 else -20
            start = page.on(control, draw.uniform(0.2, 0.8), 0.5)
            waver = [(draw.randint(-9, 9), draw.randint(-3, 3))]
            way = [(lean * down * step, down * step) for step in [1, 2, 3]]
            page.trace(start, waver + way + [(draw.randint(-70, 70), 3 * down)])

            # At just 45 degrees, the browser may take it for a drag.
            if abs(lean) == 1 and page.scroll() == scroll:
                continue
            case = f"{control} from {start}, by {waver + way}"
            self.assertNotEqual(page.scroll(), scroll, case)
            self.assertEqual((page.all_that_is_set(), page.is_enabled(UNDO), page.is_enabled(REDO)), before, case)

    def test_a_second_finger_that_lands_on_a_slider_while_the_page_scrolls_leaves_it_alone(self):
        page = self.open(390, 844, is_phone=True)
        page.run("scrollToMiddleOf", STORM)
        x, y = page.on(STORM, 0.08, 0.5)
        page.touch("touchStart", (2, y))
        for down in [20, 40]:
            page.touch("touchMove", (2, y + down))
        time.sleep(0.15)
        x, lowered = page.on(STORM, 0.08, 0.5)
        self.assertGreater(lowered, y)
        page.touch("touchStart", (2, y + 40), (x, lowered))
        page.touch("touchMove", (2, y + 40), (x + 40, lowered))
        page.touch("touchEnd")
        self.assertEqual((page.value(STORM), page.run("saved")), ("100", None))

    def test_a_swipe_from_blend_does_not_both_scroll_and_turn_it_in_the_middle_of_a_drag(self):
        page = self.open(390, 844, is_phone=True)
        page.run("focusOn", "#field")
        page.call("Input.dispatchKeyEvent", type="keyDown", key=" ")
        page.run("scrollToMiddleOf", ".blend")
        scroll = page.scroll()
        page.swipe(page.on(".blend", 0.5, 0.5), 0, 100)
        self.assertFalse(page.scroll() != scroll and page.run("property", ".blend input", "checked"))

    def test_a_finger_that_goes_sideways_sets_each_slider_before_it_lifts(self):
        page = self.open(390, 844, is_phone=True)
        for slider in SLIDERS:
            page.run("scrollToMiddleOf", slider)
            x, y = page.on_thumb(slider)
            before = page.value(slider)
            page.touch("touchStart", (x - 6, y))
            self.assertEqual(page.value(slider), before)
            page.touch("touchMove", (x - 26, y + 5))
            page.touch("touchMove", (page.on(slider, 0, 0)[0], y + 30))
            self.assertEqual(page.value(slider), "0")
            page.touch("touchMove", (page.on(slider, 1, 0)[0], y - 200))
            page.touch("touchEnd")
            self.assertEqual(page.value(slider), page.run("property", slider, "max"))

    def test_a_tap_counts_when_it_lifts_and_a_swipe_from_the_vane_turns_the_wind(self):
        page = self.open(390, 844, is_phone=True)
        page.run("scrollToMiddleOf", STORM)
        page.touch("touchStart", page.on(STORM, 0.01, 0.5))
        self.assertEqual((page.value(STORM), page.is_enabled(UNDO)), ("100", False))
        page.touch("touchEnd")
        self.assertEqual((page.value(STORM), page.is_enabled(UNDO)), ("0", True))

        page.run("scrollToMiddleOf", ".vane")
        before = page.scroll()
        page.swipe(page.on(".vane", 0.5, 0.75), 0, -150)
        self.assertEqual((page.value(DIRECTION), page.scroll()), ("0", before))

    def test_the_keys_and_the_mouse_go_on_from_where_a_swipe_left_a_slider(self):
        page = self.open(390, 844, is_phone=True)
        page.run("scrollToMiddleOf", STORM)
        page.swipe(page.on(STORM, 0.08, 0.5), 0, 100)
        page.raise_by_key(STORM)
        self.assertEqual(page.value(STORM), "105")
        page.click(page.on(STORM, 0.01, 0.5))
        self.assertEqual(page.run("saved")["garden"]["clouds"][1]["pace"], 0)


if __name__ == "__main__":
    unittest.main()
