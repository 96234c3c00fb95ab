#!/usr/bin/env -S python3 -B
"""A finger sets a slider by going sideways, and a swipe that scrolls never changes the garden."""
import unittest

from hands import DIRECTION, REDO, STORM, STRENGTH, UNDO, VOLUME, PageTest

SLIDERS = [STORM, STRENGTH, DIRECTION, VOLUME]


class SlidersTest(PageTest):
    def open_with_something_to_redo(self):
        page = self.open(390, 844, is_phone=True)
        page.run("press", "Erase")
        page.swipe(page.on_field(205, 130), 0, 0)
        page.run("press", "Undo")
        return page

    def test_a_swipe_that_starts_on_a_slider_only_scrolls(self):
        page = self.open_with_something_to_redo()
        for slider in SLIDERS:
            for is_on_thumb in [False, True]:
                page.run("scrollToMiddleOf", slider)
                before = page.scroll()
                start = page.on_thumb(slider) if is_on_thumb else page.on(slider, 0.08, 0.5)
                page.swipe(start, 0, 200 if before > 0 else -200)
                self.assertEqual([page.value(it) for it in SLIDERS], ["100", "4", "100", "80"])
                self.assertEqual((page.is_enabled(UNDO), page.is_enabled(REDO)), (False, True))
                self.assertNotEqual(page.scroll(), before)

        page.run("scrollToMiddleOf", STORM)
        thumb = page.on_thumb(STORM)
        page.swipe(thumb, page.on(STORM, 0, 0)[0] - thumb[0], 0)
        self.assertEqual(page.value(STORM), "0")
        page.run("press", "Undo")
        self.assertEqual((page.value(STORM), page.is_enabled(UNDO)), ("100", False))


if __name__ == "__main__":
    unittest.main()
