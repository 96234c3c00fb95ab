#!/usr/bin/env -S python3 -B
"""A finger can always scroll the page, and a swipe that scrolls never changes the garden."""
import unittest

from hands import UNDO, PageTest


class SwipingTest(PageTest):
    def test_a_phone_that_is_held_sideways_scrolls_past_the_field_and_back(self):
        for width, height in [(844, 390), (844, 340), (667, 375)]:
            with self.subTest(width=width, height=height):
                page = self.open(width, height, is_phone=True)
                for goal, start, down in [(".chains li:last-child", height - 20, -150), (UNDO, 20, 150)]:
                    while not page.is_in_view(goal):
                        before = page.scroll()
                        page.swipe((22, start), 0, down)
                        self.assertNotEqual(page.scroll(), before)
                self.assertFalse(page.is_enabled(UNDO))

                page.run("scrollToMiddleOf", "#field")
                self.assertTrue(page.is_in_view("#field"))
                start, end = page.on_field(315, 240), page.on_field(425, 240)
                page.swipe(start, end[0] - start[0], 0)
                self.assertEqual(page.run("count", "[data-chain=primrose] .panel"), 2)


if __name__ == "__main__":
    unittest.main()
