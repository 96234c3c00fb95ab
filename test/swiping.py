#!/usr/bin/env -S python3 -B
"""A finger can always scroll the page, however the field lies on the screen."""
import random
import unittest

from hands import UNDO, PageTest


class SwipingTest(PageTest):
    def test_a_phone_that_is_held_sideways_scrolls_past_the_field_and_back(self):
        for width, height in [(844, 390), (844, 340), (667, 375)]:
            with self.subTest(width=width, height=height):
                page = self.open(width, height, is_phone=True)
                for goal, start, down in [(".chains li:last-child", height - 20, -150), (UNDO, 20, 150)]:
                    while not page.is_in_view(goal):
                        before = page.scroll()
                        page.swipe((width - 2, start), 0, down)
                        self.assertNotEqual(page.scroll(), before)
                self.assertFalse(page.is_enabled(UNDO))

                page.run("scrollToMiddleOf", "#field")
                self.assertTrue(page.is_in_view("#field"))
                start, end = page.on_field(315, 240), page.on_field(425, 240)
                page.swipe(start, end[0] - start[0], 0)
                self.assertEqual(page.run("count", "[data-chain=primrose] .panel"), 2)

    def test_every_screen_fits_the_field_and_has_44_pixels_that_scroll(self):
        """The strips above and below the field are at their narrowest when it's in the middle."""
        draw = random.Random(1)
        phones = [(568, 320), (667, 375), (844, 340), (844, 390), (900, 412), (932, 430), (932, 280), (320, 568)]
        page = self.open(is_phone=True)
        for width, height in phones + [(draw.randint(320, 1000), draw.randint(240, 560)) for _ in range(12)]:
            with self.subTest(width=width, height=height):
                page.resize(width, height)
                page.run("scrollToMiddleOf", "#field")
                self.assertTrue(page.is_in_view("#field"))
                field = page.run("box", "#field")
                _, strip = max(
                    (field["left"], [(inset, height / 2) for inset in [1, 44]]),
                    (width - field["right"], [(width - inset, height / 2) for inset in [1, 44]]),
                    (height - field["bottom"], [(width / 2, height - inset) for inset in [1, 44]]),
                )
                for start in strip:
                    page.run("scrollToMiddleOf", "#field")
                    before = page.scroll()
                    page.swipe(start, 0, -60)
                    self.assertGreater(page.scroll(), before)


if __name__ == "__main__":
    unittest.main()
