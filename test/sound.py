#!/usr/bin/env -S python3 -B
"""Listens to the built page, from a click on Listen to the samples that reach the speakers.

The pitches are worked out by hand, from the brief's rule that a chain's overtone is its count of
active panels. `stet test --scripts` runs this.
"""
import unittest

from ears import A2, C2, F2, SMALL_STORM, ListeningTest, chain, cloud, level_of, setUpModule


class SoundTest(ListeningTest):
    def test_a_chain_sounds_the_overtone_of_its_length(self):
        row_and_a_bit = chain("poppy", 0, range(10)) + chain("poppy", 1, range(2))
        for length in [1, 2, 7, 12]:
            with self.subTest(length=length):
                self.open(row_and_a_bit[:length])
                self.click("Listen")
                self.assert_notes(length * C2)

    def test_a_bypass_steps_the_tone_down_and_back(self):
        self.open(chain("poppy", 2, range(3, 7), has_bypass=True), [SMALL_STORM])
        self.click("Listen")
        self.assert_notes(4 * C2)
        self.click("Next chord")
        self.assert_notes(3 * C2)
        self.click("Next chord")
        self.assert_notes(4 * C2)

    def test_a_storm_on_a_chain_with_no_bypass_is_a_hole(self):
        self.open(chain("poppy", 2, range(3, 7)), [SMALL_STORM])
        self.click("Listen")
        self.assert_notes(4 * C2)
        self.click("Next chord")
        self.assert_silence()
        self.click("Next chord")
        self.assert_notes(4 * C2)

    def test_nothing_sounds_before_listen_or_after_mute(self):
        self.open(chain("poppy", 2, range(3, 7)))
        self.assertEqual(self.tab.run("listener.read", ".now .notes"), "C4")
        self.assert_silence()
        self.click("Listen")
        self.assert_notes(4 * C2)
        self.click("Mute")
        self.assert_silence()

    def test_listen_wakes_a_sound_that_has_been_put_to_rest(self):
        self.open(chain("poppy", 2, range(3, 7)))
        self.click("Listen")
        self.click("Mute")
        self.tab.run("listener.waitForRest")
        self.click("Listen")
        self.assert_notes(4 * C2)

    def test_chains_sound_together_and_a_hole_takes_only_its_own(self):
        panels = (
            chain("poppy", 0, range(4))
            + chain("marigold", 2, range(3, 7))
            + chain("cornflower", 4, range(2))
        )
        self.open(panels, [SMALL_STORM])
        self.click("Listen")
        self.assert_notes(4 * C2, 4 * F2, 2 * A2)
        self.click("Next chord")
        self.assert_notes(4 * C2, 2 * A2)

    def test_a_chain_follows_its_root_and_stops_when_unwired(self):
        self.open(chain("poppy", 2, range(3)))
        self.click("Listen")
        self.assert_notes(3 * C2)
        self.set("Root of Poppy", "a2")
        self.assert_notes(3 * A2)
        self.click("Unwire Poppy")
        self.assert_silence()

    def test_a_cumulus_is_a_muffled_fade_that_comes_and_goes(self):
        self.open(chain("poppy", 2, range(3, 7)), [cloud("cumulus", 535, 350, radius=40)])
        self.click("Listen")
        shaded, shaded_level = self.assert_notes(4 * C2), self.long_level()
        self.click("Gardens")
        self.click("Clear the sky")
        sunny, sunny_level = self.assert_notes(4 * C2), self.long_level()
        self.assertLess(len(shaded.pitches()), len(sunny.pitches()))

        # A cumulus leaves a fifth of the power, and the gain follows that to the power of 0.7.
        self.assertAlmostEqual(shaded_level / sunny_level, 0.2**0.7, delta=0.05)
        self.click("Undo")
        self.assertAlmostEqual(self.long_level() / shaded_level, 1.0, delta=0.05)

    def test_a_hole_is_sudden_and_leaves_no_oscillator_running(self):
        self.open(chain("poppy", 2, range(3, 7)), [SMALL_STORM])
        self.click("Listen")
        before = self.long_level()
        self.click("Next chord")
        self.assertLess(self.hear(2).level, before / 20, "only an echo should be left")
        self.assert_silence()
        self.tab.run("listener.waitForOscillatorsToEnd")

    def test_a_moved_panel_takes_its_sound_along(self):
        self.open(chain("daisy", 0, [0]))
        self.click("Listen")
        before = self.assert_notes(2 * C2)
        self.click("Panel")
        self.tab.run("listener.dragRight", 9)
        after = self.assert_notes(2 * C2)
        self.assertGreater(level_of(before.left), 2 * level_of(before.right))
        self.assertGreater(level_of(after.right), 2 * level_of(after.left))

    def test_chains_on_one_note_add_up_and_each_is_heard_from_its_own_side(self):
        self.open(chain("poppy", 2, range(2)) + chain("mint", 2, range(8, 10)))
        self.click("Listen")
        both = self.long_level()
        self.click("Unwire Mint")
        self.assertLess(self.long_level(), 0.9 * both)
        poppy = self.assert_notes(2 * C2)
        self.assertGreater(level_of(poppy.left), 2 * level_of(poppy.right))
        self.click("Undo")
        self.click("Unwire Poppy")
        mint = self.assert_notes(2 * C2)
        self.assertGreater(level_of(mint.right), 2 * level_of(mint.left))

    def test_the_volume_slider_scales_the_sound(self):
        self.open(chain("poppy", 2, range(3, 7)))
        self.click("Listen")
        self.set("Volume", 100)
        full = self.long_level()
        self.set("Volume", 50)
        self.assertAlmostEqual(self.long_level() / full, 0.25, delta=0.02)
        self.set("Volume", 0)
        self.assert_silence()

    def test_a_full_field_at_full_volume_does_not_clip(self):
        flowers = "poppy marigold cornflower lavender mint foxglove primrose daisy".split()
        panels = []
        for i in range(50):
            panels += chain(flowers[i * 8 // 50], i % 5, [i // 5])
        self.open(panels)

        # Of the ten roots, this one peaks highest.
        for flower in flowers:
            self.set(f"Root of {flower.title()}", "f1")
        self.set("Volume", 100)
        self.click("Listen")
        self.assertEqual(self.tab.run("listener.read", ".now .power"), "5,000 W of 5,000")
        peak = max(self.hear(1).peak for _ in range(30))
        self.assertTrue(0.5 < peak < 1.0, f"it peaks at {peak}")

    def test_a_browser_with_no_web_audio_says_so(self):
        self.open(chain("poppy", 2, range(3, 7)), script="delete window.AudioContext")
        self.click("Listen")
        self.assertIn("This browser can't make sound.", self.tab.run("listener.read", "body"))


if __name__ == "__main__":
    unittest.main()
