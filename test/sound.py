#!/usr/bin/env -S python3 -B
"""Listens to the built page, from a click on Listen to the samples that reach the speakers.

The pitches are worked out by hand, from the brief's rule that a chain's overtone is its count of
active panels. `stet test --scripts` runs this.
"""
import cmath
import json
import math
import os
import pathlib
import unittest

from chromium import Chromium, Tab

LISTENER = pathlib.Path(__file__).with_name("listener.js").read_text()

C2 = 65.406
F2 = C2 * 4 / 3
A2 = C2 * 5 / 3

# An old note's echo has died away by then.
SETTLING_SECONDS = 5


def setUpModule():
    global browser
    browser = Chromium(os.environ["SITE"])
    unittest.addModuleCleanup(browser.close)


def fourier(samples):
    if len(samples) == 1:
        return samples
    even, odd = fourier(samples[::2]), fourier(samples[1::2])
    turn = -2j * math.pi / len(samples)
    odd = [cmath.exp(turn * i) * value for i, value in enumerate(odd)]
    return [a + b for a, b in zip(even, odd)] + [a - b for a, b in zip(even, odd)]


def level_of(samples):
    return math.sqrt(sum(sample**2 for sample in samples) / len(samples))


class Sound:
    """One second of sound, so its spectrum has an item for each hertz."""

    def __init__(self, left, right):
        self.left, self.right = left, right
        self.peak = max(map(abs, left + right))
        self.level = level_of(left + right)

    def is_silent(self):
        return self.peak < 0.0001

    def pitches(self):
        """Each frequency that stands out, from low to high, down to 40 dB below the loudest."""
        count = len(self.left)
        window = [math.sin(math.pi * i / count) ** 2 for i in range(count)]
        sides = [fourier([a * b for a, b in zip(side, window)]) for side in (self.left, self.right)]
        spectrum = [math.hypot(abs(left), abs(right)) for left, right in zip(*sides)][: count // 2]
        faintest = max(spectrum) / 100
        return [
            hertz
            for hertz, strength in enumerate(spectrum)
            if strength > faintest and strength == max(spectrum[max(hertz - 5, 0) : hertz + 6])
        ]


def is_overtone(hertz, note, number):
    # A hum is detuned by up to about a hertz, to make it shimmer.
    return abs(hertz - note * number) <= 0.5 + 1.2 * number


def chain(flower, row, columns, has_bypass=False):
    return [
        {"plot": {"column": column, "row": row}, "has_bypass": has_bypass, "chain": flower}
        for column in columns
    ]


def cloud(kind, x, y, radius):
    return {"kind": kind, "puffs": [{"center": {"x": x, "y": y}, "radius": radius}]}


# This is upwind of the middle row. It's narrower than a plot, so it covers one panel at a time.
SMALL_STORM = cloud("storm", 100, 350, radius=40)


class SoundTest(unittest.TestCase):
    def open(self, panels, clouds=(), script=""):
        wind = {"heading": 90, "strength": 10}
        garden = {"farm": {"panels": panels, "roots": []}, "clouds": clouds, "wind": wind}
        saved = json.dumps({"garden": garden, "drift": {"x": 0, "y": 0}})
        self.tab = Tab(browser, f"{LISTENER}; {script}; localStorage.garden = {json.dumps(saved)}")
        self.addCleanup(self.tab.close)

    def click(self, name):
        self.tab.run("listener.click", name)

    def set(self, name, value):
        self.tab.run("listener.set", name, value)

    def hear(self, seconds=SETTLING_SECONDS):
        return Sound(*self.tab.run("listener.hear", seconds))

    def long_level(self):
        """The level over enough time to even out a hum's shimmer."""
        self.hear()
        return level_of([self.hear(1).level for _ in range(9)])

    def assert_notes(self, *notes):
        """Each of these notes is heard, and nothing else but their partials."""
        sound = self.hear()
        self.assertGreater(sound.level, 0.005, "it's too quiet to hear")
        heard = sound.pitches()
        for note in notes:
            is_heard = any(is_overtone(hertz, note, 1) for hertz in heard)
            self.assertTrue(is_heard, f"{note:.1f} Hz isn't among {heard}")
        for hertz in heard:
            is_wanted = any(is_overtone(hertz, note, round(hertz / note)) for note in notes)
            self.assertTrue(is_wanted, f"{hertz} Hz doesn't belong to {notes}")
        return sound

    def assert_silence(self):
        sound = self.hear()
        self.assertTrue(sound.is_silent(), f"it still reaches {sound.peak}")

    def test_a_chain_sounds_the_overtone_of_its_length(self):
        row_and_a_bit = chain("poppy", 0, range(10)) + chain("poppy", 1, range(2))
        for length in [1, 2, 7, 12]:
            with self.subTest(length=length):
                self.open(row_and_a_bit[:length])
                self.click("Listen")
                self.assert_notes(length * C2)

    def test_a_bypass_steps_the_tone_down_and_back(self):
        self.open(chain("poppy", 2, range(3, 7), has_bypass=True), [SMALL_STORM])
        self.click("Listen")
        self.assert_notes(4 * C2)
        self.click("Next chord")
        self.assert_notes(3 * C2)
        self.click("Next chord")
        self.assert_notes(4 * C2)

    def test_a_storm_on_a_chain_with_no_bypass_is_a_hole(self):
        self.open(chain("poppy", 2, range(3, 7)), [SMALL_STORM])
        self.click("Listen")
        self.assert_notes(4 * C2)
        self.click("Next chord")
        self.assert_silence()
        self.click("Next chord")
        self.assert_notes(4 * C2)

    def test_nothing_sounds_before_listen_or_after_mute(self):
        self.open(chain("poppy", 2, range(3, 7)))
        self.assertEqual(self.tab.run("listener.read", ".now .notes"), "C4")
        self.assert_silence()
        self.click("Listen")
        self.assert_notes(4 * C2)
        self.click("Mute")
        self.assert_silence()

    def test_listen_wakes_a_sound_that_has_been_put_to_rest(self):
        self.open(chain("poppy", 2, range(3, 7)))
        self.click("Listen")
        self.click("Mute")
        self.tab.run("listener.waitForRest")
        self.click("Listen")
        self.assert_notes(4 * C2)

    def test_chains_sound_together_and_a_hole_takes_only_its_own(self):
        panels = (
            chain("poppy", 0, range(4))
            + chain("marigold", 2, range(3, 7))
            + chain("cornflower", 4, range(2))
        )
        self.open(panels, [SMALL_STORM])
        self.click("Listen")
        self.assert_notes(4 * C2, 4 * F2, 2 * A2)
        self.click("Next chord")
        self.assert_notes(4 * C2, 2 * A2)

    def test_a_chain_follows_its_root_and_stops_when_unwired(self):
        self.open(chain("poppy", 2, range(3)))
        self.click("Listen")
        self.assert_notes(3 * C2)
        self.set("Root of Poppy", "a2")
        self.assert_notes(3 * A2)
        self.click("Unwire Poppy")
        self.assert_silence()

    def test_a_cumulus_is_a_muffled_fade_that_comes_and_goes(self):
        self.open(chain("poppy", 2, range(3, 7)), [cloud("cumulus", 535, 350, radius=40)])
        self.click("Listen")
        shaded, shaded_level = self.assert_notes(4 * C2), self.long_level()
        self.click("Gardens")
        self.click("Clear the sky")
        sunny, sunny_level = self.assert_notes(4 * C2), self.long_level()
        self.assertLess(len(shaded.pitches()), len(sunny.pitches()))

        # A cumulus leaves a fifth of the power, and the gain follows that to the power of 0.7.
        self.assertAlmostEqual(shaded_level / sunny_level, 0.2**0.7, delta=0.05)
        self.click("Undo")
        self.assertAlmostEqual(self.long_level() / shaded_level, 1.0, delta=0.05)

    def test_a_hole_is_sudden_and_leaves_no_oscillator_running(self):
        self.open(chain("poppy", 2, range(3, 7)), [SMALL_STORM])
        self.click("Listen")
        before = self.long_level()
        self.click("Next chord")
        self.assertLess(self.hear(2).level, before / 20, "only an echo should be left")
        self.assert_silence()
        self.tab.run("listener.waitForOscillatorsToEnd")

    def test_a_storm_comes_on_time_when_timers_are_slowed_as_in_a_hidden_tab(self):
        # It goes 60 units a second, and is over the first panel from about 6.6 seconds to 7.9.
        self.open(chain("poppy", 2, range(3, 7), has_bypass=True), [SMALL_STORM])
        self.click("Listen")
        self.click("Resume")
        for _ in range(6):
            self.tab.run("listener.stall", 1000)
        self.assert_notes(4 * C2)
        self.tab.run("listener.stall", 1000)
        self.assert_notes(3 * C2)

    def test_a_hole_ends_in_a_hidden_tab_whose_timers_run_once_a_minute(self):
        self.open(chain("poppy", 2, range(3, 7)), [SMALL_STORM])
        self.click("Listen")
        self.click("Next chord")
        self.assert_silence()
        self.click("Resume")
        self.tab.run("listener.hearHidden", 10, 60)
        self.assert_notes(4 * C2)

    def test_the_music_keeps_time_however_seldom_the_timers_run(self):
        # The storm touches the panel from 3.9 s to 10.6, and blacks it out from 4.7 to 9.9.
        # It comes round every 23⅓. The seconds that are left out have its edges and the echoes.
        lit = [*range(4), *range(12, 27), *range(36, 50)]
        dark = [7, 8, 31, 32]
        for period in [1, 3, 20, 60]:
            with self.subTest(period=period):
                self.open(chain("daisy", 2, [3]), [cloud("storm", 100, 350, radius=200)])
                self.click("Listen")
                self.click("Resume")
                peaks = self.tab.run("listener.hearHidden", 50, period)
                self.assertEqual([it for it in lit + dark if peaks[it] > max(peaks) / 20], lit)

    def test_a_moved_panel_takes_its_sound_along(self):
        self.open(chain("daisy", 0, [0]))
        self.click("Listen")
        before = self.assert_notes(2 * C2)
        self.click("Panel")
        self.tab.run("listener.dragRight", 9)
        after = self.assert_notes(2 * C2)
        self.assertGreater(level_of(before.left), 2 * level_of(before.right))
        self.assertGreater(level_of(after.right), 2 * level_of(after.left))

    def test_chains_on_one_note_add_up_and_each_is_heard_from_its_own_side(self):
        self.open(chain("poppy", 2, range(2)) + chain("mint", 2, range(8, 10)))
        self.click("Listen")
        both = self.long_level()
        self.click("Unwire Mint")
        self.assertLess(self.long_level(), 0.9 * both)
        poppy = self.assert_notes(2 * C2)
        self.assertGreater(level_of(poppy.left), 2 * level_of(poppy.right))
        self.click("Undo")
        self.click("Unwire Poppy")
        mint = self.assert_notes(2 * C2)
        self.assertGreater(level_of(mint.right), 2 * level_of(mint.left))

    def test_the_volume_slider_scales_the_sound(self):
        self.open(chain("poppy", 2, range(3, 7)))
        self.click("Listen")
        self.set("Volume", 100)
        full = self.long_level()
        self.set("Volume", 50)
        self.assertAlmostEqual(self.long_level() / full, 0.25, delta=0.02)
        self.set("Volume", 0)
        self.assert_silence()

    def test_a_full_field_at_full_volume_does_not_clip(self):
        flowers = "poppy marigold cornflower lavender mint foxglove primrose daisy".split()
        panels = []
        for i in range(50):
            panels += chain(flowers[i * 8 // 50], i % 5, [i // 5])
        self.open(panels)

        # Of the ten roots, this one peaks highest.
        for flower in flowers:
            self.set(f"Root of {flower.title()}", "f1")
        self.set("Volume", 100)
        self.click("Listen")
        self.assertEqual(self.tab.run("listener.read", ".now .power"), "5,000 W of 5,000")
        peak = max(self.hear(1).peak for _ in range(30))
        self.assertTrue(0.5 < peak < 1.0, f"it peaks at {peak}")

    def test_a_browser_with_no_web_audio_says_so(self):
        self.open(chain("poppy", 2, range(3, 7)), script="delete window.AudioContext")
        self.click("Listen")
        self.assertIn("This browser can't make sound.", self.tab.run("listener.read", "body"))


if __name__ == "__main__":
    unittest.main()
