"""Opens a garden in the built page, and measures what it gives the speakers."""
import array
import base64
import cmath
import json
import math
import os
import pathlib
import unittest

from chromium import Chromium, Tab

LISTENER = pathlib.Path(__file__).with_name("listener.js").read_text()

C2 = 65.406
F2 = C2 * 4 / 3
A2 = C2 * 5 / 3

# An old note's echo has died away by then.
SETTLING_SECONDS = 5


def setUpModule():
    global browser
    browser = Chromium(os.environ["SITE"])
    unittest.addModuleCleanup(browser.close)


def fourier(samples):
    if len(samples) == 1:
        return samples
    even, odd = fourier(samples[::2]), fourier(samples[1::2])
    turn = -2j * math.pi / len(samples)
    odd = [cmath.exp(turn * i) * value for i, value in enumerate(odd)]
    return [a + b for a, b in zip(even, odd)] + [a - b for a, b in zip(even, odd)]


def level_of(samples):
    return math.sqrt(sum(sample**2 for sample in samples) / len(samples))


class Sound:
    """One second of sound, so its spectrum has an item for each hertz."""

    def __init__(self, left, right):
        self.left, self.right = left, right
        self.peak = max(map(abs, left + right))
        self.level = level_of(left + right)

    def is_silent(self):
        return self.peak < 0.0001

    def pitches(self):
        """Each frequency that stands out, from low to high, down to 40 dB below the loudest."""
        count = len(self.left)
        window = [math.sin(math.pi * i / count) ** 2 for i in range(count)]
        sides = [fourier([a * b for a, b in zip(side, window)]) for side in (self.left, self.right)]
        spectrum = [math.hypot(abs(left), abs(right)) for left, right in zip(*sides)][: count // 2]
        faintest = max(spectrum) / 100
        return [
            hertz
            for hertz, strength in enumerate(spectrum)
            if strength > faintest and strength == max(spectrum[max(hertz - 5, 0) : hertz + 6])
        ]


def is_overtone(hertz, note, number):
    # A hum is detuned by up to about a hertz, to make it shimmer.
    return abs(hertz - note * number) <= 0.5 + 1.2 * number


def chain(flower, row, columns, has_bypass=False):
    return [
        {"plot": {"column": column, "row": row}, "has_bypass": has_bypass, "chain": flower}
        for column in columns
    ]


def cloud(kind, x, y, radius):
    return {"kind": kind, "puffs": [{"center": {"x": x, "y": y}, "radius": radius}]}


# This is upwind of the middle row. It's narrower than a plot, so it covers one panel at a time.
SMALL_STORM = cloud("storm", 100, 350, radius=40)


class ListeningTest(unittest.TestCase):
    def open(self, panels, clouds=(), script=""):
        wind = {"heading": 90, "strength": 10}
        garden = {"farm": {"panels": panels, "roots": []}, "clouds": clouds, "wind": wind}
        saved = json.dumps({"garden": garden, "drift": {"x": 0, "y": 0}})
        self.tab = Tab(browser, f"{LISTENER}; {script}; localStorage.garden = {json.dumps(saved)}")
        self.addCleanup(self.tab.close)

    def click(self, name):
        self.tab.run("listener.click", name)

    def set(self, name, value):
        self.tab.run("listener.set", name, value)

    def hear(self, seconds=SETTLING_SECONDS):
        sides = self.tab.run("listener.hear", seconds)
        return Sound(*(array.array("f", base64.b64decode(side)) for side in sides))

    def long_level(self):
        """The level over enough time to even out a hum's shimmer."""
        self.hear()
        return level_of([self.hear(1).level for _ in range(9)])

    def assert_notes(self, *notes):
        """Each of these notes is heard, and nothing else but their partials."""
        sound = self.hear()
        self.assertGreater(sound.level, 0.005, "it's too quiet to hear")
        heard = sound.pitches()
        for note in notes:
            is_heard = any(is_overtone(hertz, note, 1) for hertz in heard)
            self.assertTrue(is_heard, f"{note:.1f} Hz isn't among {heard}")
        for hertz in heard:
            is_wanted = any(is_overtone(hertz, note, round(hertz / note)) for note in notes)
            self.assertTrue(is_wanted, f"{hertz} Hz doesn't belong to {notes}")
        return sound

    def assert_silence(self):
        sound = self.hear()
        self.assertTrue(sound.is_silent(), f"it still reaches {sound.peak}")
