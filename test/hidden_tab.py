#!/usr/bin/env -S python3 -B
"""Listens to the built page while its timers are held up, as a hidden tab's are."""
import unittest

from ears import C2, SMALL_STORM, ListeningTest, chain, cloud, setUpModule


class HiddenTabTest(ListeningTest):
    def test_a_storm_comes_on_time_when_timers_are_slowed_as_in_a_hidden_tab(self):
        # It goes 60 units a second, and is over the first panel from about 6.6 seconds to 7.9.
        self.open(chain("poppy", 2, range(3, 7), has_bypass=True), [SMALL_STORM])
        self.click("Listen")
        self.click("Resume")
        for _ in range(6):
            self.tab.run("listener.stall", 1000)
        self.assert_notes(4 * C2)
        self.tab.run("listener.stall", 1000)
        self.assert_notes(3 * C2)

    def test_a_hole_ends_in_a_hidden_tab_whose_timers_run_once_a_minute(self):
        self.open(chain("poppy", 2, range(3, 7)), [SMALL_STORM])
        self.click("Listen")
        self.click("Next chord")
        self.assert_silence()
        self.click("Resume")
        self.tab.run("listener.hearHidden", 10, 60)
        self.assert_notes(4 * C2)

    def test_the_music_keeps_time_however_seldom_the_timers_run(self):
        # The storm touches the panel from 3.9 s to 10.6, and blacks it out from 4.7 to 9.9.
        # It comes round every 23⅓. The seconds that are left out have its edges and the echoes.
        lit = [*range(4), *range(12, 27), *range(36, 50)]
        dark = [7, 8, 31, 32]
        for period in [1, 3, 20, 60]:
            with self.subTest(period=period):
                self.open(chain("daisy", 2, [3]), [cloud("storm", 100, 350, radius=200)])
                self.click("Listen")
                self.click("Resume")
                peaks = self.tab.run("listener.hearHidden", 50, period)
                self.assertEqual([it for it in lit + dark if peaks[it] > max(peaks) / 20], lit)


if __name__ == "__main__":
    unittest.main()
