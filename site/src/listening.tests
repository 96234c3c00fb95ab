import test_tabs { css, wait }
import ./garden { Garden }
import ./helpers { open_garden, over_poppy, storm_at, three_chains, two_storms }
import ./voice { Voice }

type FakeSpeaker { has_sound: Bool = true }

FakeSpeaker is Speaker {
  fn wake(self) -> Bool { @has_sound }
  fn play(self, _voices: [Voice], _volume: F64) {}
  fn rest(self) {}

  // It has no clock of its own. test/hidden_tab.py tries the real one's.
  fn wait(self, _time: Duration) -> Speaker.wait { :canceled }
}

fn heard() -> List<Voice> {
  last = Speaker.play.calls.last() else return []
  last.args.voices
}

fn pitches() -> List<Text> {
  heard().map(it => "{it.flower.label} {it.hertz.to_fixed(1)}")
}

test "nothing sounds until Listen, or after Mute" with test_tabs, Speaker = FakeSpeaker {} {
  set_time_limit(120s)
  tab = open_garden(Garden { farm: three_chains() })
  wait(1s)
  expect heard().is_empty() and Speaker.wake.calls.is_empty()
  tab.click("Listen")
  expect pitches() == ["Poppy 261.6", "Marigold 261.6", "Cornflower 218.0"]
  tab.click("Mute")
  expect heard().is_empty()
  wait(6s)
  expect Speaker.rest.calls.size == 1
}

test "a quick Mute and Listen doesn't put the sound to rest later"
    with test_tabs, Speaker = FakeSpeaker {} {
  set_time_limit(120s)
  tab = open_garden(Garden { farm: three_chains() })
  tab.click("Listen")
  tab.click("Mute")
  tab.click("Listen")
  wait(10s)
  expect Speaker.rest.calls.is_empty() and heard().size == 3
}

test "a storm is heard as a step and a hole, even in a hidden tab"
    with test_tabs, Speaker = FakeSpeaker {} {
  set_time_limit(120s)
  tab = open_garden(storm_at(460))
  tab.click("Listen")
  gain_in_sun = heard()[0].gain
  tab.hide()
  wait(8s)
  expect pitches() == ["Poppy 196.2", "Cornflower 218.0"]
  expect heard()[0].gain < gain_in_sun
}

test "a step is heard even when no chain starts or stops" with test_tabs, Speaker = FakeSpeaker {} {
  set_time_limit(120s)
  var garden = storm_at(460)
  garden.farm.set_chain_bypasses(:marigold, true)
  tab = open_garden(garden)
  tab.click("Listen")
  wait(8s)
  expect pitches() == ["Poppy 196.2", "Marigold 174.4", "Cornflower 218.0"]
}

test "a cloud is heard as it's carried" with test_tabs, Speaker = FakeSpeaker {} {
  tab = open_garden(two_storms())
  tab.click("Listen")
  tab.click("Carry")
  tab.focus(css("#field"))
  tab.key_down("space")
  expect pitches() == ["Poppy 261.6", "Marigold 348.8"]
  for _ in 0..3 { tab.press("right") }
  expect pitches() == ["Poppy 196.2", "Marigold 348.8"]
}

test "a chain is heard from its side, at the chosen volume"
    with test_tabs, Speaker = FakeSpeaker {} {
  tab = open_garden(Garden { farm: three_chains() })
  tab.click("Listen")
  tab.type("Volume", "50")
  expect heard().map(it => it.pan.to_fixed(2)) == ["0.00", "-0.08", "-0.63"]
  expect Speaker.play.calls.last()?.args.volume == 0.25
}

test "a browser with no sound says so" with test_tabs, Speaker = FakeSpeaker { has_sound: false } {
  tab = open_garden(Garden { farm: three_chains() })
  tab.click("Listen")
  expect tab.is_visible("This browser can't make sound.") and tab.is_visible("Listen")
}

test "the real synthesizer gets through a step, a hole and a restart" with test_tabs {
  set_time_limit(120s)
  tab = open_garden(storm_at(485))
  tab.click("Listen")
  wait(3s)
  tab.click("Mute")
  tab.click("Listen")
  expect tab.is_visible("Mute")
}

test "Blend is heard at once" with test_tabs, Speaker = FakeSpeaker {} {
  tab = open_garden(over_poppy([:cumulus, :cumulus, :cumulus]))
  tab.click("Pause")
  tab.click("Listen")
  expect pitches() == ["Marigold 174.4"]
  tab.click("Blend")
  expect pitches() == ["Poppy 261.6", "Marigold 174.4"]
}
