import test_tabs { BrowserTab, css, wait }
import ./cloud { Cloud }
import ./farm { Farm }
import ./field { Point }
import ./garden { Garden }
import ./helpers { open_garden, storm_at, three_chains }

with test_tabs

fn now_playing(tab: BrowserTab) -> List<Text> { tab.texts(css(".now p")) }

fn chains(tab: BrowserTab) -> List<Text> { tab.texts(css(".chains .about")) }

test "in the sun, each chain plays the overtone of its length, and their power adds up" {
  tab = open_garden(Garden { farm: three_chains() })
  expect chains(tab) == [
    "Poppy C4 400 W · full sun",
    "Marigold C4 300 W · full sun",
    "Cornflower A3 200 W · full sun",
  ]
  expect now_playing(tab) == ["A·C", "900 W of 900", "A3 C4"]
}

test "one storm steps a chain with bypasses down, and silences one without" {
  tab = open_garden(storm_at(535))
  expect chains(tab) == [
    "Poppy G3 300 W · 1 bypassed",
    "Marigold 0 W · blacked out",
    "Cornflower A3 200 W · full sun",
  ]
  expect now_playing(tab) == ["G·A", "500 W of 900", "G3 A3"]
}

test "the field shows which panel is bypassed, and a petal for each that's active" {
  tab = open_garden(storm_at(645))
  expect tab.attribute(css(".panel.bypassed"), "data-plot") == "4,1"
  expect tab.texts(css("#field .blossom")) == ["3", "3", "2"]
  expect tab.count(css("#field .petals ellipse")) == 8 and tab.count(css("#field .silent")) == 1
}

test "a haze dims a chain without changing its note" {
  haze = Cloud(:haze, Point { x: 205, y: 570 })
  tab = open_garden(Garden { farm: three_chains(), clouds: [haze] })
  expect chains(tab)[2] == "Cornflower A3 120 W · dimmed"
}

test "the meter shows each chain's share of full sun" {
  var garden = storm_at(535)
  garden.add_cloud(Cloud(:haze, Point { x: 205, y: 570 }))
  tab = open_garden(garden)
  whole = tab.bounding_box(css(".meter")).width
  for (position, watts) in [(1, 300.0), (3, 120.0)] {
    part = tab.bounding_box(css(".meter span:nth-child({position})"))
    expect part.width.is_near(whole * watts / 900.0, 0.5)
  }
}

test "the readings follow the clouds" {
  set_time_limit(120s)
  tab = open_garden(storm_at(460))
  expect now_playing(tab)[1] == "900 W of 900"
  wait(8s)
  expect now_playing(tab)[1] == "500 W of 900"
}

test "a chain can be given bypasses, lose them, be retuned and be unwired" {
  tab = open_garden(storm_at(535))
  tab.click("Bypasses on all of Marigold")
  tab.click("Bypasses on all of Poppy")
  tab.type("Root of Marigold", "G2")
  expect chains(tab)[..2] == ["Poppy 0 W · blacked out", "Marigold G3 200 W · 1 bypassed"]
  tab.click("Unwire Poppy")
  expect chains(tab).size == 2 and tab.count(css(".panel.loose")) == 4
  expect now_playing(tab)[1] == "400 W of 500"
  tab.click("Undo")
  tab.click("Undo")
  expect tab.value("Root of Marigold") == "f2"
}

test "an empty field is silent, and says how to begin" {
  tab = open_garden(Garden { farm: Farm() })
  expect now_playing(tab)[..2] == ["Silence", "0 W of 0"]
  expect tab.is_visible("Nothing is wired yet. Choose Wire, and drag across a few plots.")
}
