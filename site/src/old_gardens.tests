// What earlier builds of the page wrote and played. All of it was copied from those builds.
import test_tabs { BrowserTab, css, open_blank_tab }
import ./cloud { Cloud }
import ./field { Point }
import ./forecast { Forecast }
import ./helpers { as_it_stands, open_save, rows }
import ./samples { Sample }
import ./wind { Drift }
import ./tone

// This is from before clouds had paces.
const old_save = `{"garden":{"farm":{"panels":[`
  + `{"plot":{"column":3,"row":1},"has_bypass":true,"chain":"poppy"},`
  + `{"plot":{"column":4,"row":1},"has_bypass":true,"chain":"poppy"},`
  + `{"plot":{"column":5,"row":1},"has_bypass":true,"chain":"poppy"},`
  + `{"plot":{"column":6,"row":1},"has_bypass":true,"chain":"poppy"},`
  + `{"plot":{"column":3,"row":2},"has_bypass":false,"chain":"marigold"},`
  + `{"plot":{"column":4,"row":2},"has_bypass":false,"chain":"marigold"},`
  + `{"plot":{"column":5,"row":2},"has_bypass":false,"chain":"marigold"},`
  + `{"plot":{"column":0,"row":4},"has_bypass":false,"chain":"cornflower"},`
  + `{"plot":{"column":1,"row":4},"has_bypass":false,"chain":"cornflower"}],"roots":[]},`
  + `"clouds":[{"kind":"storm","puffs":[{"center":{"x":460,"y":295},"radius":84}]},`
  + `{"kind":"haze","puffs":[{"center":{"x":900,"y":100},"radius":130}]}],`
  + `"wind":{"heading":260,"strength":7}},"drift":{"x":1034879000,"y":602170000}}`

// This was shared from that garden.
const old_link =
  "/#g8ssqdQT5aICUDv3gMBxEKECCEEJQYKLrfiyGF4YxRhUwCEeoQIIQQlBgout-LIZFgICGIKCUxNfe6kD"
    + "Zwdiw83dgt8ndVkDAcA_CQGC3yd1WQQBwD8JAYLfJ3VZBQHAPwkBgt8ndVkGAcA_CQGC3yd1WQMCwAKOAILfJ3VZBALAAo4A"
    + "gt8ndVkFAsACjgCC3yd1WQAEwNKKAILfJ3VZAQTA0ooAYIJdiMr4GQQBBw"

const old_power = "0,20 0,0 54,0 55,0.27 56,2.22 64,2.22 65,3.2 66,6.53 67,6.67 92,6.67 93,6.76 "
  + "94,7.29 95,7.73 96,8.18 97,8.53 98,8.89 99,7.56 100,3.62 101,2.22 102,2.22 103,2.42 104,2.82 "
  + "105,3.11 106,3.02 107,2.93 108,2.84 109,2.76 110,2.93 111,3.11 112,3.29 113,3.16 114,2.89 "
  + "115,3.16 116,3.38 117,3.29 118,3.2 119,3.02 120,3.02 121,3.29 122,3.47 123,3.69 124,3.49 "
  + "125,3.49 126,3.82 127,3.96 128,3.78 129,3.53 130,3.22 131,3.67 132,4.04 133,4.36 134,4.36 "
  + "135,4.09 136,3.76 137,3.36 138,3.29 139,3.22 140,3.16 141,3.02 142,2.89 143,2.69 144,1.98 "
  + "145,1.33 146,0.8 147,0.27 148,0 192,0 192,20"

fn expect_the_old_garden(tab: BrowserTab) {
  tab.click("Pause")
  expect tab.texts(css(".forecast li")).join(" ")
    == "A·C G·A·C A·C G·A·C A·C G·A·C A·C G·A·C A·C G·A·C A·C"
  expect tab.texts(css(".clouds .pace")) == ["100%", "100%"]
  expect as_it_stands(tab).clouds
    == [Cloud(:storm, Point { x: 94, y: 197 }), Cloud(:haze, Point { x: 534, y: 2 })]
}

test "an old save opens with its clouds and its forecast as they were" with test_tabs {
  tab = open_save(old_save)
  expect_the_old_garden(tab)
  expect tab.attribute(css(".total"), "points") == old_power
}

test "an old link opens with its clouds and its forecast as they were" with test_tabs {
  tab = open_blank_tab()
  tab.visit(old_link)
  expect_the_old_garden(tab)
}

// This is from before there was Blend. One cumulus overtakes another, over Poppy.
const paced_save = `{"garden":{"farm":{"panels":[`
  + `{"plot":{"column":2,"row":0},"has_bypass":false,"chain":"poppy"},`
  + `{"plot":{"column":3,"row":0},"has_bypass":false,"chain":"poppy"},`
  + `{"plot":{"column":4,"row":0},"has_bypass":false,"chain":"poppy"},`
  + `{"plot":{"column":5,"row":0},"has_bypass":false,"chain":"poppy"},`
  + `{"plot":{"column":2,"row":3},"has_bypass":true,"chain":"marigold"},`
  + `{"plot":{"column":4,"row":3},"has_bypass":true,"chain":"marigold"}],"roots":[]},`
  + `"clouds":[{"kind":"cumulus","puffs":[{"center":{"x":235,"y":130},"radius":92}],`
  + `"pace":100,"start":{"x":0,"y":0}},`
  + `{"kind":"cumulus","puffs":[{"center":{"x":535,"y":130},"radius":92}],`
  + `"pace":0,"start":{"x":0,"y":0}}],`
  + `"wind":{"heading":90,"strength":5}},"drift":{"x":0,"y":0}}`

// This was shared from that garden.
const paced_link =
  "/#g8ssqdQT5aIEuSJQO_Rh94AYZMA2Q4KLrfiyAAChAghBCUGCi634shjrGIIYXADANkOCi634sgAAoQIIQQlBgout"
    + "-LIZFwIYghhcglMTX3umA2cHYsPN3YLfJ3VZAgDAPwkAgt8ndVkDAMA_CQCC3yd1WQQAwD8JAILfJ3VZBQDAPwkAgt"
    + "8ndVkCA8ACjgGC3yd1WQQDwAKOAWCCXYjK-BhaBQ"

const paced_power = "0,20 0,10.67 27,10.67 28,10.8 29,11.33 30,11.73 31,12.13 32,12.4 33,12.8 "
  + "47,12.8 48,12.4 49,12.13 50,11.73 51,11.33 52,10.8 53,10.67 192,10.67 192,20"

fn expect_the_paced_garden(tab: BrowserTab) {
  expect not tab.is_checked("Blend") and rows(tab) == ["Cumulus 1 100%", "Cumulus 2 0%"]
  expect tab.texts(css(".forecast li")) == ["F fifth"]
  expect tab.attribute(css(".total"), "points") == paced_power
}

test "a save from before Blend opens with it off, and plays as it did" with test_tabs {
  tab = open_save(paced_save)
  expect_the_paced_garden(tab)
}

test "a link from before Blend opens with it off, and plays as it did" with test_tabs {
  tab = open_blank_tab()
  tab.visit(paced_link)
  expect_the_paced_garden(tab)
}

test "the old samples have as many chords and as much power as they had" {
  (sample, chords, watts) = each(
    (Sample.first_light, 146, 2_111_544),
    (Sample.three_wirings, 77, 1_160_097),
    (Sample.staircase, 66, 1_052_281),
    (Sample.slow_tide, 199, 1_877_143),
    (Sample.long_afternoon, 29, 1_630_928),
  )

  played = Forecast(sample.garden(), Drift(), 0, 1000)
  expect played.passages().size == chords
  expect played.steps.sum(tones => tone.total_watts(tones)) == watts
}
