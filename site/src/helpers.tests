import json
import test_tabs { BrowserTab, css, open_blank_tab, open_tab }
import ./cloud { Cloud, Kind }
import ./farm { Farm }
import ./field { Plot, Point }
import ./garden { Garden }
import ./link
import ./studio { Saved }
import ./wind { Drift, Wind }

// Poppy has four panels with bypasses, from x = 535, and plays 4 × C2. Marigold is the next row
// down, has three without, and plays 3 × F2. Cornflower is out of the way, and plays 2 × A2.
pub fn three_chains() -> Farm {
  var farm = Farm()
  for column in 3..7 { farm.wire(Plot { column, row: 1 }, :poppy) }
  for column in 3..6 { farm.wire(Plot { column, row: 2 }, :marigold) }
  for column in 0..2 { farm.wire(Plot { column, row: 4 }, :cornflower) }
  farm.set_chain_bypasses(:poppy, true)
  farm
}

// A storm's puff that's 55 units from both of those rows blacks out a panel in each, from 35 units
// away, and starts to darken it from 63. This one moves 6 units a second.
pub fn storm_at(x: field.X) -> Garden {
  storm = Cloud(:storm, Point { x, y: 295 })
  Garden { farm: three_chains(), clouds: [storm], wind: Wind { heading: 90, strength: 1 } }
}

// Poppy (C2, with bypasses) and Marigold (F2, with none) each have four panels from x = 425, and a
// storm at x = 125. Poppy's are at y = 130 and Marigold's at 350. The wind goes 30 units a second.
pub fn two_storms() -> Garden {
  var farm = Farm()
  for column in 2..6 {
    farm.wire(Plot { column, row: 0 }, :poppy)
    farm.wire(Plot { column, row: 2 }, :marigold)
  }

  farm.set_chain_bypasses(:poppy, true)
  clouds: List<Cloud> = [
    Cloud(:storm, Point { x: 125, y: 130 }),
    Cloud(:storm, Point { x: 125, y: 350 }),
  ]
  Garden { farm, clouds, wind: Wind { heading: 90, strength: 5 } }
}

// Poppy (C2, with no bypasses) has four panels from (425, 130), and these clouds are anchored over
// its second. Marigold (F2, with bypasses) has two, at (425, 460) and (645, 460).
pub fn over_poppy(kinds: [Kind], is_blended: Bool = false) -> Garden {
  var farm = Farm()
  for column in 2..6 { farm.wire(Plot { column, row: 0 }, :poppy) }
  farm.wire(Plot { column: 2, row: 3 }, :marigold)
  farm.wire(Plot { column: 4, row: 3 }, :marigold)
  farm.set_chain_bypasses(:marigold, true)
  clouds = kinds.map(kind => Cloud { ..Cloud(kind, Point { x: 535, y: 130 }), pace: 0 })
  Garden { farm, clouds, wind: Wind { heading: 90, strength: 5 }, is_blended }
}

// Opens the page in a browser that has this text as its saved garden.
pub fn open_save(save: Str, browser: Str = "tab") -> BrowserTab {
  tab = open_blank_tab(browser: browser)
  tab.store(:local, "garden", save)
  tab.visit("/")
  tab
}

pub fn open_garden(garden: Garden, browser: Str = "tab") -> BrowserTab {
  open_save(json.encode(Saved { garden, drift: Drift() }), browser: browser)
}

pub fn open_paused() -> BrowserTab {
  tab = open_tab("/")
  tab.click("Pause")
  tab
}

// Presses Share, and gives the part of the link that holds the garden.
fn shared_code(tab: BrowserTab) -> Text {
  tab.click("Share")
  copied = tab.copied() else panic("Share copied nothing")
  copied.cut('#').1 else panic("Share's link has no code")
}

// Opens Share's link in another browser.
pub fn share_with_friend(tab: BrowserTab) -> BrowserTab {
  open_tab("/#{shared_code(tab)}", browser: "friend")
}

// A link has the clouds where they are now.
pub fn as_it_stands(tab: BrowserTab) -> Garden {
  link.decode(shared_code(tab)) else panic("Share didn't copy a garden")
}

// These three take points on the field, in the scene's units.
pub fn point_at(tab: BrowserTab, point: (Int, Int)) {
  tab.point_at(css("#field"), F64(point.0), F64(point.1))
}

// Presses on the first point and drags to the others, without letting go.
pub fn hold_over(tab: BrowserTab, points: [(Int, Int)]) {
  for i, point in points {
    point_at(tab, point)
    if i == 0 { tab.pointer_down() }
  }
}

pub fn drag_over(tab: BrowserTab, points: [(Int, Int)]) {
  hold_over(tab, points)
  tab.pointer_up()
}

// The point at the middle of a plot, worked out by hand.
pub fn middle(column: Int, row: Int) -> (Int, Int) { (205 + 110 * column, 130 + 110 * row) }

pub fn panel_count(tab: BrowserTab) -> Int { tab.count(css(".panel")) }

// The points that a chain's wire is drawn through.
pub fn wire_of(tab: BrowserTab, flower: Str) -> Text {
  wire = css(".wire[data-chain={flower}] .core")
  if tab.count(wire) == 0 { return "" }
  tab.attribute(wire, "points") else panic("a wire has no points")
}

// Where the first puff of each cloud is drawn. Its shadow, its body and its veil have to agree.
pub fn places(tab: BrowserTab) -> List<(Int, Int)> {
  count = tab.count(css(".veil"))
  var found = List<(Int, Int)>()
  for number in 1..=count {
    veil = ".veil:nth-child({number})"
    for layer in [".shadow:nth-child({number})", ".body:nth-child({count + number})"] {
      expect slide_of(tab, layer) == slide_of(tab, veil)
    }

    found.push(place_on(tab, veil))
  }

  found
}

pub fn place_on(tab: BrowserTab, sheet: Str) -> (Int, Int) {
  (across, down) = slide_of(tab, sheet)
  puff = css("{sheet} circle:first-child:not(.inside *)")
  x = tab.attribute(puff, "cx")?.to_int() else panic("a puff has no cx")
  y = tab.attribute(puff, "cy")?.to_int() else panic("a puff has no cy")
  ((x + across).floor_mod(1400), (y + down).floor_mod(700))
}

// In the scene's units. A sheet is 2,800 wide and 1,400 high, and slides by a percentage of that.
pub fn slide_of(tab: BrowserTab, sheet: Str) -> (Int, Int) {
  style = tab.attribute(css(sheet), "style") else panic("a sheet has no style")
  percents = style.split('(').list().filter_map(it => it.cut('%').0.to_float())
  (units(percents[0] * 28.0), units(percents[1] * 14.0))
}

fn units(length: F64) -> Int { length.round().to_int_clamped() }

// The notes and the power, as in "G3 F4, 700 W".
pub fn playing(tab: BrowserTab) -> Text {
  tab.texts(css(".now .notes, .now .power b")).reversed().join(", ")
}

// Each row of the Clouds card, as in "Storm 1 100%".
pub fn rows(tab: BrowserTab) -> List<Text> {
  figures = tab.texts(css(".clouds .pace"))
  var found = List<Text>()
  for i, name in tab.texts(css(".clouds .name")) {
    expect "{tab.value("Pace of {name}")}%" == figures[i]
    found.push("{name} {figures[i]}")
  }

  found
}
