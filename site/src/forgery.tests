// Gardens that someone has written by hand, in a link or in the browser's storage.
import bytes { Bytes }
import codec
import json { Json }
import test_tabs { open_tab }
import ./cloud { Kind }
import ./farm { Flower }
import ./garden { Garden }
import ./link
import ./pitch { Root }
import ./helpers { open_save, panel_count }

// These are written just as a Garden is, but have none of its rules.
data ForgedPlot { column: Int, row: Int }
data ForgedPanel { plot: ForgedPlot, has_bypass: Bool = false, chain: Flower? }
data ForgedFarm { panels: List<ForgedPanel>, roots: Map<Flower, Root> = Map() }
data ForgedPoint { x: Int, y: Int }
data ForgedPuff { center: ForgedPoint, radius: Int }
data ForgedCloud { kind: Kind, puffs: List<ForgedPuff>, pace: Int, start: ForgedPoint }
data ForgedWind { heading: Int, strength: Int }
data ForgedGarden { farm: ForgedFarm, clouds: List<ForgedCloud>, wind: ForgedWind }
ForgedGarden is Bytes
ForgedGarden is Json

// This is at every limit, so a forgery has to go just one further. Poppy has the first 12 panels.
fn fullest() -> ForgedGarden {
  chains: List<Flower?> = [:poppy, :mint, :daisy, :primrose, none]
  panels = List.filled_by(50, i => ForgedPanel {
    plot: ForgedPlot { column: i % 10, row: i / 10 },
    chain: chains[i / 12],
  })

  puff = ForgedPuff { center: ForgedPoint { x: 1399, y: 699 }, radius: 200 }
  start = ForgedPoint { x: 139_999_999_999, y: 69_999_999_999 }
  ForgedGarden {
    farm: ForgedFarm { panels },
    clouds: List.filled_by(8, i => ForgedCloud {
      kind: :haze,
      puffs: List.filled(30, puff),
      pace: i % 2 * 200,
      start,
    }),
    wind: ForgedWind { heading: 359, strength: 10 },
  }
}

type Fault =
  | plot_in_two_chains
  | plot_twice_in_one_chain
  | loose_panel_on_a_wired_one
  | thirteen_in_the_first_chain
  | thirteen_in_the_last_chain
  | panel_off_the_field
  | ninth_cloud
  | cloud_too_long
  | cloud_with_no_puffs
  | puff_with_no_radius
  | puff_off_the_sky
  | pace_too_quick
  | pace_against_the_wind
  | start_off_the_sky
  | wind_too_strong
  | wind_off_the_compass

fn forged(fault: Fault) -> ForgedGarden {
  var it = fullest()
  match fault {
    :plot_in_two_chains => it.farm.panels[47].plot = it.farm.panels[0].plot
    :plot_twice_in_one_chain => it.farm.panels[1].plot = it.farm.panels[0].plot
    :loose_panel_on_a_wired_one => it.farm.panels[49].plot = it.farm.panels[0].plot
    :thirteen_in_the_first_chain => it.farm.panels[49].chain = :poppy
    :thirteen_in_the_last_chain => it.farm.panels[49].chain = :daisy
    :panel_off_the_field => it.farm.panels[49].plot.column = 10
    :ninth_cloud => it.clouds.push(it.clouds[0])
    :cloud_too_long => it.clouds[7].puffs.push(it.clouds[7].puffs[0])
    :cloud_with_no_puffs => it.clouds[7].puffs = []
    :puff_with_no_radius => it.clouds[7].puffs[29].radius = 0
    :puff_off_the_sky => it.clouds[7].puffs[29].center.x = 1400
    :pace_too_quick => it.clouds[7].pace = 205
    :pace_against_the_wind => it.clouds[0].pace = -5
    :start_off_the_sky => it.clouds[7].start.y += 1
    :wind_too_strong => it.wind.strength = 11
    :wind_off_the_compass => it.wind.heading = 360
  }

  it
}

fn link_to(written: ForgedGarden) -> Text { codec.base64_url(bytes.encode(written)) }

// Otherwise the forgeries might be refused only for how they're written.
test "a handwritten garden that keeps the rules is read, from a link or from storage" {
  linked = link.decode(link_to(fullest())) else panic("the link was refused")
  expect linked.farm.panels.size == 50 and linked.farm.chain(:daisy).size == 12
  expect linked.clouds.size == 8 and linked.wind.heading == 359
  expect linked.clouds[0].pace == 0 and linked.clouds[7].pace == 200
  expect json.try_decode<Garden>(json.encode(fullest())) == linked
}

test "a handwritten garden that breaks one rule is refused, from a link or from storage" {
  written = forged(each(Fault.all))
  expect link.decode(link_to(written)) is none
  expect json.try_decode<Garden>(json.encode(written)) is none
}

// The first garden, which the page falls back on, has 26 panels.
test "the page opens the fullest link, and turns a forged one away" with test_tabs {
  set_time_limit(120s)
  for fault in [Fault.plot_in_two_chains, :thirteen_in_the_first_chain, :pace_too_quick] {
    tab = open_tab("/#{link_to(forged(fault))}", browser: fault.name)
    expect tab.is_visible("That link's garden can't be read. It may have been cut short.")
    expect panel_count(tab) == 26 and tab.stored(:local, "garden") is none
  }

  expect panel_count(open_tab("/#{link_to(fullest())}")) == 50
}

fn panels_shown_from_storage(written: ForgedGarden, browser: Str) -> Int {
  save = `{"drift":{"x":0,"y":0},"garden":` + json.encode(written) + "}"
  panel_count(open_save(save, browser: browser))
}

test "the page opens the fullest save, and sets a forged one aside" with test_tabs {
  set_time_limit(120s)
  for fault in [Fault.plot_in_two_chains, :thirteen_in_the_first_chain, :pace_too_quick] {
    expect panels_shown_from_storage(forged(fault), fault.name) == 26
  }

  expect panels_shown_from_storage(fullest(), "honest") == 50
}
