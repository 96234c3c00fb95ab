import test_tabs { BrowserTab, open_tab }
import ./cloud { Cloud }
import ./field { Plot, Point }
import ./garden { Garden }
import ./helpers { open_garden, panel_count }
import ./link
import ./samples { Sample }

with test_tabs

// Each is as little work as there can be.
type Work = one_panel | one_cloud | one_bypass | one_root | one_wind

fn garden_with(work: Work) -> Garden {
  base: Sample = if work is :one_panel | :one_cloud { :bare_field } else { :staircase }
  var it = base.garden()
  match work {
    :one_panel => it.farm.lay(Plot { column: 0, row: 0 })
    :one_cloud => it.add_cloud(Cloud(:haze, Point { x: 0, y: 0 }))
    :one_bypass => it.farm.set_bypass(Plot { column: 4, row: 0 }, true)
    :one_root => it.farm.tune(:mint, :g1)
    :one_wind => it.wind.strength = 0
  }

  it
}

type Way = menu | link

fn ask_for(tab: BrowserTab, sample: Sample, way: Way) {
  match way {
    :menu => {
      tab.click("Gardens")
      tab.click(sample.title)
    }
    :link => tab.visit("/#{link.encode(sample.garden())}")
  }
}

test "no garden takes the place of any work of one's own without a yes" {
  set_time_limit(120s)
  tab = open_garden(garden_with(each(Work.all)))
  way = each(Way.all)
  own = tab.stored(:local, "garden")
  for sample in Sample.all {
    ask_for(tab, sample, way)
    expect tab.stored(:local, "garden") == own
    tab.click("Keep mine")
    expect tab.stored(:local, "garden") == own
  }
}

test "a sample that hasn't been changed gives way with no question, even after a reload" {
  tab = open_tab("/")
  way = each(Way.all)
  ask_for(tab, :staircase, way)
  tab.reload()
  expect panel_count(tab) == 14
  ask_for(tab, :three_wirings, way)
  expect panel_count(tab) == 18
}
