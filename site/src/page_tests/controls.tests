// The console's controls, and the scoreboard that answers them.
import test_tabs { BrowserTab, css, open_tab, wait }
import ../console/legend
import ../experiment { Contender, Experiment }
import ./helpers/readings { figures }
import ./helpers/tabs { desktop, open_exhibit }

with test_tabs

test "the controls read back what they're set to" {
  tab = open_tab("/")
  expect tab.texts(css(".setting")) == ["27 calls a second", "0 wires a link"]
  tab.click("Start a rush")
  tab.type("Reserve for direct calls", "1")
  expect tab.texts(css(".setting")) == ["43 calls a second", "1 wire a link"]
  tab.type("Callers", "55")
  expect tab.is_visible("55 calls a second")
  wait(1s)
  tab.click("End the rush")
  expect tab.value("Callers") == "27"
}

test "each control leaves the others where they were put" {
  tab = open_tab("/")
  tab.type("Callers", "50")
  tab.type("Reserve for direct calls", "3")
  tab.click("Allow detours")
  expect tab.texts(css(".setting")) == ["50 calls a second", "3 wires a link"]

  tab.type("Reserve for direct calls", "2")
  for button in ["Add a wire", "Add a wire", "Take out a wire", "End the rush"] {
    tab.click(button)
  }

  expect tab.texts(css(".setting")) == ["27 calls a second", "2 wires a link"]
  expect not tab.is_checked("Allow detours")

  tab.click("Allow detours")
  expect tab.texts(css(".setting")) == ["27 calls a second", "2 wires a link"]
  expect tab.is_checked("Allow detours") and tab.is_visible("1 wire")
}

// The percentage at which one of the chart's lines ends, read off its scale.
fn charted(tab: BrowserTab, line: Str) -> F64 {
  points = tab.attribute(css("polyline.{line}"), "points") else panic("no line")
  y = points.cut_last(',').1?.to_float() else panic("no point")
  top = tab.texts(css(".scoreboard text"))[0].strip_suffix("%")?.to_float() else panic("no scale")
  top * (1.0 - y / 110.0)
}

test "after twenty seconds of a rush, each figure and each line of the chart is its own network's" {
  set_time_limit(2m)
  tab = open_exhibit(desktop)

  // Time passes only in a wait, so the controls are set before the new world's first tick.
  tab.click("Start over")
  tab.click("Start a rush")
  tab.type("Reserve for direct calls", "2")
  wait(20500ms)

  var same = Experiment(1)
  same.set_demand(43)
  same.set_reserve(2)
  same.run_for(20)
  percents =
    [same.yours, same.generous, same.direct_only].map(trial => trial.tally.percent_blocked())
  expect Set.of(figures(tab)).size == 3
  expect tab.texts(css(".scoreboard dt"))
    == ["Your network", "With generous detours", "With no detours at all"]
  for k, name in ["yours", "generous", "direct_only"] {
    expect F64(figures(tab)[k]) == percents[k].round()
    expect tab.texts(css(".{name} dd")) == ["{figures(tab)[k]}%"]
    expect (charted(tab, name) - percents[k]).abs() < 0.05
    for part in ["div", "polyline"] {
      expect tab.attribute(css("{part}.{name}"), "style")?.contains(legend.color(Contender.all[k]))
        == true
    }
  }
}
