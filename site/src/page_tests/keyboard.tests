// A visitor who has only a keyboard.
import shading { vec2 }
import test_tabs { css, open_tab, role, wait }
import ../exchanges
import ./helpers/pixels { colors_along, is_ivory, look }
import ./helpers/places { survey }
import ./helpers/readings { headline }
import ./helpers/tabs { desktop, open_exhibit }

with test_tabs

test "with only a keyboard, a visitor can give a town some news" {
  set_time_limit(5m)
  tab = open_exhibit(desktop, gpu: :drawn_at_first)
  tab.press_in("Spread some news in Orchard", "enter")
  wait(1s)
  look(tab)
  orchard = survey(tab).town(5)
  expect colors_along(tab, orchard - vec2(38, 0), orchard - vec2(74, 0)).any(is_ivory)
  expect headline(tab) == "Have you heard?"
  expect tab.has_text(css(".hint"), "Drag between exchanges")
}

test "with only a keyboard, a visitor can find out what a twin is" {
  tab = open_tab("/")
  tab.focus("Allow detours")
  tab.press("tab")
  wait(1s)
  expect tab.texts(role(:tooltip))
    == ["An unseen twin with your wires and your callers, and no reserve"]
}

// The map's other uses, choosing a trunk and adding wires, are in the strip.
test "the Tab key reaches every control, every tip and every exchange" {
  set_time_limit(5m)
  tab = open_exhibit(desktop)
  tab.click("Add a wire")
  tab.focus("Start over")
  var names = Set<Text>(), tips = Set<Text>()
  for _ in 0..40 {
    tab.press("shift+tab")
    if tab.count(css(":focus")) == 0 { continue }
    names.add(tab.name_of(css(":focus")))
    if tab.attribute(css(":focus"), "data-tip") is some(tip) { tips.add(tip) }
  }

  expect tips.size == tab.count(css("[data-tip]"))
  expect names.size == tab.count(css("button, input, select, [data-tip]"))
  for town in 0..exchanges.exchange_count {
    expect names.has("Spread some news in {exchanges.name(town)}")
  }
}
