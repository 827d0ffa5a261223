// What the page says.
import test_tabs { BrowserTab, css, role }
import ../../exchanges

pub fn notices(tab: BrowserTab) -> List<Text> { tab.texts(role(:alert)) }

pub fn is_demonstrating(tab: BrowserTab) -> Bool { tab.has_text(css(".hint"), "plays by itself") }

pub fn has_started_over(tab: BrowserTab) -> Bool {
  tab.texts(css(".setting, .size")) == ["0 wires", "27 calls a second", "0 wires a link"]
    and tab.value("Trunk") == "{exchanges.link_between(5, 2)}"
    and tab.is_checked("Allow detours")
    and is_demonstrating(tab)
    and notices(tab).is_empty()
}

pub fn headline(tab: BrowserTab) -> Text { only_text(tab, ".placard h2") }

pub fn suggestion(tab: BrowserTab) -> Text { only_text(tab, ".suggestion") }

fn only_text(tab: BrowserTab, selector: Str) -> Text {
  texts = tab.texts(css(selector))
  expect texts.size == 1
  texts[0]
}

pub fn trunk_names(tab: BrowserTab) -> List<Text> { tab.texts(css("option")) }

// The strip's trunk, and its size.
pub fn strip(tab: BrowserTab) -> Text {
  link = tab.value("Trunk").to_int() else panic("no trunk is chosen")
  "{trunk_names(tab)[link]}: {only_text(tab, ".size")}"
}

// The percentages turned away: yours, the generous twin's, and that of the twin with no detours.
pub fn figures(tab: BrowserTab) -> List<Int> {
  tab.texts(css(".scoreboard dd"))
    .map(text => text.strip_suffix("%")?.to_int() else panic("no figure"))
}

pub fn is_in_a_shift(tab: BrowserTab) -> Bool { tab.count(css(".shift")) == 1 }

pub fn running_figure(tab: BrowserTab, label: Str) -> Text {
  tab.texts(css(".shift dd"))[tab.texts(css(".shift dt")).find(label) else panic("no {label}")]
}

// The wires on the drum, and those that are waiting.
pub fn stock(tab: BrowserTab) -> (Text, Text) {
  (running_figure(tab, "On the drum"), running_figure(tab, "Wires waiting"))
}

// The card's lines, without its buttons.
pub fn card(tab: BrowserTab) -> List<Text> { tab.texts(css(".shift-card :is(h2, p, dt, dd)")) }
