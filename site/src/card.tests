import test_tabs { BrowserTab, css }
import ./viewer { open_page, pass_time, play_first_night, play_spell, units }

with test_tabs

fn wish_shown(tab: BrowserTab) -> Text { tab.texts(css(".wish b"))[0] }

fn halves_shown(tab: BrowserTab) -> List<Text> { tab.texts(css(".halves b")) }

fn warmth_shown(tab: BrowserTab) -> Text { tab.texts(css(".warmth span"))[0] }

test "the page opens on a cold egg's wish for green, which one press of S warms for a while" {
  set_time_limit(10m)
  tab = open_page()
  expect tab.texts(css(".wish-card h2")) == ["Night 1 Egg 1 of 3"]
  expect wish_shown(tab) == "green on both sides" and halves_shown(tab) == ["dark", "dark"]
  expect warmth_shown(tab) == "The egg is cold"

  tab.press("s")
  pass_time(tab, 5s)
  expect halves_shown(tab) == ["green", "green"] and warmth_shown(tab) == "Warmth 3 of 12"

  pass_time(tab, 25s)
  expect tab.texts(css(".wish-card h2")) == ["Night 1 Egg 1 of 3"]
  expect halves_shown(tab) == ["dark", "dark"] and warmth_shown(tab) == "The egg is cold"

  before = tab.texts(css(".wish-card, .ledger"))
  tab.press("n")
  expect tab.texts(css(".wish-card, .ledger")) == before and not tab.is_visible("Another night")
}

test "each half is shown by itself, and is ticked if it's as wished" {
  set_time_limit(10m)
  tab = open_page()
  tab.press("right")
  pass_time(tab, 4s)
  expect tab.texts(css(".halves p")) == ["Left now dark", "Right now green"]
  expect tab.texts(css(`.halves p:has([aria-label="as wished"])`)) == ["Right now green"]
  expect warmth_shown(tab) == "The egg is cold"
}

test "each egg in turn has its own wish, picture and hint" {
  set_time_limit(10m)
  tab = open_page()
  play_spell(tab, ["s"])
  expect tab.texts(css(".wish-card h2")) == ["Night 1 Egg 2 of 3"]
  expect wish_shown(tab) == "red on both sides" and tab.has_text(css(".hint"), "hold W")

  play_spell(tab, ["w"])
  expect wish_shown(tab) == "green on the left and dark on the right"
  expect tab.has_text(css(".hint"), "hold ←")
  expect tab.bounding_box(css(".wish .look-green")).x < tab.bounding_box(css(".wish .look-dark")).x
}

fn light_counted(tab: BrowserTab) -> List<Int> {
  ["red", "green", "violet"].map(color => units(tab, color))
}

test "S, W and the left arrow bring the dawn, whose time stays in place of the wish" {
  set_time_limit(20m)
  tab = open_page()
  play_first_night(tab)
  expect tab.texts(css(".herd")) == ["12 of 12 dinosaurs awake"] and tab.count(css(".wish")) == 0
  news = tab.texts(css(".dawn"))[0]
  expect "Dawn came after 1:12." <= news <= "Dawn came after 1:29."

  pass_time(tab, 1m)
  light = light_counted(tab)
  pass_time(tab, 1m)
  expect light_counted(tab) == light and tab.texts(css(".dawn")) == [news]
  expect tab.texts(css(".herd")) == ["12 of 12 dinosaurs awake"]
}

test warmth_in_words {
  0   => "The egg is cold"
  1   => "Warmth 0 of 12"
  300 => "Warmth 5 of 12"
  719 => "Warmth 11 of 12"
}

test dawn_news {
  79   => "Dawn came after 1:19."
  59   => "Dawn came after 0:59."
  65   => "Dawn came after 1:05."
  3600 => "Dawn came after 60:00."
}
