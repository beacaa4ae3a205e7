import test_tabs { BrowserTab, css }
import ./viewer {
  Pointer, expect_no_light_yet, halves_shown, heading_shown, hold_until_hatched, keep_pressing,
  light_shown, open_page, pass_time, wish_shown,
}

with test_tabs

fn warmth_shown(tab: BrowserTab) -> Text { tab.texts(css(".warmth span"))[0] }

test "the page opens on a cold egg's wish for green, which one press of S warms for a while" {
  set_time_limit(10m)
  tab = open_page()
  expect heading_shown(tab) == "Night 1 Egg 1 of 3"
  expect wish_shown(tab) == "green on both sides" and halves_shown(tab) == ["dark", "dark"]
  expect warmth_shown(tab) == "The egg is cold"

  tab.press("s")
  pass_time(tab, 5s)
  expect halves_shown(tab) == ["green", "green"] and warmth_shown(tab) == "Warmth 3 of 12"

  pass_time(tab, 25s)
  expect heading_shown(tab) == "Night 1 Egg 1 of 3"
  expect halves_shown(tab) == ["dark", "dark"] and warmth_shown(tab) == "The egg is cold"

  before = tab.texts(css(".wish-card, .ledger"))
  tab.press("n")
  expect tab.texts(css(".wish-card, .ledger")) == before and not tab.is_visible("Another night")
}

test "each half is shown by itself, and is ticked if it's as wished" {
  set_time_limit(10m)
  tab = open_page()
  tab.press("right")
  pass_time(tab, 4s)
  expect tab.texts(css(".halves p")) == ["Left now dark", "Right now green"]
  expect halves_ticked(tab) == ["Right now green"]
  expect warmth_shown(tab) == "The egg is cold"
}

test "each egg in turn has its own wish, picture and hint" {
  set_time_limit(10m)
  tab = open_page()
  hold_until_hatched(tab, ["s"])
  expect heading_shown(tab) == "Night 1 Egg 2 of 3"
  expect wish_shown(tab) == "red on both sides" and tab.has_text(css(".hint"), "hold W")

  hold_until_hatched(tab, ["w"])
  expect wish_shown(tab) == "green on the left and dark on the right"
  expect tab.has_text(css(".hint"), "hold ←")
  expect tab.bounding_box(css(".wish .look-green")).x < tab.bounding_box(css(".wish .look-dark")).x
}

fn halves_ticked(tab: BrowserTab) -> List<Text> {
  tab.texts(css(`.halves p:has([aria-label="as wished"])`))
}

const left_button = "Change left wish"
const right_button = "Change right wish"

test "L or its button takes the left half round, the card follows at once, and the sky stays dark" {
  set_time_limit(10m)
  tab = open_page()

  // With no pointer, it's the key.
  for pointer in [none, some(Pointer.mouse), some(Pointer.finger)] {
    for (left, words, hint) in [
      ("dark", "dark on the left and green on the right", "or hold →."),
      ("red", "red on the left and green on the right", "or hold → and W."),
      ("green", "green on both sides", "or hold S."),
    ] {
      match pointer {
        none => tab.press("l")
        some(:mouse) => tab.click(left_button)
        some(:finger) => tab.tap(left_button)
      }

      expect wish_shown(tab) == words and tab.has_text(css(".hint"), hint)
      expect tab.attribute(css(".wish g:first-child"), "class") == "look-{left}"
      expect halves_shown(tab) == ["dark", "dark"]
      expect halves_ticked(tab) == (if left == "dark" { ["Left now dark"] } else { [] })
    }
  }

  // This one misses both buttons.
  tab.tap(css(".wish svg"))

  pass_time(tab, 30s)
  expect_no_light_yet(tab)
}

test "L and then R don't wish for darkness, so the egg stays cold under an empty sky" {
  set_time_limit(10m)
  tab = open_page()
  for key in ["l", "r"] { tab.press(key) }
  expect wish_shown(tab) == "dark on the left and red on the right"
  expect tab.texts(css(".hint")) == ["Hold a finger still on the ring."]

  pass_time(tab, 15s)
  expect heading_shown(tab) == "Night 1 Egg 1 of 3" and warmth_shown(tab) == "The egg is cold"
}

test "a changed wish hatches its egg, and the next egg has its usual one" {
  set_time_limit(10m)
  tab = open_page()
  tab.press("l")
  tab.key_down("right")
  pass_time(tab, 12s)
  expect heading_shown(tab) == "Night 1 Egg 1 of 3"

  pass_time(tab, 6s)
  expect heading_shown(tab) == "Night 1 Egg 2 of 3" and wish_shown(tab) == "red on both sides"
}

test "bringing the old wish back doesn't bring its warmth back" {
  set_time_limit(10m)
  tab = open_page()
  keep_pressing(tab, "s", 10)
  expect warmth_shown(tab) == "Warmth 8 of 12"

  for _ in 0..3 { tab.press("l") }
  expect wish_shown(tab) == "green on both sides" and warmth_shown(tab) == "The egg is cold"

  keep_pressing(tab, "s", 11)
  expect heading_shown(tab) == "Night 1 Egg 1 of 3"
  keep_pressing(tab, "s", 2)
  expect heading_shown(tab) == "Night 1 Egg 2 of 3"
}

test "a finger that's held still, far out, makes red beside dark" {
  set_time_limit(10m)
  (keys, words, x) = each(
    (["l", "l", "r"], "red on the left and dark on the right", 100.0),
    (["r", "r", "l"], "dark on the left and red on the right", 1100.0),
  )
  tab = open_page()
  tab.resize(1200, 750)
  for key in keys { tab.press(key) }
  expect wish_shown(tab) == words
  expect tab.texts(css(".hint")) == ["Hold a finger still on the ring."]

  tab.finger_down(css("canvas"), x, 375.0)
  pass_time(tab, 20s)
  expect heading_shown(tab) == "Night 1 Egg 2 of 3"
}

test "three wishes for green bring a quick dawn, and neither the day nor the next night changes" {
  set_time_limit(20m)
  tab = open_page()
  for buttons in [[left_button, right_button], [right_button, right_button]] {
    hold_until_hatched(tab, ["s"])
    for button in buttons { tab.click(button) }
    expect wish_shown(tab) == "green on both sides"
  }

  hold_until_hatched(tab, ["s"])
  expect "Dawn came after 0:36." <= tab.texts(css(".dawn"))[0] <= "Dawn came after 0:41."
  expect not tab.is_visible(left_button) and not tab.is_visible(right_button)

  by_day = tab.texts(css(".wish-card, .ledger"))
  for key in ["l", "r"] { tab.press(key) }
  expect tab.texts(css(".wish-card, .ledger")) == by_day

  // The button that had the focus has gone, and the keys must still be heard.
  tab.press("n")
  expect wish_shown(tab) == "dark on the left and green on the right"
}

test "pressing S, W and then ← each second brings the dawn, whose time stays in place of the wish" {
  set_time_limit(20m)
  tab = open_page()
  for key in ["s", "w", "left"] { keep_pressing(tab, key, 30) }
  expect tab.texts(css(".herd")) == ["12 of 12 dinosaurs awake"] and tab.count(css(".wish")) == 0
  news = tab.texts(css(".dawn"))[0]
  expect "Dawn came after 1:12." <= news <= "Dawn came after 1:29."

  pass_time(tab, 1m)
  light = light_shown(tab)
  pass_time(tab, 1m)
  expect light_shown(tab) == light and tab.texts(css(".dawn")) == [news]
  expect tab.texts(css(".herd")) == ["12 of 12 dinosaurs awake"]
}

test warmth_in_words {
  0   => "The egg is cold"
  1   => "Warmth 0 of 12"
  300 => "Warmth 5 of 12"
  719 => "Warmth 11 of 12"
}

test dawn_news {
  79   => "Dawn came after 1:19."
  59   => "Dawn came after 0:59."
  65   => "Dawn came after 1:05."
  3600 => "Dawn came after 60:00."
}
