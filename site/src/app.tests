import shading { Vec2, vec2 }
import test_tabs { BrowserTab, css, open_blank_tab, open_tab, wait }
import ./lines
import ./stage { camera_for }

with test_tabs

const width = 640
const height = 400

fn open_world() -> BrowserTab {
  tab = open_blank_tab()
  tab.add_gpu()
  tab.resize(width, height)
  tab.visit("/")
  pass_time(tab, 100ms)
  tab
}

// The test's GPU is slow, so time passes unseen, and `look` draws only the frames that are read.
fn pass_time(tab: BrowserTab, time: Duration) {
  tab.set_gpu_drawing(false)
  tab.set_frame_rate(10)
  wait(time)
}

fn look(tab: BrowserTab) {
  tab.set_gpu_drawing(true)
  wait(200ms)
}

fn on_screen(at: Vec2) -> (F64, F64) {
  camera = camera_for(F32(width) / F32(height))
  pixel = (at - camera.top_left) / camera.size * vec2(width, height)
  (F64(pixel.x), F64(pixel.y))
}

data Seen { red: Int, green: Int, blue: Int }

fn Seen.brightness(self) -> Int { @red + @green + @blue }

fn seen_at(tab: BrowserTab, at: Vec2) -> Seen {
  (x, y) = on_screen(at)
  color = tab.color_at(css("canvas"), x, y)
  Seen { red: color.r, green: color.g, blue: color.b }
}

test "the field's lines are drawn on both sides of the planet" {
  tab = open_world()
  look(tab)
  for line in [0, 1] {
    on_line = lines.place(line, 0.5).point()
    expect seen_at(tab, on_line).blue > seen_at(tab, on_line * 0.95).blue + 10
  }
}

test "a browser with no GPU is told what it needs" {
  expect open_tab("/").is_visible("This page needs WebGPU.")
}
