// The light that lingers in the air after collisions. Only a flash can add to it.
import shading { Rgb, rgb }
import ./air { Color, km }
import ./lines
import ./speck { Flash, Pole, line_count }

const band_height = 10 * km
pub const band_count = air.top / band_height
pub const spark_seconds = 0.35

// An amount of each color of light, counted in flashes.
pub data Light { red: F32 = 0, green: F32 = 0, violet: F32 = 0 }
pub Light is vector

pub table one_unit(color: Color) -> Light {
  :red    => Light { red: 1 }
  :green  => Light { green: 1 }
  :violet => Light { violet: 1 }
}

pub fn Light.total(self) -> F32 { @red + @green + @violet }

pub fn Light.color(self) -> Rgb {
  rgb(1, 0.035, 0.13) * @red + rgb(0.07, 1, 0.3) * @green + rgb(0.55, 0.1, 1) * @violet
}

// A flash excites the air, which then swells into a glow and slowly fades.
pub data Cell { excited: Light = Light {}, shining: Light = Light {} }

// Red lasts the longest, as it does in a real aurora.
fn Cell.fade(edit self, seconds: F32) {
  released = @excited * (4 * seconds)
  lost = Light { red: @shining.red / 5, green: @shining.green / 3.5, violet: @shining.violet / 2.5 }
  @excited -= released
  @shining += released - lost * seconds
}

// A flash that's new enough to be drawn by itself.
pub data Spark { flash: Flash, age: F32 = 0 }

// There's a cell for each line in each band of height, first over the north pole and then the
// south. `given` is every flash that has ever been added. Only proofs see it, so it takes no room.
pub type Glow {
  pub readonly cells: List<Cell>,
  pub readonly sparks: List<Spark> = [],
  pub readonly given: ProofOnly<List<Flash>> = proof_only([]),
}
  claim @cells.size == 2 * band_count * line_count
  claim @sparks.size <= @given.size
  // A cell holds a color only if a flash of that color was made in it.
  claim every index, cell in @cells {
    every color: Color {
      if cell.holds(color) {
        @given.any(flash => cell_of(flash) == index and flash.color == color)
      }
    }
  }

spec fn Cell.holds(self, color: Color) -> Bool {
  match color {
    :red => @excited.red != 0 or @shining.red != 0
    :green => @excited.green != 0 or @shining.green != 0
    :violet => @excited.violet != 0 or @shining.violet != 0
  }
}

pub fn Glow.new() -> Glow {
  Glow { cells: List.filled(2 * band_count * line_count, Cell {}) }
}

pub fn cell_index(pole: Pole, band: Int, column: Int) -> Int {
  (Int(pole) * band_count + band) * line_count + column
}

fn cell_of(flash: Flash) -> Int {
  cell_index(flash.pole, flash.height / band_height, lines.column(flash.line))
}

pub fn Glow.step(edit self, flashes: [Flash], seconds: F32) {
  proved require 0 <= seconds <= 0.25
  claim @given == old @given + flashes

  for edit cell in @cells { cell.fade(seconds) }
  for edit spark in @sparks { spark.age += seconds }
  @sparks.retain(spark => spark.age < spark_seconds)

  for flash in flashes {
    @cells[cell_of(flash)].excited += one_unit(flash.color)
    @sparks.push(Spark { flash })
    @given = proof_only(@given + [flash])
  }
}

// The glow over the forest in an average one of these columns of cells.
pub fn Glow.overhead(self, first_column: Int, columns: Int) -> Light {
  var sum = Light {}
  for band in 0..band_count {
    start = cell_index(:north, band, first_column)
    for cell in @cells[start..start + columns] { sum += cell.shining }
  }

  sum / F32(columns)
}
