// Judges each half of the northern sky by the flashes of the last five seconds.
import ./lines
import ./pace { steps_per_second }
import ./side { Side }
import ./speck { Flash }

const steps_remembered = 5 * steps_per_second
const fewest_flashes = 100

pub type Look = dark | red | green
pub data Sky { left: Look, right: Look }

// How many flashes have been made in one half of the sky, and how many of them were red.
data Count { all: Int = 0, red: Int = 0 }

fn Count.add(edit self, flashes: [Flash], side: Side, sign: Int) {
  @all += sign * flashes.count(flash => is_over(flash, side))
  @red += sign * flashes.count(flash => is_over(flash, side) and flash.color == :red)
}

fn Count.look(self) -> Look {
  if @all < fewest_flashes { :dark } else if @red > @all / 2 { :red } else { :green }
}

fn is_over(flash: Flash, side: Side) -> Bool {
  flash.pole == :north and lines.side_of(flash.line) == side
}

// `seen` has the flashes of each of the latest steps, oldest first.
pub type Watch {
  pub readonly seen: List<List<Flash>> = [],
  left: Count = Count {},
  right: Count = Count {},
}
  claim @seen.size <= 300
  // The odd lines are on the left.
  claim @left.all == all_on(@seen, 1) and @left.red == red_on(@seen, 1)
  claim @right.all == all_on(@seen, 0) and @right.red == red_on(@seen, 0)

pub fn Watch.new() -> Watch { Watch {} }

// It has gained a step, and kept the others of the last 300, which are five seconds.
pub spec fn Watch.follows(self, was: Watch) -> Bool {
  @seen.size == min(was.seen.size + 1, 300)
    and @seen[..@seen.size - 1] == was.seen[max(was.seen.size - 299, 0)..]
}

pub spec fn Watch.newest(self) -> [Flash] { @seen[@seen.size - 1] }

pub fn Watch.step(edit self, flashes: [Flash]) {
  claim @follows(old self) and @newest() == flashes

  if @seen.size == steps_remembered {
    forgotten = @seen.remove(0)
    @left.add(forgotten, :left, -1)
    @right.add(forgotten, :right, -1)
  }

  @seen.push(flashes)
  @left.add(flashes, :left, 1)
  @right.add(flashes, :right, 1)
}

pub fn Watch.sky(self) -> Sky {
  claim result.left == look_on(@seen, 1) and result.right == look_on(@seen, 0)

  // Neither half is lit without flashes in the north.
  claim if result.left != :dark or result.right != :dark { northern(@seen) >= 100 }
  claim if @seen.all(flashes => flashes.is_empty()) { result == Sky { left: :dark, right: :dark } }

  Sky { left: @left.look(), right: @right.look() }
}

// The rule for the half of the sky whose lines are odd, or even, in terms of the flashes
// themselves.
spec fn look_on(steps: [List<Flash>], parity: Int) -> Look {
  (all, red) = (all_on(steps, parity), red_on(steps, parity))
  if all < 100 { :dark } else if 2 * red > all { :red } else { :green }
}

spec fn all_on(steps: [List<Flash>], parity: Int) -> Int {
  steps.sum(flashes => flashes.count(flash => flash.pole == :north and flash.line % 2 == parity))
}

spec fn red_on(steps: [List<Flash>], parity: Int) -> Int {
  steps.sum(
    flashes => flashes.count(
      flash => flash.pole == :north and flash.line % 2 == parity and flash.color == :red
    )
  )
}

pub spec fn northern(steps: [List<Flash>]) -> Int {
  steps.sum(flashes => flashes.count(flash => flash.pole == :north))
}
