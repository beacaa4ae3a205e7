// Catches the second half of a double click or tap, which would otherwise fall on whatever the
// first has uncovered. For a moment after a click, an unseen disk lies where it was made.

// A double click takes up to half a second, and its second press a little more.
const shield_time = 700ms

// It lies under the buttons, so that one can be clicked twice, unless they have just come out from
// behind the explanation.
pub type Layer = under_buttons | over_buttons

data Disk { x: F64, y: F64, layer: Layer }

var disk: Disk? = none

pub action raise(click: PointerEvent, layer: Layer = :under_buttons) {
  restart if running

  // A key's click has no place.
  @disk = none
  if click.click_count == 0 { return }
  @disk = Disk { x: click.client_x, y: click.client_y, layer }
  await sleep(shield_time)
  @disk = none
}

// A dialog lies over all of the page, so it has to draw this too.
pub view Shield() {
  if @disk is some(disk) {
    <div class="shield {disk.layer.name}" style.left="{disk.x}px" style.top="{disk.y}px"></div>
  }
}
