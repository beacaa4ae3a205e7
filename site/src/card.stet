// The card that shows the night, what its egg wishes for, and how near the sky is to that.
import icons { Icon }
import ./hint { Hint }
import ./nest { seconds_to_hatch }
import ./pace { steps_per_second }
import ./session
import ./shield
import ./side { Side }
import ./sky { Look, Sky }

pub view Card() {
  <section class="wish-card" aria-label="The night">
    if session.world.nest.wish() is some(wish) { <Wish wish={wish}/> }
    if session.world.night_length() is some(seconds) {
      <h2>"Night {session.world.night}"</h2>
      <p class="dawn" role="status">{dawn_news(seconds)}</p>
      <button
        class="again"
        aria-keyshortcuts="N"
        on.click={
          shield.raise(event)
          session.begin_another_night()
        }
      >
        <Icon name={icons.moon}/>"Another night"<kbd aria-hidden="true">"N"</kbd>
      </button>
    }
  </section>
}

view Wish(wish: Sky) {
  live sky = session.world.watch.sky()
  live warmth = session.world.nest.warmth

  <h2>
    "Night {session.world.night}" <small>" Egg {4 - session.world.nest.eggs.size} of 3"</small>
  </h2>
  <div class="wish">
    // The buttons come before the words, so that they stay under the finger as the words change.
    <div class="chooser" role="presentation" on.click={shield.raise(event)}>
      <ChangeButton side={:left} shortcut="L"/>
      <svg viewBox="-26 -26 52 28" aria-hidden="true">
        <HalfPicture side={:left} look={wish.left}/>
        <HalfPicture side={:right} look={wish.right}/>
      </svg>
      <ChangeButton side={:right} shortcut="R"/>
    </div>
    <p role="status">"The egg wishes for " <b>{in_words(wish)}</b> "."</p>
  </div>
  <div class="halves">
    <Half label="Left now" look={@sky.left} wanted={wish.left}/>
    <Half label="Right now" look={@sky.right} wanted={wish.right}/>
  </div>
  <label class="warmth">
    <span>{warmth_in_words(@warmth)}</span>
    <progress value={@warmth} max={seconds_to_hatch * steps_per_second}></progress>
  </label>
  <Hint wish={wish}/>
}

view ChangeButton(side: Side, shortcut: Str) {
  <button aria-keyshortcuts={shortcut} on.click={session.change_wish(side)}>
    <span>"Change " <kbd aria-hidden="true">{shortcut}</kbd></span>
    <small>"{side.name} wish"</small>
  </button>
}

// Each look has a shape of its own: green is tall rays, red a high fringe, and dark a few stars.
table drawing_of(look: Look) -> Literal {
  :green => "M1.5 -11L2.5 -19M5 -10L8.5 -17M8 -7.5L14 -13M10 -4L17.5 -7"
  :red   => "M3 -20.5A20.5 20.5 0 0 1 20.5 -2"
  :dark  => "M6 -18h0M14 -12h0M18 -4h0"
}

view HalfPicture(side: Side, look: Look) {
  <g class="look-{look.name}" transform="scale({if side == :left { -1 } else { 1 }} 1)">
    <path class="air" d="M0 1V-25A25 25 0 0 1 25 0V1Z"/>
    <path class="light" d={drawing_of(look)}/>
    <path class="ground" d="M0 1V-5A6 6 0 0 1 6 1Z"/>
  </g>
}

view Half(label: Str, look: Look, wanted: Look) {
  <p class="look-{look.name}" class.granted={look == wanted}>
    <small>"{label} "</small>
    <b>{look.name}</b>
    <span role="img" aria-label={if look == wanted { "as wished" } else { "not as wished" }}>
      <Icon name={if look == wanted { icons.check } else { icons.x }}/>
    </span>
  </p>
}

fn in_words(wish: Sky) -> Text {
  if wish.left == wish.right { return "{wish.left.name} on both sides" }
  "{wish.left.name} on the left and {wish.right.name} on the right"
}

fn warmth_in_words(steps: Int) -> Text {
  if steps == 0 { return "The egg is cold" }
  "Warmth {steps / steps_per_second} of {seconds_to_hatch}"
}

fn dawn_news(seconds: Int) -> Text {
  "Dawn came after {seconds / 60}:{(seconds % 60).zero_pad(2)}."
}
