// The words and buttons that lie over the picture.
import icons { Icon }
import widgets/dialog { Dialog }
import widgets/shortcuts
import widgets/tooltips { Tooltips }
import ./belt { Tally }
import ./card { Card }
import ./hint { Marks }
import ./keyboard
import ./session
import ./shield { Shield }

fn close_by_click(click: PointerEvent) {
  session.close_explanation()
  shield.raise(click, layer: :over_buttons)
}

pub view Panel() {
  <Marks/>
  <Shield/>
  <header>
    <h1>"Lights for the Long Night"</h1>
    <p>"Drag the field to squeeze it. "<br/>"Tap to shake it."</p>
  </header>
  <Card/>
  if session.world.belt.light == Tally {} {
    <p class="invitation">"Drag the field to light the sky."</p>
  }
  <div role="status">
    if session.world.nest.hatching is not none { <p class="hatched">"An egg has hatched!"</p> }
  </div>
  <footer>
    <Ledger/>
    // Each night has new buttons, so that lifting the space bar can't click one of the old.
    <Controls key={session.world.night}/>
  </footer>
  if session.is_explaining { <Explanation/> }
  <Tooltips popup_class="tip"/>
}

view Ledger() {
  live awake = session.world.herd.count(dinosaur => dinosaur.is_awake())
  live light = session.world.belt.light

  <div class="ledger">
    <p class="herd">"{@awake} of {session.world.herd.size} dinosaurs awake"</p>
    <ul aria-label="Units of energy">
      <li class="carried">"{session.world.belt.energy().with_commas()} in the field"</li>
      <li class="red">"{@light.red.with_commas()} red"</li>
      <li class="green">"{@light.green.with_commas()} green"</li>
      <li class="violet">"{@light.violet.with_commas()} violet"</li>
    </ul>
  </div>
}

view Controls() {
  <div class="controls" role="presentation" on.click={shield.raise(event)}>
    <button data-tip="Spill fast specks, for green" data-tip-keys="S" on.click={session.squeeze()}>
      <Icon name={icons.shrink}/>"Squeeze"
    </button>
    <button data-tip="Spill slow specks, for red" data-tip-keys="W" on.click={session.shake()}>
      <Icon name={icons.radio}/>"Shake"
    </button>
    <Switch
      label="Gusts"
      is_on={session.world.wind.is_on}
      data-tip="Let the solar wind light the sky"
      data-tip-keys="G"
      on.click={session.toggle_wind()}
    >
      <Icon name={icons.wind}/>
    </Switch>
    <Switch
      label="Forest"
      is_on={session.lens.is_close()}
      data-tip="Look closer"
      data-tip-keys="F"
      on.click={session.toggle_view()}
    >
      <Icon name={icons.tree_pine}/>
    </Switch>
    <button class="icon" aria-label="How it works" on.click={session.open_explanation()}>
      <Icon name={icons.info}/>
    </button>
  </div>
}

view Switch(label: Str, is_on: Bool, children: view(), ...button) {
  <button aria-pressed={is_on} ...>
    children()
    <span>
      "{label} "
      <small aria-hidden="true">
        if is_on { "on" } else { "off" }
      </small>
    </span>
  </button>
}

view Explanation() {
  <Dialog
    aria-label="About the lights"
    on.close={session.close_explanation()}
    on.click={if event.target_is_self { shield.raise(event, layer: :over_buttons) }}
  >
    <Shield/>
    <div class="stack">
      // The focus would otherwise go to Close, and scroll a short window to the end.
      <h2 tabindex="-1" autofocus>"Where the lights come from"</h2>
      <p>
        "Charged specks spiral along the planet's magnetic lines. Near each pole the field "
        "tightens and turns them back, so they stay above the air, and make no glow."
      </p>
      <p>
        "A squeeze or a wave tips some onto paths that reach the air, where each collision turns "
        "one unit of energy into light. Slow, amber specks are spent high up, where the air "
        "glows red. Fast, blue ones dive on into the green, and the fastest reach a violet hem."
      </p>
      <p>
        "Each egg wishes for a sky over the forest. The left half and the right are each judged by "
        "their flashes in the last five seconds: dark if there were fewer than 100, red if more "
        "than half were red, and otherwise green."
      </p>
      <p>
        "The egg warms while both halves match its wish, and cools while they don't. It hatches "
        "with twelve seconds of warmth. Hatch all three to bring the dawn, and then try another "
        "night, which has other wishes. A dot, an arrow or a ring on the field shows where the "
        "card's hint means."
      </p>
      <p>
        "If a wish is too hard, or you'd like another sky, change it with the two buttons on its "
        "card, or with L and R. Each press moves that half on, round dark, red and green, and "
        "leaves the egg cold. An egg needs some light, so it never wishes for dark on both sides."
      </p>
      <shortcuts.Sheet commands={keyboard.commands}/>
      <button class="primary" on.click={close_by_click(event)}>"Close"</button>
    </div>
  </Dialog>
}
