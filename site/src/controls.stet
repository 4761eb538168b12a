// Buttons and sliders for what can also be done by hand in the picture. One that's out of use for
// now says so by aria-disabled, since `disabled` would take the keyboard's focus away from it.
import icons { Icon }
import ./bench { leftmost_needle, rightmost_needle }
import ./grip { Paddles }
import ./hands
import ./lab
import ./parts { Side }
import ./tap_button { TapButton }

pub view Controls() {
  <section class="controls" aria-label="Controls">
    <div class="actions" on.mousedown={hands.keep_thumb_down(event)}>
      <InjectButton/>
      <TapButton data-tip="Shake a stalled crack loose" data-tip-keys="J" on.press={lab.jiggle()}>
        <Icon name={icons.waves}/>"Jiggle"
      </TapButton>
      <TapButton
        data-tip="Let the paddles rest"
        data-tip-keys="X"
        aria-disabled={lab.bench.paddles == Paddles {}}
        on.press={lab.rest_paddles()}
      >
        "Relax"
      </TapButton>
      <TapButton
        data-tip="Clear your scars and empty cracks"
        data-tip-keys="H"
        aria-disabled={not lab.bench.block.can_heal()}
        on.press={lab.heal()}
      >
        "Heal"
      </TapButton>
    </div>
    <PaddleSlider side={:left} name="Left paddle"/>
    <PaddleSlider side={:right} name="Right paddle"/>
    <NeedleSlider/>
  </section>
}

// A pointer holds the plunger for as long as it's down. A click that comes from the keyboard has
// no count, and gives one shot. The empty `on.pointermove` makes the button follow a pointer
// that slides off it, or it would never hear that one lift.
view InjectButton() {
  <button
    class="primary inject"
    data-tip="Hold for more"
    data-tip-keys="I"
    class.pumping={lab.bench.is_pumping()}
    aria-disabled={lab.bench.syringe.is_empty()}
    on.pointerdown={hands.grab(event, :plunger)}
    on.pointermove={}
    on.pointerup={hands.let_go(event)}
    on.pointercancel={hands.let_go(event)}
    on.click={if event.click_count == 0 { lab.shoot() }}
    on.keydown.enter={if event.repeat { event.prevent_default() }}
    on.contextmenu.prevent={}
  >
    <Icon name={icons.syringe}/>
    "Inject"
  </button>
}

view PaddleSlider(side: Side, name: Str) {
  live push = lab.push_of(side)

  // Each slider moves the same way as its paddle.
  <label class="slider">
    <span>{name}</span>
    <input
      type="range"
      aria-label={name}
      aria-valuetext={describe_push(@push)}
      dir={if side == :left { "ltr" } else { "rtl" }}
      min="-100"
      max="100"
      step="5"
      disabled={not lab.can_use(:paddles)}
      value={@push}
      on.input={lab.push_paddle(side, value)}
    />
    <span class="setting">
      if lab.can_use(:paddles) { {describe_push(@push)} } else { "locked" }
    </span>
  </label>
}

fn describe_push(push: Int) -> Text {
  if push == 0 { "at rest" } else if push > 0 { "{push}% in" } else { "{-push}% out" }
}

view NeedleSlider() {
  live x: Int = lab.bench.needle_x
  live centimeters = "{(F64(@x) / 10.0).to_fixed(1)} cm"

  <label class="slider">
    <span>"Needle"</span>
    <input
      type="range"
      aria-label="Needle"
      aria-valuetext={@centimeters}
      min={leftmost_needle}
      max={rightmost_needle}
      disabled={not lab.can_use(:needle)}
      aria-disabled={lab.bench.is_pumping()}
      value={@x}
      on.input={lab.move_needle(value)}
    />
    <span class="setting">
      if lab.can_use(:needle) { {@centimeters} } else { "locked" }
    </span>
  </label>
}
