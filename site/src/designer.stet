// The panel for designing "My block". It can make every change, by keyboard alone.
import icons { Icon }
import ./bin_button { BinButton }
import ./cargo { Cargo }
import ./change { Change, new_aim }
import ./design { Aim, Slab, place_step }
import ./experiment { Tool }
import ./run
import ./sharing { CopyLinkButton }
import ./studio { Topic }

live setup = studio.design.setup

pub view Designer() {
  <Words/>
  <Layers/>
  <Tools/>
  <Goal/>
}

view Words() {
  // What's being typed stays in its field until the focus leaves, even while it's refused, so that
  // a title can be cleared and typed afresh.
  var title: Text? = none
  var question: Text? = none

  <section class="brief form" aria-label="This design">
    <label>
      "Title"
      <input
        class="title"
        value={@title else studio.design.title}
        on.input={
          @title = value
          studio.revise(:title(value))
        }
        on.blur={@title = none}
      />
    </label>
    <label>
      "Question"
      <textarea
        placeholder="What should the class find out?"
        value={@question else studio.design.question}
        on.input={
          @question = value
          studio.revise(:question(value))
        }
        on.blur={@question = none}
      ></textarea>
    </label>
    <Reason topic={:words}/>
    <footer>
      <button
        id="try-it"
        class="primary"
        on.click={
          run.try_design()
          Window.focus("design")
        }
      >
        <Icon name={icons.play}/>"Try it"
      </button>
      <CopyLinkButton design={studio.design}/>
    </footer>
  </section>
}

view Reason(topic: Topic) {
  if studio.refusal is some(refusal) and refusal.topic == topic {
    <p class="refusal" role="alert">{refusal.reason}</p>
  }
}

view Layers() {
  <section class="form" aria-label="Stiff layers">
    <h2>
      "Stiff layers"
      <button id="add-layer" class="small" on.click={studio.add_layer()}>
        <Icon name={icons.plus}/>"Add a layer"
      </button>
    </h2>
    if @setup.layers.is_empty() {
      <p class="muted">"There are none, so the block is soft all through."</p>
    } else {
      <div class="layer" aria-hidden="true">
        <span></span><span>"From"</span><span>"To"</span><span>"Up"</span>
      </div>
    }
    for at, slab in @setup.layers key at { <LayerRow at={at} slab={slab}/> }
    <Reason topic={:layers}/>
  </section>
}

view LayerRow(at: Int, slab: Slab) {
  live name = "Layer {at + 1}"

  fn move_to(to: Slab) { studio.revise(:move_layer(at, to)) }

  fn nudge(event: KeyEvent) {
    (across, up) = match event.key {
      "ArrowLeft" => (-place_step, 0)
      "ArrowRight" => (place_step, 0)
      "ArrowUp" => (0, place_step)
      "ArrowDown" => (0, -place_step)
      else => return
    }

    event.prevent_default()
    move_to(Slab { left: slab.left + across, right: slab.right + across, y: slab.y + up })
  }

  <div class="layer">
    <button
      class="grip"
      aria-label="Move layer {at + 1} by the arrow keys"
      data-tip="The arrow keys move it"
      on.keydown={nudge(event)}
    >
      "{at + 1}"
    </button>
    <Place name="{@name} from" place={slab.left} on.set={move_to(Slab { ..slab, left: value })}/>
    <Place name="{@name} to" place={slab.right} on.set={move_to(Slab { ..slab, right: value })}/>
    <Place name="{@name} up" place={slab.y} on.set={move_to(Slab { ..slab, y: value })}/>
    <BinButton at={at}/>
  </div>
}

view Tools() {
  <section class="form" aria-label="Tools">
    <h2>"Tools" <span>"{Cargo.mixed(@setup.drops).glitter} flecks in the syringe"</span></h2>
    <div class="fields">
      <label>
        "Syringe"
        <Count
          name="Syringe"
          unit="drops"
          count={@setup.drops}
          on.set={studio.revise(:drops(value))}
        />
      </label>
      <label>
        "Needle starts at"
        <Place
          name="Needle starts at"
          place={@setup.needle_x}
          on.set={studio.revise(:needle(value))}
        />
      </label>
    </div>
    <div class="locks">
      "Lock"
      for tool in Tool.all {
        <label>
          <input
            type="checkbox"
            aria-label="Lock the {tool.name}"
            checked={not studio.design.allows(tool)}
            on.change={studio.revise(:lock(tool, checked))}
          />
          {tool.name}
        </label>
      }
    </div>
    <Reason topic={:tools}/>
  </section>
}

view Goal() {
  fn set(aim: Aim?) { studio.revise(:aim(aim)) }

  <section class="form" aria-label="Goal">
    <h2>"Goal"</h2>
    <label>
      <input
        type="checkbox"
        checked={@setup.aim is not none}
        on.change={set(if checked { new_aim(studio.design, 100, 300) } else { none })}
      />
      "Spill glitter between two flags"
    </label>
    if @setup.aim is some(aim) {
      <div class="fields">
        <label>
          "Flecks"
          <Count
            name="Flecks"
            unit=""
            count={aim.flecks}
            on.set={set(Aim { ..aim, flecks: value })}
          />
        </label>
        <label>
          "Left flag"
          <Place name="Left flag" place={aim.from} on.set={set(Aim { ..aim, from: value })}/>
        </label>
        <label>
          "Right flag"
          <Place name="Right flag" place={aim.to} on.set={set(Aim { ..aim, to: value })}/>
        </label>
      </div>
    }
    <Reason topic={:goal}/>
  </section>
}

type Centimeters = Decimal(1)

// A number is only taken once it's entered, since 1201 is typed by way of 120. The fields have no
// limits of their own, so that the design can give its reason.
view Place(name: Str, place: Int, on.set: Int) {
  <span class="input">
    <input
      type="number"
      step="0.5"
      aria-label={name}
      value={Centimeters.units(place)}
      on.change={on.set(value.units)}
    />
    "cm"
  </span>
}

view Count(name: Str, unit: Str, count: Int, on.set: Int) {
  <span class="input">
    <input type="number" aria-label={name} value={count} on.change={on.set(value)}/>
    {unit}
  </span>
}
