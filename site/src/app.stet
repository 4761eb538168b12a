import icons { Icon }
import widgets/dialog
import widgets/tabs
import widgets/toasts
import widgets/tooltips
import ./bench { Bench }
import ./block { Block }
import ./caption { Caption }
import ./card { Card }
import ./controls { Controls }
import ./crack { Crack }
import ./designer { Designer }
import ./easel { Easel, Hint }
import ./gauge { Gauge }
import ./hands
import ./help { Help }
import ./keys
import ./lab
import ./ledger { Ledger }
import ./run
import ./sharing { BrowserCopier, Copier, LinkNotice }
import ./sound
import ./stage { Stage }
import ./studio
import ./tab_row { TabRow }

with Copier = BrowserCopier {}

// The rules are proved of these ways to fill, nick and grow a crack, so the page may use no other.
claim never uses Block.inject except [Bench.tick]
claim never uses Crack.at_needle except [Block.inject]
claim never uses Crack.grow except [Block.move_cracks]
claim never uses Block.move_cracks except [Bench.tick]

// Only hands knows what has hold of a part, so only it may let one go, or put the thumb down.
claim never uses lab.release_plunger except [hands.release]
claim never uses lab.lift_thumb except [hands.release]
claim never uses lab.put_thumb except [hands.drag, hands.move_thumb]

// Nobody's design is replaced without their say-so, and only reaching a goal ticks it.
claim before studio.replace_design(_) { dialog.confirm returned true }
claim never uses studio.note_solved except [run.check_goal]

view Page() {
  var shows_help = false

  <div class="lab dark" on.keydown={keys.press(event)} on.keyup={hands.lift_key(event)}>
    <header>
      <h1>"Magma in a Gelatin Block"</h1>
      <TabRow/>
      <button
        class="ghost icon"
        aria-label="How it works"
        data-tip="How it works"
        on.click={
          hands.let_go_of_everything()
          @shows_help = true
        }
      >
        <Icon name={icons.circle_help}/>
      </button>
    </header>
    <main>
      <LinkNotice/>
      <tabs.Panel id="experiments" class="bench">
        if run.is_designing {
          <div class="stage easel"><Easel/><Toolbar/><Hint/></div>
          <div class="panel"><Designer/></div>
        } else {
          <div class="stage"><Stage/><Toolbar/><Caption/></div>
          <div class="panel">
            <Card/>
            <Controls/>
            <Gauge/>
            <Ledger/>
          </div>
        }
      </tabs.Panel>
    </main>
    if @shows_help { <Help on.close={@shows_help = false}/> }
    <dialog.ConfirmDialog/>
    <toasts.ToastList/>
    <tooltips.Tooltips/>
  </div>
}

view Toolbar() {
  <div class="toolbar">
    <button class="small" aria-pressed={stage.shows_stress} on.click={stage.toggle_stress()}>
      <Icon name={icons.rainbow}/>
      <span>"See the stress"</span>
    </button>
    <button
      class="small icon"
      aria-label="Sound"
      data-tip="Sound"
      aria-pressed={sound.is_on}
      on.click={sound.toggle()}
    >
      <Icon name={if sound.is_on { icons.volume_2 } else { icons.volume_x }}/>
    </button>
  </div>
}
