// The keyboard's shortcuts.
import widgets/shortcuts { Command }
import ./hands
import ./lab
import ./run
import ./stage

pub table Shortcut | label: Str                         | keys: Str {
  inject           | "Inject, for as long as it’s held" | "i"
  jiggle           | "Jiggle"                           | "j"
  steer_left       | "Steer left"                       | "a"
  steer_right      | "Steer right"                      | "d"
  stretch          | "Stretch"                          | "w"
  squeeze          | "Squeeze"                          | "s"
  rest             | "Let the paddles rest"             | "x"
  heal             | "Heal"                             | "h"
  polarize         | "See the stress"                   | "p"
  fresh_block      | "Fresh block"                      | "n"
}

pub live commands = Shortcut.all.map(id => Command { id, label: id.label, keys: id.keys })

var listener = shortcuts.Listener()

pub fn press(event: KeyEvent) {
  shortcut = @listener.press(event, @commands) else return
  if run.is_designing and shortcut != :polarize { return }
  match shortcut {
    :steer_left => nudge_paddles(10, -10)
    :steer_right => nudge_paddles(-10, 10)
    :stretch => nudge_paddles(-20, -20)
    :squeeze => nudge_paddles(20, 20)
    :rest => lab.rest_paddles()
    :jiggle => lab.jiggle()
    _ if event.repeat => return
    :inject => hands.hold_plunger(event)
    :heal => lab.heal()
    :polarize => stage.toggle_stress()
    :fresh_block => run.begin(lab.lesson)
  }
}

fn nudge_paddles(left: Int, right: Int) {
  lab.push_paddle(:left, lab.push_of(:left) + left)
  lab.push_paddle(:right, lab.push_of(:right) + right)
}
