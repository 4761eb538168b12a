// What the card says about each experiment, and how it's going.
import ./experiment { Experiment }
import ./goal { Goal }
import ./lesson { Lesson }

// A design that asks a question needs no other introduction.
pub fn introduce(lesson: Lesson) -> Text {
  match lesson {
    :free_play(_) => "Inject syrup, then drag a paddle or press on the block. Cracks curve toward whatever presses. For a challenge, pick a tab above."
    :built_in(experiment) => brief(experiment)
    _ if not lesson.question().is_empty() => ""
    _ if lesson.goal() is none => "Inject syrup, and see where it goes."
    else => "Spill the glitter between the flags."
  }
}

table brief(experiment: Experiment) -> Str {
  :steer    => "Spill the glitter between the flags. Push one paddle in, and a crack bends toward it."
  :thumb    => "The paddles are locked. Press and hold ahead of the crack to lead it to the flags, and then let go."
  :sill     => "Slide the needle under the stiff green layer, and spread a long sheet of syrup beneath it."
  :lid      => "A stiff layer seals the whole block, and more syrup only pools under it. What would pull it apart?"
  :shake    => "There’s too little syrup to rise by itself. Jiggle it, or coax it up with your thumb."
  :scars    => "No steering this time. Find the old scar that leads to the flags, and put the needle at its foot."
  :diamonds => "Get round the first layer, line up under the flags, and break through the second."
}

// What the experiment shows about real rock.
pub table moral(experiment: Experiment) -> Str {
  :steer    => "A sheet of rising magma is a dike. It lines up with the squeeze in the crust around it."
  :thumb    => "A volcano’s own weight does the same, and draws new dikes toward it."
  :sill     => "That’s a sill. Hadrian’s Wall runs along one, the Great Whin Sill."
  :lid      => "Where plates pull apart, as in Iceland, dikes split the crust with ease."
  :shake    => "Most dikes stall underground. A large earthquake may nudge one on its way."
  :scars    => "Magma reuses old cracks, so dikes are often found inside older dikes."
  :diamonds => "Kimberlite magma carries diamonds up from 150 km down, too fast for them to turn to graphite."
}

pub table describe_loss(goal: Goal) -> Str {
  :spill(_, _) => "Too much glitter missed the flags, so there isn’t enough left. Try again with a fresh block."
  :sill(_)     => "The syrup escaped before the sill was long enough. Try again with a fresh block."
}

pub fn describe_progress(goal: Goal, progress: Int) -> Text {
  match goal {
    :spill(flecks, _) if goal.flags() is none => "Flecks erupted: {progress} (goal {flecks})"
    :spill(flecks, _) => "Flecks between flags: {progress} (goal {flecks})"
    :sill(centimeters) => "Longest sill: {progress} cm (goal {centimeters})"
  }
}
