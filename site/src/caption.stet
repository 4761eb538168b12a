// The line under the picture, with all the words that it can have during a run.
import ./lab
import ./report { Activity }

// A title and the sentence after it. There can only be a next crack while there's syrup for one.
table words_for(activity: Activity, is_syringe_empty: Bool) -> (Text, Text) {
  :waiting    | _     => ("Ready.", "Tap Inject for one shot of syrup, or hold it for more.")
  :finished   | true  => ("All out.", "The cracks have closed, and the syringe is empty.")
  :finished   | false => ("All out.", "The cracks have closed, but the next one may follow a scar.")
  :healed     | true  => ("Healed.", "The gelatin has knit together, and the syringe is empty.")
  :healed     | false => ("Healed.", "The gelatin has knit together, so the next shot meets it unbroken.")
  :rising     | _     => ("Rising.", "The light syrup splits the gelatin ahead, and the tail pinches shut.")
  :following  | _     => ("On an old scar.", "The gelatin is weaker here, so the crack keeps to it.")
  :flattening | _     => ("Running sideways.", "A flat crack gets little lift, and soon slows down.")
  :spreading  | _     => ("Spreading.", "The stiff layer is too strong, so the syrup runs under it as a sill.")
  :piercing   | _     => ("Breaking through!", "The stress at the tip beats even the stiff layer.")
  :joining    | _     => ("Joining.", "Two cracks have met, and the syrup gathers in one of them.")
  :erupting   | _     => ("Erupting!", "The glitter rides out with the syrup, as diamonds do in magma.")
  :stalled    | _     => ("Stalled.", "The tip is too weak. It needs more syrup, a stretch or a jiggle.")
  :pinned     | _     => ("Pinned.", "The gelatin right under a thumb is pressed shut.")
  :pooled     | _     => ("Pooled.", "More syrup feeds a sill, and a hard stretch can break its roof.")
}

// For a while after healing, this takes the place of any activity's sentence.
const open_crack_note: Text = "A crack can’t heal while there’s syrup in it."

pub view Caption() {
  live words = words_for(lab.report.activity, lab.bench.syringe.is_empty())
  live detail = if lab.explains_open_crack { open_crack_note } else { @words.1 }

  <p class="caption" role="status"><strong>{@words.0}</strong>" {@detail}"</p>
}
