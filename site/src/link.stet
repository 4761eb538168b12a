// The part of an address after its #, which holds a whole design. JSON is only whole with its last
// brace, so a link that's cut short can't pass for a smaller design.
import codec
import json
import ./design { Design, Draft, keeps_the_limits }

const label = "design="

pub fn fragment_for(draft: Draft) -> Text { label + codec.base64_url(json.encode(draft)) }

pub fn design_in(fragment: Str) -> Design? {
  text = try codec.from_base64_exact(try fragment.strip_prefix(label), codec.base64_url_safe)
  Design.of(json.decode_strict<Draft>(text) catch _ { return none })
}

// A link opens exactly what it was made from, or nothing if that breaks a limit.
pub proof fn a_link_holds_exactly_its_design(draft: Draft) {
  spec opened = design_in(fragment_for(draft))
  claim (opened is not none) == keeps_the_limits(draft)
  claim if opened is some(design) { design == draft }
}
