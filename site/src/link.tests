import ./design { changed, first_design, ledge, stack_of }

test "a link that has been handed out goes on opening" {
  fragment = "design="
    + "eyJ0aXRsZSI6IkxlZGdlIiwicXVlc3Rpb24iOiJJcyA8Yj50aGlzPC9iPiBhIHdheSBpbj8gNTAlICYgbcOh"
    + "cyIsInNldHVwIjp7ImxheWVycyI6W3sibGVmdCI6MCwicmlnaHQiOjI1MCwieSI6MTIwfV0sImRyb3BzIjox"
    + "MjAsIm5lZWRsZV94IjoxNTAsImxvY2tzIjp7InBhZGRsZXMiOnRydWUsInRodW1iIjp0cnVlLCJuZWVkbGUi"
    + "OmZhbHNlfSwiYWltIjp7ImZsZWNrcyI6NDAsImZyb20iOjI0MCwidG8iOjI4MH19fQ"
  expect design_in(fragment) == ledge
}

test "a link holds any words exactly" (title: Text, question: Text) {
  design = Design.of(Draft { ..ledge, title, question }) else return
  expect design_in(fragment_for(design)) == design
}

test "a link that's cut short anywhere is refused" {
  // Each length of title ends the base 64 at a different point in a group.
  design: Design = Draft { ..each(ledge, first_design), title: each("a", "ab", "abc") }
  whole = fragment_for(design)
  expect design_in(whole) == design
  for size in 0..whole.size { expect design_in(whole[..size]) is none }
}

test "a link that's well formed is refused just when it breaks a limit" {
  expect design_in(fragment_for(changed(ledge, it => it.setup.layers = stack_of(6)))) is not none
  expect design_in(fragment_for(changed(ledge, it => it.setup.layers = stack_of(7)))) is none
  expect design_in(fragment_for(changed(ledge, it => it.setup.drops = 1200))) is not none
  expect design_in(fragment_for(changed(ledge, it => it.setup.drops = 1201))) is none
}

test "a link with a part that's missing, misnamed or mistyped is refused whole" {
  (part, damaged) = each(
    (`"drops":120,`, ""),
    (`"aim"`, `"aiM"`),
    (`"y":120`, `"y":120.5`),
    (`"y":120`, `"y":99999999999999999999`),
  )
  text = json.encode(ledge).replace(part, damaged)
  expect design_in("design={codec.base64_url(text)}") is none
}
