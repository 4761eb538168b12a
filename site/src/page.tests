// Helpers for page tests.
import test_tabs { BrowserTab, TestColor, css, open_blank_tab }
import ./geometry { Vector, xy }

// Loads the page in a tab that has been made ready. With few frames, long waits are quick.
pub fn load(tab: BrowserTab, address: Str = "/") {
  tab.visit(address)
  tab.set_frame_rate(4)
}

// Opens the page, with the crack that it starts with.
pub fn open_page(width: Int = 1280, height: Int = 800, has_touch: Bool = false) -> BrowserTab {
  tab = open_blank_tab()
  if has_touch { tab.add_touch_screen() }
  tab.resize(width, height)
  load(tab)
  tab
}

pub fn open_touch_screen(width: Int, height: Int) -> BrowserTab {
  open_page(width: width, height: height, has_touch: true)
}

// Opens the page, and clears away the crack that it starts with.
pub fn open_lab() -> BrowserTab {
  tab = open_page()
  tab.click("Fresh block")
  tab
}

// How far down the page has been scrolled, in pixels.
pub fn scrolled(tab: BrowserTab) -> F64 { -tab.bounding_box(css("html")).y }

// The picture's measures are in millimeters from its top left corner. They're written out again
// here, so that the tests notice if the block moves.
const picture_width = 520.0
const block_corner = xy(60.0, 304.0)

// A place in the picture. Tests give it as the page does, in centimeters from the block's bottom
// left corner. The block is 40 across and 24 up.
pub fn cm(across: F64, up: F64) -> Vector { block_corner + xy(across, -up) * 10.0 }

// How far a place is from the canvas's top left corner, in pixels.
pub fn pixels(tab: BrowserTab, place: Vector) -> Vector {
  place * tab.bounding_box(css("canvas")).width / picture_width
}

pub fn point_at(tab: BrowserTab, place: Vector) {
  at = pixels(tab, place)
  tab.point_at(css("canvas"), at.x, at.y)
}

// Drags with the mouse, and lets go.
pub fn drag_between(tab: BrowserTab, from: Vector, to: Vector) {
  point_at(tab, from)
  tab.pointer_down()
  point_at(tab, to)
  tab.pointer_up()
}

// The finger stays down until the test lifts it.
pub fn put_finger(tab: BrowserTab, place: Vector, finger: Int = 1) {
  at = pixels(tab, place)
  tab.finger_down(css("canvas"), at.x, at.y, finger: finger)
}

pub fn move_finger(tab: BrowserTab, place: Vector, finger: Int = 1) {
  at = pixels(tab, place)
  tab.finger_move(css("canvas"), at.x, at.y, finger: finger)
}

pub fn color_at(tab: BrowserTab, place: Vector) -> TestColor {
  at = pixels(tab, place)
  tab.color_at(css("canvas"), at.x, at.y)
}

// Whether there's red syrup within a couple of millimeters.
pub fn shows_syrup(tab: BrowserTab, place: Vector) -> Bool {
  [xy(0.0, 0.0), xy(-1.2, 1.0), xy(1.2, -1.0)].any(offset => {
    color = color_at(tab, place + offset)
    color.r > 120 and color.g < 70
  })
}

pub fn shows_thumb(tab: BrowserTab, place: Vector) -> Bool {
  color_at(tab, place + xy(8.0, 0.0)).g < 185
}

// The drops or flecks that have been injected, are inside and have erupted.
pub fn ledger(tab: BrowserTab, name: Str) -> List<Text> { tab.texts(css(".account.{name} b")) }

// This only presses the button. No time passes.
pub fn give_shots(tab: BrowserTab, shots: Int) {
  for _ in 0..shots { tab.click("Inject") }
}

pub fn press_times(tab: BrowserTab, key: Str, times: Int) {
  for _ in 0..times { tab.press(key) }
}

// What the card says about the experiment on the bench.
pub fn brief(tab: BrowserTab) -> Text { tab.texts(css(".brief > p")).join("") }

pub fn caption(tab: BrowserTab) -> Text { tab.texts(css(".caption")).join("") }

pub data Reading { stress: Int, strength: Int }

// The gauge's figures, or none while it shows two dashes.
pub fn gauge(tab: BrowserTab) -> Reading? {
  shown = tab.texts(css(".reading b"))
  if shown == ["–", "–"] { return none }
  [some(stress), some(strength)] =
    shown.map(it => it.to_int()) else panic("it shows {shown.join(", ")}")
  Reading { stress, strength }
}

pub fn goal_text(tab: BrowserTab) -> List<Text> { tab.texts(css(".goal span")) }

pub fn ticked_tabs(tab: BrowserTab) -> List<Text> { tab.texts(css("[role=tab]:has(.solved)")) }

pub fn selected_tab(tab: BrowserTab) -> List<Text> {
  tab.texts(css("[role=tab][aria-selected=true]"))
}

pub fn settings(tab: BrowserTab) -> List<Text> { tab.texts(css(".setting")) }
