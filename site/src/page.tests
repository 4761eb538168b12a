// Helpers for page tests. Places are in the picture's millimeters, where the block's bottom left
// corner is at (60, 304).
import test_tabs { BrowserTab, TestColor, css, open_blank_tab }
import ./geometry { xy }

// Loads the page in a tab that has been made ready. With few frames, long waits are quick.
pub fn load(tab: BrowserTab, address: Str = "/") {
  tab.visit(address)
  tab.set_frame_rate(4)
}

// Opens the page, with the crack that it starts with.
pub fn open_page(width: Int = 1280, height: Int = 800, has_touch: Bool = false) -> BrowserTab {
  tab = open_blank_tab()
  if has_touch { tab.add_touch_screen() }
  tab.resize(width, height)
  load(tab)
  tab
}

pub fn open_touch_screen(width: Int, height: Int) -> BrowserTab {
  open_page(width: width, height: height, has_touch: true)
}

// Opens the page, and clears away the crack that it starts with.
pub fn open_lab() -> BrowserTab {
  tab = open_page()
  tab.click("Fresh block")
  tab
}

// How far down the page has been scrolled, in pixels.
pub fn scrolled(tab: BrowserTab) -> F64 { -tab.bounding_box(css("html")).y }

pub fn pixels(tab: BrowserTab, millimeters: F64) -> F64 {
  millimeters * tab.bounding_box(css("canvas")).width / 520.0
}

pub fn point_at(tab: BrowserTab, x: F64, y: F64) {
  tab.point_at(css("canvas"), pixels(tab, x), pixels(tab, y))
}

pub fn color_at(tab: BrowserTab, x: F64, y: F64) -> TestColor {
  tab.color_at(css("canvas"), pixels(tab, x), pixels(tab, y))
}

// Whether there's red syrup within a couple of millimeters.
pub fn shows_syrup(tab: BrowserTab, x: F64, y: F64) -> Bool {
  [xy(0.0, 0.0), xy(-1.2, 1.0), xy(1.2, -1.0)].any(offset => {
    color = color_at(tab, x + offset.x, y + offset.y)
    color.r > 120 and color.g < 70
  })
}

pub fn shows_thumb(tab: BrowserTab, x: F64, y: F64) -> Bool { color_at(tab, x + 8.0, y).g < 185 }

// The drops or flecks that have been injected, are inside and have erupted.
pub fn ledger(tab: BrowserTab, name: Str) -> List<Text> { tab.texts(css(".account.{name} b")) }

// This only presses the button. No time passes.
pub fn give_shots(tab: BrowserTab, shots: Int) {
  for _ in 0..shots { tab.click("Inject") }
}

// What the card says about the experiment on the bench.
pub fn brief(tab: BrowserTab) -> Text { tab.texts(css(".brief > p")).join("") }

pub fn caption(tab: BrowserTab) -> Text { tab.texts(css(".caption")).join("") }

pub data Reading { stress: Int, strength: Int }

// The gauge's figures, or none while it shows two dashes.
pub fn gauge(tab: BrowserTab) -> Reading? {
  shown = tab.texts(css(".reading b"))
  if shown == ["–", "–"] { return none }
  [some(stress), some(strength)] =
    shown.map(it => it.to_int()) else panic("it shows {shown.join(", ")}")
  Reading { stress, strength }
}

pub fn goal_text(tab: BrowserTab) -> List<Text> { tab.texts(css(".goal span")) }

pub fn ticked_tabs(tab: BrowserTab) -> List<Text> { tab.texts(css("[role=tab]:has(.solved)")) }

pub fn selected_tab(tab: BrowserTab) -> List<Text> {
  tab.texts(css("[role=tab][aria-selected=true]"))
}

pub fn settings(tab: BrowserTab) -> List<Text> { tab.texts(css(".setting")) }
