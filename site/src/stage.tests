// How the picture sits on a touch screen, where a finger on it doesn't scroll the page.
import test_tabs { BrowserTab, css, wait }
import ./geometry { Vector, xy }
import ./page { cm, move_finger, open_touch_screen, put_finger, scrolled, settings, shows_thumb }

with test_tabs

// Swipes straight up or down. The places are in the window's pixels.
fn swipe(tab: BrowserTab, x: F64, from: F64, to: F64) {
  top = scrolled(tab)
  tab.finger_down(css("html"), x, top + from)
  tab.finger_move(css("html"), x, top + to)
  tab.finger_up()
}

// Scrolls the middle of the picture as near to the middle of the window as it will go.
fn center_picture(tab: BrowserTab, height: F64) {
  picture = tab.bounding_box(css("canvas"))
  tab.scroll_by(css("html"), 0.0, picture.y + (picture.height - height) / 2.0)
}

fn is_in_view(tab: BrowserTab, target: Str, height: F64) -> Bool {
  box = tab.bounding_box(target)
  box.y >= 0.0 and box.y + box.height <= height
}

test "on a phone held sideways the whole picture shows, and swipes reach the top and the bottom" {
  set_time_limit(120s)
  (width, height) = each((800, 360), (667, 375), (568, 320))
  tab = open_touch_screen(width, height)
  tab.tap(each("Free play", "Sill", "My block"))
  tall = F64(height)
  center_picture(tab, tall)
  expect is_in_view(tab, css("canvas"), tall) and not tab.overflows_horizontally(css("html"))

  for _ in 0..4 { swipe(tab, 40.0, 20.0, tall - 20.0) }
  expect is_in_view(tab, css("[role=tablist]"), tall)
  for _ in 0..6 { swipe(tab, F64(width) - 40.0, tall - 20.0, 20.0) }
  expect is_in_view(tab, css(".panel > section:last-child"), tall)
}

test "on a phone held sideways a finger works the thumb, a paddle and the needle without scrolling" {
  set_time_limit(120s)
  (width, height) = each((800, 360), (667, 375), (568, 320))
  tab = open_touch_screen(width, height)
  tab.tap("Fresh block")
  center_picture(tab, F64(height))
  before = scrolled(tab)
  put_finger(tab, cm(18.0, 2.4))
  move_finger(tab, cm(18.0, 10.4))
  wait(500ms)
  expect shows_thumb(tab, cm(18.0, 10.4))
  tab.finger_up()
  put_finger(tab, cm(-2.0, 5.4))
  move_finger(tab, cm(-0.7, 15.4))
  tab.finger_up()
  put_finger(tab, cm(15.0, -2.3))
  move_finger(tab, cm(-5.5, 5.4))
  tab.finger_up()
  expect settings(tab) == ["50% in", "at rest", "2.0 cm"] and scrolled(tab) == before
}

// A strip along one edge of the window, and a place in it that's 20 pixels from that edge.
data Strip { across: F64, place: Vector }

fn widest_strip(tab: BrowserTab, width: F64, height: F64) -> Strip {
  picture = tab.bounding_box(css("canvas"))
  strips = [
    Strip { across: picture.x, place: xy(20.0, 20.0) },
    Strip { across: width - picture.x - picture.width, place: xy(width - 20.0, 20.0) },
    Strip { across: picture.y, place: xy(width / 2.0, 20.0) },
    Strip { across: height - picture.y - picture.height, place: xy(width / 2.0, height - 20.0) },
  ]

  strips.max_by(strip => strip.across) else panic("no strips")
}

// The strips are at their narrowest when the picture is in the middle of the window.
fn expect_room_to_scroll(tab: BrowserTab, width: Int, height: Int) {
  (wide, tall) = (F64(width), F64(height))
  tab.resize(width, height)
  center_picture(tab, tall)
  expect is_in_view(tab, css("canvas"), tall) and not tab.overflows_horizontally(css("html"))
  strip = widest_strip(tab, wide, tall)
  expect strip.across >= 40.0

  // A window that's tall enough shows the picture with no scrolling at all.
  before = scrolled(tab)
  if before == 0.0 { return }
  swipe(tab, strip.place.x, strip.place.y, tall / 2.0)
  expect scrolled(tab) != before
}

test "in a window of any shape the whole picture fits, and leaves a strip that a swipe scrolls" {
  set_time_limit(120s)
  width = each(320, 600, 832, 844, 1280)
  tab = open_touch_screen(width, 800)
  tab.tap(each("Free play", "My block"))
  for height in 240..=640 by 50 { expect_room_to_scroll(tab, width, height) }
}

test "on an upright phone or in a large window, the picture takes all the width that's free" {
  (width, height, expected) = each(
    (320, 480, 301.0),
    (390, 800, 371.0),
    (768, 1024, 749.0),
    (1280, 800, 896.0),
    (1920, 950, 1149.0),
  )
  expect open_touch_screen(width, height).bounding_box(css("canvas")).width.round() == expected
}
