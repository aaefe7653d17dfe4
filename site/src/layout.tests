import test_tabs { BoundingBox, BrowserTab, css, open_blank_tab, open_tab }
import ./helpers { QuietSpeaker, hold_key, on_glass, toggle, write }
import ./rules/cupboard
import ./sound/speaker { Speaker }

with test_tabs, Speaker = QuietSpeaker {}

fn with_twelve_glasses() -> BrowserTab {
  tab = open_tab("/")
  write(tab, "C C# D D# E F F# G G# A/ A#/ C#6/")
  tab.click("Lay the table for this tune")
  tab
}

fn bottom(box: BoundingBox) -> F64 { box.y + box.height }
fn right(box: BoundingBox) -> F64 { box.x + box.width }

test "at 1280 by 800, twelve glasses and the jug stand in one row" {
  tab = with_twelve_glasses()
  tab.resize(1280, 800)
  boxes = tab.bounding_boxes(css(".place"))
  expect boxes.size == 13 and boxes.all(box => box.y == boxes[0].y)
  expect boxes[0].x >= 0.0 and right(boxes[12]) <= 1280.0
  expect tab.bounding_box(css("main")).height <= 800.0
}

test "with twelve glasses, nothing spills out of a card, a bead or the cupboard" {
  set_time_limit(120s)
  tab = with_twelve_glasses()
  for (width, height) in [
    (360, 780), (660, 900), (820, 1100), (844, 390), (1280, 800), (1920, 1080),
  ] {
    tab.resize(width, height)
    expect not tab.overflows_horizontally(css("html, header, .place-card, .bead"))
    tab.click("Cupboard")
    expect not tab.overflows_horizontally(css(".cupboard, .shelved"))
    tab.click("Close")
  }
}

test "on a phone, the header's buttons show their words, and nothing runs off the side" {
  set_time_limit(120s)
  tab = open_blank_tab()
  if each(true, false) { tab.add_touch_screen() }
  tab.visit("/")
  for width in [320, 360, 390, 560, 720] {
    tab.resize(width, 780)
    expect not tab.overflows_horizontally(css("html, header, header > *"))
    expect tab.texts(css("header > button"))[..3] == ["Cupboard", "Line them up", "Other glasses"]
    boxes = tab.bounding_boxes(css("header > *"))
    expect boxes[0].x >= 0.0 and right(boxes[4]) <= F64(width)
    for i in 1..5 { expect right(boxes[i - 1]) <= boxes[i].x }
  }
}

test "one glass stands in the middle with the jug, at its usual size" {
  set_time_limit(120s)
  tab = open_tab("/")
  (width, height) = each((1280, 800), (360, 780))
  tab.resize(width, height)
  usual = tab.bounding_box(on_glass(1, "")).width
  toggle(tab, cupboard.ready_made(0)[1..])
  (glass, jug) = (tab.bounding_box(on_glass(1, "")), tab.bounding_box(css("#jug")))
  expect (glass.width - usual).abs() < 0.1 and (glass.x + right(jug) - F64(width)).abs() < 1.0
}

test "on an upright phone no glass shrinks, and each can be seen along with the next bead" {
  set_time_limit(120s)
  tab = with_twelve_glasses()
  tab.set_reduced_motion(true)
  (width, height) = each((360, 640), (390, 844))
  tab.resize(width, height)
  for number in 1..=12 {
    rim = on_glass(number, ".instrument")
    tab.scroll_by(css(".advice"), 0, tab.bounding_box(rim).y - 150.0)
    (glass, bead) = (tab.bounding_box(rim), tab.bounding_box(css("[aria-current=step]")))

    // Nine glasses have always stood five to a row, with 4 pixels at each side.
    expect glass.width > F64(width - 8) / 5.0 - 0.1
    expect 0.0 <= bead.y and bottom(bead) <= glass.y
    expect bottom(glass) <= tab.bounding_box(css("main > footer")).y
  }
}

test "on a phone, the next bead is in view even after the longest note" {
  tab = open_tab("/")
  tab.set_reduced_motion(true)
  tab.set_frame_rate(10)
  tab.resize(360, 780)

  // Glass 4 is already in tune for F.
  write(tab, "F------- G G G G G G")
  hold_key(tab, "4", 4s)
  expect tab.count(css(".played")) == 1
  expect right(tab.bounding_box(css("[aria-current=step]"))) <= right(tab.bounding_box("The notes"))
}
