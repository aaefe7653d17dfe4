import test_tabs { css, open_tab, wait }
import ./helpers {
  QuietSpeaker, advice, drops, drops_in, hold_button, hold_key, number_in, on_glass, pour_to_lines,
  tally, warning,
}
import ./sound/speaker { Speaker }

with test_tabs, Speaker = QuietSpeaker {}

test "a click or a key press moves one drop" {
  tab = open_tab("/")
  tab.click("Pour into glass 1")
  tab.press_in("Pour into glass 1", each("enter", "space"))
  tab.click("Take water from glass 9")
  wait(2s)
  expect drops_in(tab, 1) == 62 and drops_in(tab, 9) == 21
  expect tally(tab) == "376 in the jug 374 in the glasses 750 drops in all"
  expect Speaker.drip.calls.size == 3 and tab.count(css(".tipped-jug")) == 0
}

test "a tap moves one drop" {
  tab = open_tab("/")
  tab.tap("Pour into glass 1")
  wait(2s)
  expect drops_in(tab, 1) == 61
}

test "a long pour hesitates on the line, where the glass is in tune" {
  tab = open_tab("/")
  hold_button(tab, "Pour into glass 2", each(1400ms, 2100ms))
  expect drops_in(tab, 2) == 89 and advice(tab) == "Right on the line."
  expect tab.count(on_glass(2, ".tipped-jug")) == 1
  expect tab.texts(on_glass(2, ".task")) == ["in tune"]
  expect tab.texts(css(".bead.tuned")) == ["2 C5", "2 C5", "2 C5"]
  expect number_in(tab, on_glass(2, ".surface"), "cy")
    == number_in(tab, on_glass(2, ".fill-line ellipse"), "cy")
  expect Speaker.clink.calls.map(call => call.args.hertz.to_fixed(0)) == ["524"]
}

test "pouring goes on past the line until the glass is full or the jug is empty" {
  tab = open_tab("/")
  hold_button(tab, "Pour into glass 2", 10s)
  expect drops_in(tab, 2) == 210 and advice(tab) == "That glass is full, so it goes no lower."
  hold_button(tab, "Pour into glass 1", 10s)
  hold_button(tab, "Pour into glass 8", 10s)
  expect drops_in(tab, 8) == 69 and advice(tab).starts_with("The jug is empty.")
  expect tally(tab) == "0 in the jug 750 in the glasses 750 drops in all"
  hold_button(tab, "Take water from glass 1", 10s)
  expect advice(tab) == "That glass is empty, so it goes no higher."
  expect tally(tab) == "240 in the jug 510 in the glasses 750 drops in all"
}

test "a ringing glass falls in pitch as it's filled" {
  tab = open_tab("/")
  tab.key_down("1")
  hold_button(tab, "Pour into glass 1", 5s)
  heard = Speaker.sing.calls.map(call => call.args.hertz)
  for i in 1..heard.size { expect heard[i] <= heard[i - 1] }
  expect heard[0] > 430.0 and heard[heard.size - 1].to_fixed(0) == "328"
}

test "a pour ends if the focus moves on or the tab is left" {
  tab = open_tab("/")
  tab.focus("Pour into glass 1")
  tab.key_down("space")
  wait(1s)
  if each(true, false) { tab.focus("Mute") } else { tab.hide() }
  poured = drops_in(tab, 1)
  wait(2s)
  expect poured > 90 and drops_in(tab, 1) == poured
}

test "a pour ends when the pointer is let go somewhere else" {
  tab = open_tab("/")
  tab.hover("Pour into glass 1")
  tab.pointer_down()
  tab.point_at(css("h1"), 5, 5)
  tab.pointer_up()
  wait(2s)
  expect drops_in(tab, 1) == 61
}

test "there's one jug, so a second finger takes it from the first" {
  tab = open_tab("/")
  tab.finger_down("Pour into glass 1", 9, 9, finger: 1)
  tab.finger_down("Pour into glass 9", 9, 9, finger: 2)
  tab.finger_up(finger: 1)
  wait(3s)
  expect drops_in(tab, 1) == 61 and drops_in(tab, 9) == 90
  expect tally(tab) == "308 in the jug 442 in the glasses 750 drops in all"
}

test "the page can pour to every line itself" {
  tab = open_tab("/")
  pour_to_lines(tab)
  expect drops(tab) == "60 89 91 82 30 128 88 30 22"
  expect tab.texts(css(".sounding strong"))[1..7] == ["C5", "D5", "E5", "G5", "F5", "A5"]
  expect tally(tab) == "130 in the jug 620 in the glasses 750 drops in all"
  expect tab.count(css(".bead.tuned")) == 14 and tab.is_disabled("Pour for me")
  expect tab.count(css(".tipped-jug")) == 0
}

test "a glass is in tune a little way off its line, and a drop further she's told to take it out" {
  tab = open_tab("/")
  pour_to_lines(tab)
  tab.click("Listen")
  expect advice(tab) == "This is how it goes."
  tab.click("Stop")
  hold_key(tab, "1", 1s)
  card = on_glass(5, ":is(.sounding, .task)")
  for _ in 0..7 { tab.click("Pour into glass 5") }
  expect drops_in(tab, 5) == 37 and tab.texts(card) == ["G5 −11¢", "in tune"]
  expect tab.is_enabled("Pour for me")
  tab.click("Pour into glass 5")
  expect tab.texts(card) == ["G5 −13¢", "take out 8"]
  expect advice(tab) == "Hold − under glass 5 to bring it down to its line."
}

test "if the tune changes while the page pours, it pours for the new one" {
  tab = open_tab("/")
  tab.double_click("Pour for me")
  wait(1s)
  tab.type("Tune", "Happy Birthday")
  wait(20s)
  expect tab.count(css(".task.tuned")) == 8
}

test "the player can take the jug back from the page" {
  tab = open_tab("/")
  tab.click("Pour for me")
  wait(1s)
  tab.click("Pour into glass 1")
  before = tally(tab)
  wait(5s)
  expect tally(tab) == before and tab.is_enabled("Pour for me")
}

test "a key that takes more water than there is still gets its lines, and says so" {
  tab = open_tab("/")
  tab.type("Tune", "Amazing Grace")
  for _ in 0..2 { tab.click("A semitone lower") }
  expect warning(tab) == "This key takes 843 drops, and there are only 750."
  pour_to_lines(tab)
  expect tab.count(css(".fill-line")) == 6 and tab.count(css(".task.to-do")) > 0
  expect tally(tab) == "0 in the jug 750 in the glasses 750 drops in all"
  tab.click("Move it 1 semitone up")
  pour_to_lines(tab)
  expect tab.count(css(".task.tuned")) == 6
}

test "if no glass can spare any water, she isn't sent to look for one" {
  tab = open_tab("/")
  tab.type("Tune", "Amazing Grace")
  for _ in 0..2 { tab.click("A semitone lower") }
  pour_to_lines(tab)
  hold_key(tab, "1", 1s)
  expect advice(tab) == "The jug is empty, and no glass has water to spare."
}

test "with the jug empty, she's sent to another glass just when a card shows water to spare" {
  tab = open_tab("/")
  tab.type("Tune", "Happy Birthday")
  for _ in 0..each(0..3) { tab.click("A semitone lower") }
  if each(true, false) { pour_to_lines(tab) }

  // This ends at glass 1, which has no line for the advice to remark on.
  for number in [3, 2, 1] { hold_button(tab, "Pour into glass {number}", 8s) }
  expect tally(tab).starts_with("0 in the jug")

  var can_spare = false
  for place, task in tab.texts(css(".task")) {
    if task.starts_with("take out") or (task == "spare" and drops_in(tab, place + 1) > 0) {
      can_spare = true
    }
  }

  expect advice(tab).contains("Hold −") == can_spare
}

test "the water in the jug falls as it's poured, and rises as it's taken back" {
  tab = open_tab("/")
  height = -number_in(tab, css("#jug .surface"), "cy")
  hold_button(tab, "Pour into glass 1", 2s)
  expect -number_in(tab, css("#jug .surface"), "cy") < height
  hold_button(tab, "Take water from glass 1", 5s)
  expect -number_in(tab, css("#jug .surface"), "cy") > height
}
