import test_tabs { BrowserTab, css, role, wait }
import ./page_steps { after_seasons, card_title, choose, figures, forecast_pegs, leader, left_arm }

with test_tabs

fn point_to(tab: BrowserTab, x: F64, y: F64) { tab.point_at(css("#tree"), x, y) }

// Takes hold of the left arm of a tree in its second year, and pulls it to a place.
fn pulling_left_arm(x: F64, y: F64) -> BrowserTab {
  tab = after_seasons(1)
  wait(2s)
  point_to(tab, 500.0, 480.0)
  tab.pointer_down()
  point_to(tab, x, y)
  expect tab.count(css(".dragging")) == 1
  tab
}

test "a dragged shoot bends at once, and is tied when it's let go" {
  tab = pulling_left_arm(440.0, 550.0)
  expect tab.count(role(:option, "Level shoot on D3, 1 left")) == 1 and card_title(tab) == left_arm
  tab.pointer_up()
  expect card_title(tab) == "Level shoot on D3, 1 left"
  tab.click("Undo")
  expect tab.count(role(:option, left_arm)) == 1 and figures(tab).starts_with("Year 2")
}

test "a shoot that's dragged onto other wood springs back" {
  tab = pulling_left_arm(560.0, 430.0)
  expect tab.count(css(".cross")) == 1
  tab.pointer_up()
  expect card_title(tab) == left_arm and tab.has_text(css(".toast"), "other wood")
}

test "Escape abandons a drag" {
  tab = pulling_left_arm(440.0, 550.0)
  tab.press("escape")
  point_to(tab, 430.0, 550.0)
  tab.pointer_up()
  expect tab.count(role(:option, left_arm)) == 1
}

test "the right mouse button chooses no shoot" {
  tab = after_seasons(1)
  wait(2s)
  point_to(tab, 500.0, 480.0)
  tab.right_click(css("#tree"))
  expect tab.attribute(css(".pointed"), "aria-label") == left_arm
  expect card_title(tab) == "Tend the tree"
}

test "a dragged shoot springs back when the window loses the focus, and stays chosen" {
  tab = pulling_left_arm(470.0, 540.0)
  expect tab.count(role(:option, "Level shoot on D3, 1 left")) == 1
  tab.hide()
  tab.show()
  expect tab.count(role(:option, left_arm)) == 1
  tab.pointer_up()
  expect tab.count(role(:option, left_arm)) == 1 and card_title(tab) == left_arm
}

test "a press that moves 9 pixels only chooses a shoot, and one that moves 11 ties it" {
  (pixels, name) = each((9.0, left_arm), (11.0, "Level shoot on D3, 1 left"))
  tab = after_seasons(1)
  wait(2s)
  tab.point_at(css(".page"), 469.0, 447.0)
  tab.pointer_down()
  tab.point_at(css(".page"), 469.0, 447.0 + pixels)
  tab.pointer_up()
  expect card_title(tab) == name and tab.count(role(:option, name)) == 1
}

test "choosing another shoot in the middle of a drag ties neither" {
  tab = pulling_left_arm(440.0, 550.0)
  tab.press("right")
  point_to(tab, 430.0, 550.0)
  tab.pointer_up()
  expect tab.count(role(:option, left_arm)) == 1 and card_title(tab) == leader
}

test "a click on a ring ties the shoot to that peg, and one on bare wall chooses nothing" {
  tab = after_seasons(1)
  choose(tab, left_arm)
  expect tab.count(css(".ring")) == 2
  tab.click(css(".ring[transform='translate(650.0 540.0)']"))
  expect card_title(tab) == "Level shoot on D3, 1 right"
  point_to(tab, 200.0, 200.0)
  tab.pointer_down()
  tab.pointer_up()
  expect card_title(tab) == "Tend the tree" and tab.count(css(".ring")) == 0
}

test "the shears show what a cut would take, and then take it" {
  tab = after_seasons(2)
  choose(tab, left_arm)
  tab.hover(css(".shears"))
  expect tab.count(css(".doomed .wood")) == 3 and figures(tab) == "Year 3, 8 shoots, 4 voices"
  tab.click(css(".shears"))
  expect tab.count(css(".doomed")) == 0 and figures(tab) == "Year 3, 5 shoots, 2 voices"
}

test "a second finger can't steer a drag, and a touch that's canceled ties nothing" {
  tab = after_seasons(1)
  tab.finger_down(css("#tree"), 500.0, 480.0)
  tab.finger_move(css("#tree"), 440.0, 550.0)
  tab.finger_down(css("#tree"), 620.0, 480.0, finger: 2)
  tab.finger_move(css("#tree"), 700.0, 550.0, finger: 2)
  tab.finger_up(finger: 2)
  expect tab.count(role(:option, "Level shoot on D3, 1 left")) == 1 and card_title(tab) == left_arm
  tab.cancel_touch()
  expect tab.count(role(:option, left_arm)) == 1
}

test "a preview ends when its shoot is cut by a key, and doesn't come back with Undo" {
  tab = after_seasons(1)
  choose(tab, leader)
  tab.hover("Prune 1 shoot")
  expect tab.count(css(".doomed .wood")) == 1
  for key in ["x", "ctrl+z", "up", "up"] { tab.press(key) }
  expect card_title(tab) == leader and tab.count(css(".doomed")) == 0
}

test "a drag ends when its shoot is cut by a key, so another can be taken hold of" {
  tab = pulling_left_arm(440.0, 550.0)
  tab.press("x")
  expect tab.count(css(".dragging")) == 0
  tab.pointer_up()
  choose(tab, leader)
  expect card_title(tab) == leader and figures(tab) == "Year 2, 3 shoots, 2 voices"
}

test "a drag shows where the shoot's notch would go, until it's abandoned" {
  tab = after_seasons(1)
  wait(2s)
  choose(tab, left_arm)
  tab.click("Notch level to the left")
  point_to(tab, 500.0, 480.0)
  tab.pointer_down()
  point_to(tab, 440.0, 550.0)
  expect tab.count(css(".notched")) == 1 and forecast_pegs(tab)[0] == "380.0 540.0"
  tab.press("escape")
  expect tab.count(css(".notched")) == 1 and forecast_pegs(tab)[0] == "380.0 450.0"
}
