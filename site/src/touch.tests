// What a finger or a mouse takes hold of. These run in Chromium, with real touches.
import test_tabs { BrowserTab, css, open_blank_tab, wait }
import ./forms { Form }
import ./garden { Garden }
import ./geometry { Point }
import ./label
import ./limbs { curve_of }
import ./sketches { after }
import ./visitor { card_title, leader, shared_link }
import ./wording { name_of }

with test_tabs

fn touch_screen(width: Int, height: Int) -> BrowserTab {
  tab = open_blank_tab()
  tab.add_touch_screen()
  tab.resize(width, height)
  tab.visit("/")
  tab
}

fn phone_after(seasons: Int) -> BrowserTab {
  tab = touch_screen(390, 800)
  for _ in 0..seasons { tab.tap("Let a season pass") }
  wait(2s)
  tab
}

// `x` and `y` are pixels of the screen.
fn tap_screen(tab: BrowserTab, x: F64, y: F64) {
  tab.finger_down(css(".page"), x, y)
  tab.finger_up()
}

test "a tap on the middle of the leader chooses it, and Prune cuts it" {
  tab = phone_after(3)
  tap_screen(tab, 195.0, 245.0)
  expect card_title(tab) == leader
  tab.tap(css(".prune"))
  expect shared_link(tab)
    == "/?tree=life.4.comice.andante.0312.yyu0l0r0yu1l2r3u2yx1u7p1l5r6u5.0u.end"
}

test "a drag from the middle of the leader pulls the leader" {
  tab = phone_after(3)
  before = shared_link(tab)
  tab.finger_down(css(".page"), 195.0, 245.0)
  tab.finger_move(css(".page"), 225.0, 260.0)
  tab.finger_up()
  expect card_title(tab) == leader and tab.has_text(css(".toast"), "run into other wood")
  expect shared_link(tab) == before
}

// A page that has this as the gardener's own tree, with nothing for Undo to take back.
fn tending(tab: BrowserTab, garden: Garden) -> BrowserTab {
  tab.store(:local, "pear-tree", `"` + label.write(garden) + `"`)
  tab.reload()
  wait(2s)
  tab
}

fn seedling_after(seasons: Int) -> Garden {
  var garden = Garden {}
  for _ in 0..seasons { garden = after(garden, :season) }
  garden
}

// `point` is in the picture's units.
fn tap_wall(tab: BrowserTab, point: Point) {
  tab.finger_down(css("#tree"), point.x, point.y)
  tab.finger_up()
}

const bare_wall = Point { x: 20.0, y: 20.0 }

test "a tap on the middle of any shoot chooses it, and changes nothing" {
  set_time_limit(120s)
  (garden, size) =
    each((seedling_after(8), 38), (Form.fan.garden(), 42), (Form.windswept.garden(), 30))
  expect garden.tree.shoots.size == size
  tab = tending(touch_screen(390, 800), garden)
  for shoot in garden.tree.shoots {
    tap_wall(tab, bare_wall)
    tap_wall(tab, curve_of(shoot).at(0.5))
    expect card_title(tab) == name_of(shoot) and tab.is_disabled("Undo")
  }
}
