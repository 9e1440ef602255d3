// What a finger or a mouse takes hold of. Most of these run in Chromium, with real touches.
import json
import random
import test_tabs { BrowserTab, css, open_blank_tab, open_tab, role }
import ./forecast { forecast_of, woken_shoots }
import ./forms { Form }
import ./garden { Garden }
import ./geometry { Point, point_of }
import ./label
import ./limbs { Limb, curve_of, limbs_of }
import ./shears { shears_place }
import ./sketches { after, aged, sketch }
import ./tree { Shoot }
import ./page_steps { card_title, choose, leader, left_arm, right_arm, shared_link, trunk }
import ./wall { Heading }
import ./wording { name_of }

with test_tabs

// A press reaches this far from the middle of the wood, or of a ring, in the picture's units.
table Screen | width: Int | height: Int | reach: F64 | ring_reach: F64 | has_mouse: Bool
    | has_shears: Bool {
  phone    | 390  | 800  | 39.0 | 40.0 | false | false
  sideways | 800  | 390  | 23.0 | 26.0 | false | true
  tablet   | 820  | 1180 | 23.0 | 26.0 | false | true
  narrow   | 320  | 640  | 39.0 | 40.0 | true  | false
  desk     | 1280 | 800  | 23.0 | 26.0 | true  | true
}

const phone = Screen.phone

// A place is given in the picture's units, or else in the screen's pixels.
type Place = picture(Point) | pixel(F64, F64)

const bare_wall = Place.picture(Point { x: 20.0, y: 20.0 })

// The element that a place is measured in, and where it is in that.
fn Place.located(self) -> (Text, F64, F64) {
  match self {
    :picture(point) => (css("#tree"), point.x, point.y)
    :pixel(x, y) => (css(".page"), x, y)
  }
}

// A page that has this as the gardener's own tree, with nothing for Undo to take back.
fn Screen.open(self, garden: Garden) -> BrowserTab {
  tab = open_blank_tab()
  if not @has_mouse { tab.add_touch_screen() }
  tab.resize(@width, @height)
  tab.store(:local, "pear-tree", json.encode(label.write(garden)))
  tab.visit("/")
  tab
}

fn Screen.move(self, tab: BrowserTab, place: Place) {
  (element, x, y) = place.located()
  if @has_mouse { tab.point_at(element, x, y) } else { tab.finger_move(element, x, y) }
}

fn Screen.press(self, tab: BrowserTab, place: Place) {
  (element, x, y) = place.located()
  if not @has_mouse { return tab.finger_down(element, x, y) }
  tab.point_at(element, x, y)
  tab.pointer_down()
}

fn Screen.release(self, tab: BrowserTab) {
  if @has_mouse { tab.pointer_up() } else { tab.finger_up() }
}

fn Screen.tap(self, tab: BrowserTab, place: Place) {
  @press(tab, place)
  @release(tab)
}

test "a tap on the middle of the leader chooses it, and Prune cuts it" {
  tab = phone.open(aged(Garden {}, 3))
  phone.tap(tab, :pixel(195.0, 245.0))
  expect card_title(tab) == leader
  tab.tap(css(".prune"))
  expect shared_link(tab)
    == "/?tree=life.4.comice.andante.0312.yyu0l0r0yu1l2r3u2yx1u7p1l5r6u5.0u.end"
}

test "a drag from the middle of the leader pulls the leader" {
  tab = phone.open(aged(Garden {}, 3))
  before = shared_link(tab)
  phone.press(tab, :pixel(195.0, 245.0))
  phone.move(tab, :pixel(225.0, 260.0))
  phone.release(tab)
  expect card_title(tab) == leader and tab.has_text(css(".toast"), "run into other wood")
  expect shared_link(tab) == before
}

test "a tap on the middle of any shoot chooses it, and changes nothing" {
  set_time_limit(120s)
  (garden, size) =
    each((aged(Garden {}, 8), 38), (Form.fan.garden(), 42), (Form.windswept.garden(), 30))
  expect garden.tree.shoots.size == size
  tab = phone.open(garden)
  for shoot in garden.tree.shoots {
    phone.tap(tab, bare_wall)
    phone.tap(tab, :picture(curve_of(shoot).at(0.5)))
    expect card_title(tab) == name_of(shoot) and tab.is_disabled("Undo")
  }
}

// From 4 shoots to a full wall, with ties so that some of the wood bends back or crosses.
fn some_garden(edit luck: random.Rng) -> Garden {
  var garden = Garden {}
  for _ in 0..=luck.below(14) {
    garden = after(garden, :season)
    for _ in 0..3 {
      garden = after(garden, :tie(u8(luck.below(256)), Heading.all[luck.below(5)]))
    }
  }

  garden
}

fn somewhere_near(center: Point, reach: F64, edit luck: random.Rng) -> Point {
  angle = (luck.float() * 360.0).to_radians()
  center + Point { x: angle.cos(), y: angle.sin() } * (luck.float() * reach)
}

// How far a point is from the wood as it's drawn, which is 0 on it. This reads the outline's path.
fn gap_to_drawn(limb: Limb, point: Point) -> F64 {
  corners = limb.outline().split_text(" L ").list()
  var edge = List<Point>()
  for piece in corners.flat_map(corner => corner.split_text(" A ").list()) {
    numbers = piece.words().list().filter_map(word => word.to_float())
    edge.push(Point { x: numbers[numbers.size - 2], y: numbers[numbers.size - 1] })
  }

  // The path goes up one side and down the other, and ends where it began.
  _ = edge.pop()
  var gaps = List<F64>()
  for i in 1..edge.size / 2 {
    for part in 0..=20 {
      t = F64(part) / 20.0
      left = edge[i - 1] * (1.0 - t) + edge[i] * t
      right = edge[edge.size - i] * (1.0 - t) + edge[edge.size - i - 1] * t
      gaps.push((point - (left + right) / 2.0).length() - (left - right).length() / 2.0)
    }
  }

  max(gaps.min() else panic("an outline has two sides"), 0.0)
}

// Two gaps that differ by less than this are as near, since the path is rounded to tenths.
const hair = 0.3

// The names of the shoots whose wood is nearest.
fn nearest_names(garden: Garden, point: Point) -> List<Text> {
  gaps = limbs_of(garden.tree).map(limb => (name_of(limb.shoot), gap_to_drawn(limb, point)))
  least = gaps.map(it => it.1).min() else panic("a tree has a trunk")
  gaps.filter(it => it.1 <= least + hair).map(it => it.0)
}

// A point that's on the wood, or else beside the part of it that has a grip.
fn somewhere_in_reach(garden: Garden, screen: Screen, edit luck: random.Rng) -> Point {
  curve = curve_of(garden.tree.shoots[luck.below(garden.tree.shoots.size)])
  if luck.below(3) == 0 {
    return somewhere_near(curve.at(luck.float()), 1.0, edit luck)
  }

  t = 0.35 + luck.float() * 0.55
  curve.at(t)
    + curve.direction_at(t).sideways() * ((luck.float() * 2.0 - 1.0) * (screen.reach - 3.0))
}

test "a press within reach takes hold of the nearest wood, on any tree and any screen" {
  set_time_limit(120s)
  screen = Screen.all[each(0..Screen.all.size)]
  var luck = random.new(Int(screen) * 100 + each(0..2))
  garden = some_garden(edit luck)
  tab = screen.open(garden)
  for _ in 0..20 {
    point = somewhere_in_reach(garden, screen, edit luck)
    screen.press(tab, :picture(point))
    expect nearest_names(garden, point).has(card_title(tab))
    screen.release(tab)
    screen.tap(tab, bare_wall)
    expect card_title(tab) == "Tend the tree"
  }
}

test "either of two shoots that cross can be chosen by its name" {
  tab = open_tab("/?tree={label.write(Garden { tree: sketch("ur uR uRl") })}")
  for name in ["Slanting shoot on A3, 1 right", "Slanting shoot on A3, middle"] {
    choose(tab, name)
    expect card_title(tab) == name
  }
}

// Such a press isn't measured, so this needs no layout. A real click there may take either shoot.
test "a press on a shoot's own option takes that shoot, even where another crosses its middle" {
  tab = open_tab("/?tree={label.write(Garden { tree: sketch("ul uR uRr uRl uRll ulr"), year: 3 })}")
  for name in ["Slanting shoot on D4, middle", "Slanting shoot on D4, 1 left"] {
    choose(tab, name)
    expect card_title(tab) == name
  }
}

test "the mouse lights up the shoot that a click would choose" {
  tab = Screen.narrow.open(aged(Garden {}, 1))
  Screen.narrow.move(tab, :picture(Point { x: 560.0, y: 495.0 }))
  expect tab.attribute(css(".pointed"), "aria-label") == leader
  Screen.narrow.move(tab, :picture(Point { x: 530.0, y: 495.0 }))
  expect tab.attribute(css(".pointed"), "aria-label") == left_arm
  Screen.narrow.move(tab, bare_wall)
  expect tab.count(css(".pointed")) == 0
}

test "one tap beside a slanting shoot only chooses it, and the notch stays" {
  tab = phone.open(Garden {})
  tab.tap("Let a season pass")
  tab.tap(role(:option, trunk))
  tab.tap("Notch level to the right")
  phone.tap(tab, bare_wall)
  phone.tap(tab, :pixel(218.0, 252.0))
  expect card_title(tab) == right_arm
  expect shared_link(tab) == "/?tree=life.2.comice.andante.0312.yyu0l0r0.n0R.end"

  // The latest step is still the notch.
  tab.tap("Undo")
  expect shared_link(tab) == "/?tree=life.2.comice.andante.0312.yyu0l0r0.end"
}

type Tying = on_ring | beyond_ring | drag

test "a tap on a ring or just beyond it ties the chosen shoot, and so does a drag to it" {
  tab = phone.open(aged(Garden {}, 1))
  tab.tap(role(:option, right_arm))
  match each(Tying.on_ring, :beyond_ring, :drag) {
    :on_ring => phone.tap(tab, :pixel(226.0, 261.0))
    :beyond_ring => phone.tap(tab, :pixel(232.0, 267.0))
    :drag => {
      phone.press(tab, :pixel(211.0, 245.0))
      phone.move(tab, :pixel(226.0, 261.0))
      phone.release(tab)
    }
  }

  expect shared_link(tab) == "/?tree=life.2.comice.andante.0312.yyu0l0R0.end"
}

// The pegs that have a ring while this shoot is chosen.
fn ring_places(garden: Garden, shoot: Shoot) -> List<(Heading, Point)> {
  Heading.all
    .filter(heading => heading != shoot.heading() and garden.can_tie(shoot, heading))
    .map(heading => (heading, point_of(shoot.fork().toward(heading))))
}

fn place_of_shears(garden: Garden, shoot: Shoot) -> Point {
  forecast = forecast_of(garden)
  woken_after = woken_shoots(garden.after_cut(shoot)) catch _ { [] }
  shears_place(curve_of(shoot), forecast.woken + woken_after, forecast.notched)
}

test "with nothing chosen, no tap changes the tree, even where a ring or the shears then appear" {
  set_time_limit(120s)
  screen = each(Screen.phone, :sideways, :tablet)
  var luck = random.new(Int(screen))
  garden = each(aged(Garden {}, 1), Form.fan.garden())
  tab = screen.open(garden)
  for _ in 0..20 {
    shoot = garden.tree.shoots[luck.below(garden.tree.shoots.size)]
    places = ring_places(garden, shoot).map(ring => ring.1) + [place_of_shears(garden, shoot)]
    wood = curve_of(shoot).at(0.3 + luck.float() * 0.5)
    toward = (places[luck.below(places.size)] - wood).unit()
    screen.tap(tab, :picture(wood + toward * (screen.reach * (0.6 + luck.float() * 0.6))))
    expect tab.is_disabled("Undo")
    screen.tap(tab, bare_wall)
  }
}

fn espalier_with_leader_chosen() -> BrowserTab {
  tab = phone.open(Garden {})
  for button in ["Nursery", "Plant the Espalier"] { tab.tap(button) }
  phone.tap(tab, :pixel(195.0, 245.0))
  expect card_title(tab) == leader
  tab
}

test "a tap on a second shoot, outside the ring on its peg, chooses it" {
  tab = espalier_with_leader_chosen()
  phone.tap(tab, :pixel(218.0, 228.0))
  expect card_title(tab) == "Level shoot on A3, 1 right"
  expect shared_link(tab) == "/?tree={label.write(Form.espalier.garden())}"
}

test "a tap inside a ring ties, even over wood" {
  tab = espalier_with_leader_chosen()
  phone.tap(tab, :pixel(226.0, 229.0))
  expect card_title(tab) == right_arm
}

test "a second shoot can be dragged from beside a ring, and let go below the picture" {
  tab = espalier_with_leader_chosen()
  phone.press(tab, :pixel(218.0, 228.0))
  phone.move(tab, :pixel(260.0, 400.0))
  expect tab.count(css(".dragging")) == 1
  phone.release(tab)
  expect tab.count(css(".dragging")) == 0 and card_title(tab) == "Level shoot on A3, 1 right"
}

type Outcome = ties(Heading) | cuts | chooses | open

// What a tap has to do while `shoot` is chosen. It's left open on a border between two answers, and
// where it's near the shears but on nothing.
fn outcome_of(point: Point, garden: Garden, shoot: Shoot, screen: Screen) -> Outcome {
  wood = limbs_of(garden.tree).map(limb => gap_to_drawn(limb, point)).min() else panic("no trunk")
  if screen.has_shears and not shoot.is_trunk() {
    shears = (point - place_of_shears(garden, shoot)).length() - 21.0
    if shears < -hair { return :cuts }
    if shears < wood + hair { return :open }
  }

  for (heading, place) in ring_places(garden, shoot) {
    distance = (point - place).length()
    ring = distance - 14.25
    if distance > screen.ring_reach - hair { continue }
    if ring < wood - hair { return :ties(heading) }
    return if ring > wood + hair { :chooses } else { :open }
  }

  if wood == 0.0 { :chooses } else { :open }
}

test "around the rings and the shears, a tap goes to what it's inside, or else to what's nearest" {
  set_time_limit(120s)
  screen = Screen.all[each(0..Screen.all.size)]
  var luck = random.new(Int(screen))
  garden = each(Form.espalier.garden(), some_garden(edit luck))
  tab = screen.open(garden)
  for _ in 0..16 {
    shoot = garden.tree.shoots[luck.below(garden.tree.shoots.size)]
    places = ring_places(garden, shoot).map(ring => ring.1) + [place_of_shears(garden, shoot)]
    point = somewhere_near(places[luck.below(places.size)], 40.0, edit luck)
    outcome = outcome_of(point, garden, shoot, screen)
    middle = curve_of(shoot).at(0.65)
    if outcome == :open or nearest_names(garden, middle) != [name_of(shoot)] { continue }
    screen.tap(tab, bare_wall)
    screen.tap(tab, :picture(middle))
    screen.tap(tab, :picture(point))
    expected = match outcome {
      :ties(heading) => garden.after_tie(shoot, heading)
      :cuts => garden.after_cut(shoot)
      else => garden
    }

    expect tab.stored(:local, "pear-tree") == json.encode(label.write(expected))
    if outcome == :chooses { expect nearest_names(garden, point).has(card_title(tab)) }
    tab.press("ctrl+z")
  }
}

test "a tap on the foot of the trunk or the end of a tip chooses it, though no grip is there" {
  tab = phone.open(aged(Garden {}, 1))
  phone.tap(tab, :picture(Point { x: 560.0, y: 626.0 }))
  expect card_title(tab) == trunk
  phone.tap(tab, bare_wall)
  phone.tap(tab, :picture(Point { x: 650.5, y: 449.5 }))
  expect card_title(tab) == right_arm
}

test "a finger reaches a little past a grip, and no farther" {
  tab = phone.open(aged(Garden {}, 1))
  for (x, title) in [(510.0, trunk), (480.0, "Tend the tree")] {
    phone.tap(tab, bare_wall)
    phone.tap(tab, :picture(Point { x, y: 585.0 }))
    expect card_title(tab) == title
  }
}
