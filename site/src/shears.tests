import ./forecast { forecast_of }
import ./sketches { Act, after, aged, tended }

fn gap(place: Point, curve: Curve, from: F64 = 0.0) -> F64 {
  List.filled_by(101, i => (curve.at(from + (1.0 - from) * F64(i) / 100.0) - place).length()).min()
    else 0.0
}

fn expect_clear_shears(garden: Garden) {
  forecast = forecast_of(garden)
  for shoot in garden.tree.shoots[1..] {
    woken = forecast.woken + woken_shoots(garden.after_cut(shoot))
    place = shears_place(curve_of(shoot), woken, forecast.notched)
    for bud in woken { expect gap(place, curve_of(bud)) > shears_radius + 5.0 }

    // A shoot's grip starts a quarter of the way along, and reaches 23 to each side.
    expect gap(place, curve_of(shoot), from: 0.25) > shears_radius + 23.0
  }
}

type Age = Int where 1 <= it <= 8
type Acts = List<Act> where it.size <= 8

test "the shears hide no woken bud, and are off the shoot that they would cut" (
  age: Age,
  acts: Acts,
) {
  set_time_limit(120s)
  expect_clear_shears(tended(aged(Garden {}, age), acts))
}

test "shears that are moved along a bent shoot are still off it" {
  tending: List<Act> = [:cut(15), :cut(16), :tie(18, :right), :cut(3), :season, :season, :cut(15)]
  expect_clear_shears(tended(aged(Garden {}, 3), tending))
}

test "the shears move off a notched bud" {
  garden = after(aged(Garden {}, 1), :notch(0, :right))
  notched = forecast_of(garden).notched
  (leader, stem) = (curve_of(garden.tree.shoots[1]), curve_of(notched[0]))
  expect gap(shears_place(leader, [], []), stem) < shears_radius + 5.0
  expect gap(shears_place(leader, [], notched), stem) > shears_radius + 5.0
}
