// The coming season, as the page shows it beforehand.
import ./garden { Garden }
import ./growth { after_notches, after_serving, grew_from, grown }
import ./tree { Shoot }

// The shoots of the coming season, which grow in this order. While the wall is too full, no season
// passes. There are no ordinary shoots then, and the others wait for a cut to make room.
pub data Forecast {
  notched: List<Shoot>,
  woken: List<Shoot>,
  ordinary: List<Shoot>,
  is_wall_full: Bool,
}

pub fn forecast_of(garden: Garden) -> Forecast {
  claim result.is_wall_full == (garden.after_season() is none)
  claim if garden.after_season() is some(next) {
    next.tree.shoots == garden.tree.shoots + result.new_shoots()
  } else {
    result.new_shoots().is_empty()
  }

  // Each notch has its shoot, even on a full wall, and those start the season.
  claim result.notched.size == garden.tree.notches.size
  claim every i, bud in garden.tree.notches { grew_from(result.notched[i], bud) }
  claim if garden.after_season() is some(next) {
    next.tree.shoots[..garden.tree.shoots.size + result.notched.size]
      == garden.tree.shoots + result.notched
  }

  old_count = garden.tree.shoots.size
  notched = after_notches(garden.tree, garden.year).shoots[old_count..]
  woken = woken_shoots(garden)
  whole = grown(garden.tree, garden.year)
  Forecast {
    notched,
    woken,
    ordinary: if whole is some(tree) {
      tree.shoots[old_count + notched.size + woken.size..]
    } else {
      []
    },
    is_wall_full: whole is none,
  }
}

// This part of a forecast takes much less work than the whole.
pub fn woken_shoots(garden: Garden) -> List<Shoot> {
  tree = garden.tree
  after_serving(tree, garden.year).shoots[tree.shoots.size + tree.notches.size..]
}

// Those that letting a season pass would add.
pub fn Forecast.new_shoots(self) -> List<Shoot> {
  if @is_wall_full { [] } else { @notched + @woken + @ordinary }
}

pub type Look = notched | woken | ordinary
pub data Dotted { shoot: Shoot, look: Look }

// The shoots that are dotted on the wall. A full wall shows just its notches.
pub fn Forecast.dotted(self) -> List<Dotted> {
  claim result.map(it => it.shoot) == if @is_wall_full { @notched } else { @new_shoots() }

  notched = with_look(@notched, :notched)
  if @is_wall_full { return notched }
  notched + with_look(@woken, :woken) + with_look(@ordinary, :ordinary)
}

fn with_look(shoots: [Shoot], look: Look) -> List<Dotted> {
  shoots.map(shoot => Dotted { shoot, look })
}
