// A pear tree flowers on last year's wood, and fruits on older wood that lies level in good light.
import ./garden { Garden }
import ./growth { light_at, light_under }
import ./tree { Shoot }

pub const light_to_ripen = 40

pub fn has_blossom(garden: Garden, shoot: Shoot) -> Bool {
  garden.year - shoot.born == 1 and not shoot.is_trunk()
}

// The rule for pears, for claims. Its sums can't overflow.
pub spec fn bears_pear(garden: Garden, shoot: Shoot) -> Bool {
  garden.year >= shoot.born + 2
    and shoot.heading().rise == 0
    and light_under(garden.tree.shoots, shoot.tip()) >= 40
}

pub fn has_pear(garden: Garden, shoot: Shoot) -> Bool {
  claim result == bears_pear(garden, shoot)

  garden.year - shoot.born >= 2
    and shoot.heading().slope == :level
    and light_at(garden.tree, shoot.tip()) >= light_to_ripen
}

pub fn pear_count(garden: Garden) -> Int { garden.tree.shoots.count(it => has_pear(garden, it)) }
