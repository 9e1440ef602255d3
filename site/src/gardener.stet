// The garden on the page, and what the gardener can do to it.
import ./garden { Garden }

pub var garden = Garden {}

// The page shows this very value as its forecast, so what grows is what was promised.
pub live next_year = @garden.after_season()

pub fn pass_season() { @garden = @next_year else return }
