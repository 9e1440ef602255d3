// The garden on the page, and what the gardener can do to it.
import ./garden { Garden }

pub var garden = Garden {}

// Counts the changes that are made between loops. Each ends the loop that's playing.
pub var revision = 0

// The page shows this very value as its forecast, so what grows is what was promised.
pub live next_year = @garden.after_season()

fn change_to(garden: Garden) {
  @garden = garden
  @revision += 1
}

pub fn pass_season() {
  if @next_year is some(garden) { change_to(garden) }
}
