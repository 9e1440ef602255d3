// A speaker for page tests, which writes down what it's asked to play.
import ./performance { Tone }
import ./speaker { Speaker, now_ms }

pub data Heard { tone: Tone, at: F64 }

pub shared data Listener { heard: List<Heard> = [], hushed: List<Int> = [], has_sound: Bool = true }

pub Listener is Speaker {
  fn wake(edit self) -> Bool { @has_sound }
  fn play(edit self, tone: Tone, at: F64) { @heard.push(Heard { tone, at }) }

  fn hush(edit self, shoots: [Int]) {
    @hushed.extend(shoots)
    @heard.retain(note => note.at <= now_ms() or not shoots.has(note.tone.shoot))
  }

  fn hush_all(edit self) { @heard.retain(note => note.at <= now_ms()) }
}

// Each note that one shoot played, as the milliseconds since the very first note, and its hertz.
pub fn part(heard: [Heard], shoot: Int) -> List<(Int, Int)> {
  heard
    .filter(note => note.tone.shoot == shoot)
    .map(note => (whole(note.at - heard[0].at), whole(note.tone.hertz)))
}

fn whole(number: F64) -> Int { number.round().to_int_clamped() }
