// Pitches. A degree counts notes of a five-note scale, upward from the lowest wire.

const notes_in_scale = 5
const lowest_midi_note = 50
const letters: List<Text> = ["C", "C♯", "D", "E♭", "E", "F", "F♯", "G", "A♭", "A", "B♭", "B"]

// Each kind of pear has its own scale. All have the fifth as their fourth note, so the wires keep
// their pitches whichever is chosen.
pub table Variety | label: Str | mood: Str  | semitones: [Int] {
  comice          | "Comice"   | "sunny"    | [0, 2, 4, 7, 9]
  bosc            | "Bosc"     | "autumnal" | [0, 3, 5, 7, 10]
  nashi           | "Nashi"    | "moonlit"  | [0, 2, 3, 7, 8]
}

// The wires take turns at the keynote and the fifth above it, like a fugue's subject and answer.
pub fn degree_of_wire(wire: Int) -> Int {
  (wire - 1) / 2 * notes_in_scale + (if wire % 2 == 0 { 3 } else { 0 })
}

fn Variety.midi_note(self, degree: Int) -> Int {
  lowest_midi_note + 12 * (degree / notes_in_scale) + @semitones[degree % notes_in_scale]
}

pub fn Variety.hertz(self, degree: Int) -> F64 {
  440.0 * (F64(@midi_note(degree) - 69) / 12.0).exp2()
}

pub fn Variety.letter(self, degree: Int) -> Text { letters[@midi_note(degree) % 12] }

pub fn wire_name(wire: Int) -> Text {
  degree = degree_of_wire(wire)
  "{Variety.comice.letter(degree)}{Variety.comice.midi_note(degree) / 12 - 1}"
}

test "the wires are tuned to D and A, for every variety" (variety: Variety) {
  expect [1, 2, 3, 4, 5, 6].map(wire_name) == ["D3", "A3", "D4", "A4", "D5", "A5"]
  expect variety.hertz(degree_of_wire(4)) == 440.0
  expect variety.hertz(degree_of_wire(1)).is_near(146.83, 0.01)
}

test "each variety has its own scale" {
  scales = Variety.all.map(variety => [0, 1, 2, 3, 4, 5].map(it => variety.letter(it)).join(" "))
  expect scales == ["D E F♯ A B D", "D F G A C D", "D E F A B♭ D"]
}
