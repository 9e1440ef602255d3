// The whole loop as a piano roll, with time across and pitch up.
import ./gardener
import ./motif { top_degree }
import ./performance { timbre_of }
import ./player
import ./score { Note, loop_ticks, score }
import ./tuning { degree_of_wire, wire_name }
import ./wall { Slope, wire_count }

const highest_degree = degree_of_wire(wire_count) + top_degree

// There's one for each degree, and a spare one above and below.
const rows = highest_degree + 3

pub view Roll() {
  live garden = player.shown
  live ticks = loop_ticks(@garden.tree, @garden.motif)
  live notes = score(@garden.tree, @garden.motif)

  <figure>
    <figcaption>
      <span class="length">"One loop, {@garden.seconds(@ticks).to_fixed(1)} s"</span>
      for slope in Slope.all {
        <span class="key {slope.name}">"{slope.label}: {slope.pace} {timbre_of(slope).name}"</span>
      }
    </figcaption>
    <div class="staff">
      <Pitches/>
      <div class="roll">
        <svg
          viewBox="0 -1 {@ticks} {rows}"
          preserveAspectRatio="none"
          role="img"
          aria-label="The score, with {@notes.size.with_noun("note", "notes")}"
        >
          for note in @notes key (note.shoot.id, note.step) { <Bar note={note}/> }
        </svg>
        <Playhead ticks={@ticks}/>
      </div>
    </div>
  </figure>
}

// Each wire's name, with a line along the row of its pitch.
view Pitches() {
  for wire in 1..=wire_count {
    middle = F64(highest_degree - degree_of_wire(wire)) + 1.5
    <div class="pitch" style.top="{100.0 * middle / F64(rows)}%">{wire_name(wire)}</div>
  }
}

// While a shoot is chosen, the notes of its branch stand out, since those are what a cut would
// take.
view Bar(note: Note) {
  <rect
    class="note {note.shoot.heading().slope.name}"
    class.other={gardener.chosen is some(base) and not note.shoot.is_in_branch(base)}
    x={note.start}
    y={highest_degree - note.degree}
    width={F64(note.end - note.start) - 0.25}
    height="1"
  />
}

view Playhead(ticks: Int) {
  if player.playhead is some(tick) {
    <div class="playhead" style.translate="{(100.0 * tick / F64(ticks)).clamp(0.0, 100.0)}%"></div>
  }
}
