// When a note starts on the audio's clock, which may drift from the page's or stand still. All
// times are in seconds. A note is `due` on the page's clock, and the audio's is ahead of that by
// `lead`.
import ./garden { Tempo }
import ./wall { Slope }

const most_drift = 0.05

// This is less than the shortest step, so a late note can't fall behind the one after it.
const most_lateness = 0.15

// The audio's clock moves in jumps, and following those would make the rhythm limp. So the lead
// keeps to the highest reading, and only comes down when that clock has really fallen behind.
pub fn matched_lead(lead: F64, measured: F64, jump: F64) -> F64 {
  // Going by the latest reading of the clocks, no note is ahead of its pulse.
  claim not (result < measured)

  if measured > lead or lead - measured > max(most_drift, 2.0 * jump) { measured } else { lead }
}

pub fn is_too_late(start: F64, due: F64, lead: F64) -> Bool { start > due + lead + most_lateness }

// This is none if the note has to be dropped. `now` is on the audio's clock.
pub fn start_time(due: F64, lead: F64, now: F64) -> F64? {
  claim if due + lead >= now { result == due + lead }
  claim if result is some(start) {
    not (start < due + lead) and not is_too_late(start, due, lead)
  }

  start = max(due + lead, now)
  if is_too_late(start, due, lead) { none } else { start }
}

// A note that's kept starts before any that's due a step or more after it, such as the first note
// of a shoot that grows from its own. That holds at any tempo, for a page that's been open for
// years.
pub proof fn late_notes_keep_their_turn(
  kept: F64,
  due: F64,
  next_due: F64,
  lead: F64,
  now: F64,
  tempo: Tempo,
  slope: Slope,
) {
  require 0.0 <= due <= 1e9 and 0.0 <= next_due <= 1e9 and lead.abs() <= 1e9 and 0.0 <= now <= 1e9
  require 0.0 <= kept <= 1e9 and not is_too_late(kept, due, lead)
  require next_due - due >= F64(slope.ticks_per_step) * tempo.tick_ms / 1000.0 - 0.001
  claim if start_time(next_due, lead, now) is some(next) { kept < next }
}

test "a note starts when it's due, or at once if it's a little late, or else never" {
  expect start_time(10.25, -8.0, 2.0) == 2.25
  expect start_time(10.0, -8.0, 2.125) == 2.125
  expect start_time(10.0, -8.0, 2.16) is none
}

test "the clocks are matched up when the audio's is ahead, or over 50 ms behind" {
  leads = [-8.06, -8.04, -7.99, -7.94].map(measured => matched_lead(-8.0, measured, 0.01))
  expect leads == [-8.06, -8.0, -7.99, -7.94]
}

test "a steady clock shifts the rhythm by one jump at most, in all" (
  jump_ms: u8,
  phases: List<u8>,
) {
  jump = F64(jump_ms) / 1000.0
  var lead = -8.0 - jump, shift = 0.0
  for phase in phases {
    next = matched_lead(lead, -8.0 - jump * F64(phase) / 255.0, jump)
    shift += (next - lead).abs()
    lead = next
  }

  expect shift <= jump + 1e-9
}
