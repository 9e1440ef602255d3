// The garden on the page, and what the gardener can do to it.
import json
import storage
import extra/undo
import widgets/toasts
import ./forecast { forecast_of }
import ./garden { Garden }
import ./label
import ./player
import ./shelf
import ./speaker { Speaker }
import ./tree { Bud, Refusal, Shoot }
import ./wall { Heading }

// The slot keeps a copy of any text that it can't read, before it saves over that.
live saved = storage.slot(
  "pear-tree",
  label.write(Garden {}),
  from_text: readable_label,
  on.outside_change: take_up_saved(),
)

// Only the gardener's own tree is saved. A visitor is shown in its place, and is still a visitor if
// another tab makes the two alike.
data Plot { own: Garden, visitor: Garden? = none }

var plot = Plot { own: saved_garden() }
pub live garden = @plot.visitor else @plot.own

// Counts the changes that are made between loops. Each ends the loop or the life that's playing.
pub var revision = 0

var history = undo.History<Plot>.new(max_steps: 200)
var chosen_id: Int? = none

pub live chosen: Shoot? = if @chosen_id is some(id) { @garden.tree.shoot(id) } else { none }
pub live can_undo = @history.can_undo()
pub live can_redo = @history.can_redo()

pub live forecast = forecast_of(@garden)

fn saved_garden() -> Garden {
  label.read(@saved.value) else panic("the slot's label is readable")
}

fn save() { @saved.set(label.write(@plot.own)) }

fn readable_label(stored: Str) -> Text? {
  text = try json.try_decode<Text>(stored)
  _ = try label.read(text)
  text
}

task report_unreadable_save {
  run while @saved.is_unreadable

  toasts.show("Your saved tree couldn't be read, so this is a new one.", kind: :error)
}

// Another tab has changed the gardener's own tree. The history goes, or Undo would erase that tab's
// work. A visitor stays and plays on, with one step that goes back to the tree as that tab left it.
fn take_up_saved() {
  claim if old @plot.visitor is not none {
    @plot.visitor == old @plot.visitor and end_loop never called
  }

  @plot.own = saved_garden()
  @history.clear()
  if @plot.visitor is none { return after_jump() }
  @history.record(Plot { own: @plot.own })
}

// Only the chosen shoot can be tied, notched or cut, and none is chosen while the life plays.
tested claim if player.is_playing_life { @chosen is none }

pub fn choose(id: Int?) {
  if not player.is_playing_life { @chosen_id = id }
}

pub fn change_to(garden: Garden) {
  if garden == @garden { return }
  keep(garden)
  end_loop()
}

// Makes a tree the gardener's own, as a step that Undo takes back. Unless it was made from their
// old one, that's set aside first. If it can't be, the new one is only visited.
fn keep(garden: Garden, is_planted: Bool = false) {
  is_another_tree = is_planted or @plot.visitor is not none
  @history.record(copy @plot)
  if is_another_tree and not shelf.set_aside(@plot.own) {
    @plot.visitor = garden
    return
  }

  @plot = Plot { own: garden }
  save()
}

// Shows a different tree. The gardener's own stays saved until this one is changed.
pub fn visit(garden: Garden) {
  @history.record(copy @plot)
  @plot.visitor = garden
  after_jump()
}

pub fn plant(garden: Garden) {
  if @plot == Plot { own: garden } { return player.stop_life() }
  keep(garden, is_planted: true)
  after_jump()
}

pub fn pass_season() {
  if @garden.after_season() is some(garden) { change_to(garden) }
}

pub fn tie(heading: Heading) {
  shoot = @chosen else return
  tied = @garden.after_tie(shoot, heading) catch refusal { return explain(refusal) }
  change_to(tied)
}

// A cut lets the loop go on, so that the other voices are heard to carry on without that one.
pub fn prune() {
  claim Speaker.hush_all never called
  claim (Speaker.hush called) == (old @chosen is some(base) and not base.is_trunk())
  claim before Speaker.hush(ids) {
    @chosen is some(base)
      and every other in @garden.tree.shoots { ids.has(other.id) == other.is_in_branch(base) }
  }

  // The tree that it keeps is the one that the claims about a cut are about.
  claim (keep called) == (Speaker.hush called)
  claim before keep(kept, _) {
    old @chosen is some(base) and kept == (old @garden).after_cut(base)
  }

  shoot = copy @chosen else return
  pruned = @garden.after_cut(shoot) catch refusal { return explain(refusal) }
  Speaker.hush(@garden.tree.branch_ids(shoot))
  keep(pruned)
  @chosen_id = none
}

// Notches a bud of the chosen shoot, or takes its notch away. No note changes, so the loop goes on.
pub fn notch(heading: Heading) {
  claim Speaker.hush_all never called and end_loop never called
  claim before keep(kept, _) {
    old @chosen is some(shoot) and kept == (old @garden).after_notch(Bud { parent: shoot, heading })
  }

  parent = @chosen else return
  next = @garden.after_notch(Bud { parent, heading }) catch refusal { return explain(refusal) }
  keep(next)
}

pub fn step_back() {
  if not @history.undo(edit @plot) { return }
  after_jump()
  save()
}

pub fn step_forward() {
  if not @history.redo(edit @plot) { return }
  after_jump()
  save()
}

// In another tree, the chosen id may belong to a different shoot.
fn after_jump() {
  @chosen_id = none
  end_loop()
}

fn end_loop() {
  player.stop_life()
  @revision += 1
}

fn explain(refusal: Refusal) { toasts.show(reason(refusal), kind: :warning) }

table reason(refusal: Refusal) -> Str {
  :off_the_wall     => "Part of that branch would leave the wires."
  :peg_taken        => "That branch would run into other wood. Tie or prune that first."
  :keeps_trunk      => "The trunk has to stay."
  :bud_off_the_wall => "That bud would grow off the wall."
  :bud_peg_taken    => "That bud's peg already has a shoot. Tie or prune that first."
  :bud_peg_notched  => "Another notch already has that peg. Take that one away first."
  :no_vigor_left    => "Every unit of the season's vigor already has a notch. Take one away first."
  :no_such_shoot    => "That shoot is no longer on the tree."
}
