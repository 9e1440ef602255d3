import ./sketches {
  bud_named, cut_words, named, notch_words, scramble, sketch, with_notches, words,
}

test "a new tree is one upright shoot, tied to the first wire" {
  expect words(Tree()) == "u"
  expect Tree().shoots[0].tip() == Peg { column: 0, wire: 1 }
}

test "a shoot can't sprout onto a peg that's taken, or off the wall" {
  var tree = sketch("uu uR uRR uRRR uRRRR uRRRRR")
  expect tree.sprout(named(tree, "uR"), :up_left, 1) fails Refusal.peg_taken
  expect tree.sprout(named(tree, "uRRRRR"), :right, 1) fails Refusal.off_the_wall
}

test "a cut takes a shoot and what grows from it, and nothing else" {
  var tree = sketch("uu ul uuR uuu uuRR uuRu ull")
  tree.prune(named(tree, "uuR"))
  expect words(tree) == "u uu ul uuu ull"
}

test "the trunk can't be cut" {
  var tree = sketch("uu")
  expect tree.prune(named(tree, "u")) fails Refusal.keeps_trunk
}

test "no two shoots have the same id" (choices: List<(u8, Heading)>) {
  tree = scramble(choices)
  expect Set.of(tree.shoots.map(shoot => shoot.id)).size == tree.shoots.size
}

test "a tie bends one shoot, and carries its branch along" {
  var tree = sketch("uu ul uuu uuur")
  tree.tie(named(tree, "uu"), :right)
  expect words(tree) == "u uR ul uRu uRur"
  expect named(tree, "uRur").tip() == Peg { column: 2, wire: 3 }
}

test "a tie is refused if any of the branch would leave the wall or meet other wood" {
  var tree = sketch("uR uRu ul ulR")
  expect tree.tie(named(tree, "u"), :left) fails Refusal.off_the_wall
  expect tree.tie(named(tree, "ul"), :up) fails Refusal.peg_taken
  expect tree.tie(named(tree, "ul"), :left) fails Refusal.peg_taken
  expect words(tree) == "u uR uRu ul ulR"

  var tall = sketch("uR uRu uRuu uRuuu uRuuuu uRuuuuu")
  expect tall.tie(named(tall, "uR"), :up_right) fails Refusal.off_the_wall
}

test "tying a shoot back undoes a tie" (choices: List<(u8, Heading)>, pick: u8, heading: Heading) {
  before = scramble(choices)
  position = Int(pick) % before.shoots.size
  var tree = copy before
  tree.tie(before.shoots[position], heading) catch _ { return }
  tree.tie(copy tree.shoots[position], before.shoots[position].heading())
  expect tree == before
}

test "cuts are kept in order, until the shoot that they were made from is cut away" {
  var tree = sketch("uu ul ull uuu uuur")
  for name in ["uuur", "ull"] { tree.prune(named(tree, name)) }
  expect cut_words(tree) == "uuu/r ul/l"
  tree.prune(named(tree, "uu"))
  expect cut_words(tree) == "ul/l u/u"
}

test "a cut moves with its own shoot, and not with one that's tied into its place" {
  var tree = sketch("uu ul ull")
  for name in ["uu", "ull"] { tree.prune(named(tree, name)) }
  tree.tie(named(tree, "ul"), :up)
  expect cut_words(tree) == "u/u uu/l"
  tree.tie(named(tree, "uu"), :right)
  expect cut_words(tree) == "u/u uR/l"
  tree.tie(named(tree, "u"), :up_left)
  expect cut_words(tree) == "l/u lR/l"
}

test "a notch is refused if its peg is off the wall, has a shoot or is another notch's" {
  var tree = with_notches(sketch("uu ur uR uRR uRRR uRRRR uRRRRR"), "uru")
  expect tree.notch(bud_named(tree, "uRRRRRR")) fails Refusal.bud_off_the_wall
  expect tree.notch(bud_named(tree, "uRl")) fails Refusal.bud_peg_taken
  expect tree.notch(bud_named(tree, "uur")) fails Refusal.bud_peg_notched
  expect notch_words(tree) == "uru"
}

test "notches are kept in order, until they're removed or their shoots are cut away" {
  var tree = with_notches(sketch("uu ul uuu"), "uuur ulL uR uuR uL")
  tree.remove_notch(bud_named(tree, "uR"))
  expect notch_words(tree) == "uuur ulL uuR uL"
  tree.prune(named(tree, "uu"))
  expect notch_words(tree) == "ulL uL"
}

test "a notch moves with its shoot in a tie, and keeps its heading" {
  var tree = with_notches(sketch("ur uru"), "urul uL urR")
  tree.tie(named(tree, "ur"), :right)
  expect notch_words(tree) == "uRul uL uRR"
}

test "a tie forgets a notch whose peg it leaves off the wall or taken" {
  var tall = with_notches(sketch("uR uRu uRuu uRuuu uRuuuu"), "uRuuuuu uRuuuuL")
  tall.tie(named(tall, "uR"), :up)
  expect notch_words(tall) == "uuuuuuL"

  // The tied shoot takes one notch's peg, and carries another's onto the trunk.
  var tree = with_notches(sketch("ur"), "uR urL uL")
  tree.tie(named(tree, "ur"), :right)
  expect notch_words(tree) == "uL"
}

test "of two notches that a tie brings to one peg the earlier stays, whichever of them moved" {
  (made, kept) = each(("url uu", "uRl"), ("uu url", "uu"))
  var tree = with_notches(sketch("ur"), made)
  tree.tie(named(tree, "ur"), :right)
  expect notch_words(tree) == kept
}
