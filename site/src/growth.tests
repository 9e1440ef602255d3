import ./sketches { named, scramble, sketch, word }

// The shoots that the season would add, in the order that they grow.
fn new_growth(tree: Tree, year: Int) -> Text {
  after = grown(tree, year) else return "no room"
  after.shoots[tree.shoots.size..].map(word).join(" ")
}

test "the first season forks the trunk three ways" { expect new_growth(Tree(), 1) == "uu ul ur" }

test "each shoot above a peg or beside that takes 15 percent of its light" {
  tree = sketch("uu uuu uur uurr")
  expect light_at(tree, Peg { column: 0, wire: 1 }) == 55
  expect light_at(tree, Peg { column: 2, wire: 2 }) == 70
  expect light_at(tree, Peg { column: -2, wire: 1 }) == 100
  expect light_at(tree, Peg { column: 2, wire: 4 }) == 100
}

test "of two buds in like positions, the one in better light grows first" {
  // The right arm runs under the canopy, and the left one is in the open.
  tree = sketch("uR uL uu uuu uuur uuurR uuurRR")
  left = Bud { parent: named(tree, "uL"), heading: :left }
  right = Bud { parent: named(tree, "uR"), heading: :right }
  expect position(left) == position(right)
  expect (pull(tree, left, 2), pull(tree, right, 2)) == (3750, 2062)
}

test "in the same light, a higher bud draws harder than a lower one" {
  tree = sketch("uL uLL uu uuR uuRR")
  low = Bud { parent: named(tree, "uLL"), heading: :left }
  high = Bud { parent: named(tree, "uuRR"), heading: :right }
  expect (pull(tree, low, 2), pull(tree, high, 2)) == (3750, 4500)
}

test "cutting the leader wakes the buds below it" {
  var tree = sketch("uL uR uu uul uur uuu uuul uuur uuuu")
  expect not new_growth(tree, 3).contains("uL") and not new_growth(tree, 3).contains("uR")
  tree.prune(named(tree, "uu"))
  expect new_growth(tree, 3).contains("uLL") and new_growth(tree, 3).contains("uRR")
}

test "an untended tree spends 3, 4 and then 5 units a year, until the wall is too full" {
  var tree = Tree(), sizes = List<Int>()
  for year in 1..=20 {
    tree = grown(tree, year) else break
    sizes.push(tree.shoots.size)
  }

  expect sizes == [4, 8, 13, 18, 23, 28, 33, 38, 43, 48, 53, 58, 63]
}

// Counts the free pegs that wood could get to, by flooding out from the tree.
fn reachable_room(tree: Tree) -> Int {
  var seen = tree.shoots.map(shoot => shoot.tip()), done = 0
  while done < seen.size {
    for heading in Heading.all {
      peg = seen[done].toward(heading)
      if peg.is_on_wall() and not seen.has(peg) { seen.push(peg) }
    }

    done += 1
  }

  seen.size - tree.shoots.size
}

test "a season is refused only when too few pegs can be reached" (choices: List<(u8, Heading)>) {
  set_time_limit(120s)
  var tree = scramble(choices)
  for year in 1..=14 {
    after = grown(tree, year)
    expect (after is none) == (reachable_room(tree) < vigor(year))
    tree = after else return
  }
}
