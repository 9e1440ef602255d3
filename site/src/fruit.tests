import ./sketches { named, sketch }

test "a level shoot flowers after one season, and fruits after two" {
  tree = sketch("uL ur")
  expect [1, 2, 3].map(year => has_blossom(Garden { tree, year }, named(tree, "uL")))
    == [false, true, false]
  expect [1, 2, 3, 9].map(year => pear_count(Garden { tree, year })) == [0, 0, 1, 1]
}

test "a pear ripens under four shoots, but not under five" {
  expect pear_count(Garden { tree: sketch("uL uu uuu uuuu uuuuu"), year: 3 }) == 1
  expect pear_count(Garden { tree: sketch("uL uu uuu uuuu uuuuu uul"), year: 3 }) == 0
}
