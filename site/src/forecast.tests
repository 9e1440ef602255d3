import ./sketches { aged, bud_named, named, with_notches, word }

fn looks(forecast: Forecast) -> List<(Text, Look)> {
  forecast.dotted().map(it => (word(it.shoot), it.look))
}

test "the forecast dots the notched shoots, then the woken ones, and then the rest" {
  young = aged(Garden {}, 1)
  pruned = young.after_cut(named(young.tree, "uu"))
  forecast = forecast_of(pruned.after_notch(bud_named(pruned.tree, "uR")))
  expect looks(forecast)
    == [("uR", :notched), ("uL", :woken), ("ull", :ordinary), ("urr", :ordinary)]
  expect not forecast.is_wall_full
}

test "a full wall adds no shoots, and dots its notch but not the bud that waits to be woken" {
  // This leaves four free pegs, and the season has five units.
  var tree = aged(Garden {}, 13).tree
  tree.sprout(named(tree, "uRR"), :right, 14)
  for name in ["uru", "uuur"] { tree.prune(named(tree, name)) }
  forecast = forecast_of(Garden { tree: with_notches(tree, "uuur"), year: 14 })
  expect forecast.is_wall_full and forecast.new_shoots().is_empty()
  expect looks(forecast) == [("uuur", :notched)] and forecast.woken.map(word) == ["uuuR"]
}
