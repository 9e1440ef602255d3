// Where the arrow keys go in a tree.
import widgets/list_keys
import ./tree { Shoot, Tree }

// Up and down follow the wood. Left and right go along each wire in turn, so they reach every
// shoot. This is none for a key that doesn't move.
pub fn shoot_after(key: Str, from: Shoot?, tree: Tree) -> Shoot? {
  if key == "ArrowUp" or key == "ArrowDown" {
    shoot = from else return tree.shoots.first()
    if key == "ArrowDown" { return tree.shoot_at(shoot.fork()) else shoot }
    children = tree.shoots.filter(it => it.is_child_of(shoot))
    return children.min_by(it => it.heading().slope.ticks_per_step) else shoot
  }

  move = try list_keys.move_for(key, :row)
  in_order = tree.shoots.sorted_by(it => (it.tip().wire, it.tip().column))
  current = in_order.find_where(it => it == from)
  in_order[try list_keys.item_after(move, current, in_order.size, :wrap, _ => true)]
}
