// The gardener's earlier trees. Undo doesn't outlast a reload or reach another tab, and these do.
import json { Json }
import storage
import ./forms { Form }
import ./garden { Garden }
import ./label

// Newest first.
pub data Shelf { labels: List<Text> = [] }
pub Shelf is Json

live saved = storage.slot("pear-tree-set-aside", Shelf {})

pub live gardens = @saved.value.labels.filter_map(text => label.read(text))

// Returns whether the tree is safe to replace, which it isn't if the browser couldn't keep it.
pub fn set_aside(garden: Garden) -> Bool {
  text = label.write(garden)
  if is_stock(text) { return true }
  others = @saved.value.labels.filter(other => label.renewed(other) != text)
  @saved.set(Shelf { labels: [text] + others })
  not @saved.has_failed
}

// The nursery always has these.
fn is_stock(text: Str) -> Bool {
  text == label.write(Garden {}) or Form.all.any(form => text == label.write(form.garden()))
}
