// The layout of a saved tree, which README.md documents. It's what each list stores in memory.
//
// Callers keep these texts for years. So any change to these types, or to the names in `Mark` and
// `Change`, needs a new version.

import json { Json }

import ./item_id { ItemId }
import ./layer { Change }
import ./sparse { Mark }

pub const version = 1

// No program could make more items than this. Loading a count near 2^63 would leave the tree no
// numbers to give out, and crash a later insertion.
const max_items_made = 1 << 62

// A list's number is its position in `lists`.
pub data Saved<T: Owned> { version: Int, items_made: Int, lists: List<SavedList<T>> }

pub data SavedList<T: Owned> {
  parent: Int?,
  skipped: List<Mark>,
  placed: List<Mark>,
  changes: List<SavedChange<T>>,
}

pub data SavedChange<T: Owned> { item: ItemId, change: Change<T> }

pub Saved<T: Owned + Json> is Json

// All that the texts of different versions have to share.
data Header is Json { version: Int }

// Why a text can't be loaded.
pub type BadText =
  // It's empty, cut short, not JSON or wrongly laid out, or its values are of the wrong kind.
  | not_a_saved_tree(reason: Text)
  | unknown_version(Int)
  // It gives the number of the oldest list that's at fault.
  | impossible_tree(list: Int, reason: Text)

BadText is Shown {
  fn text(self) -> Text {
    match self {
      :not_a_saved_tree(reason) => "this isn't a saved tree: {reason}"
      :unknown_version(found) => "this tree was saved as version {found}, which isn't known"
      :impossible_tree(list, reason) => "this tree is impossible: list {list} {reason}"
    }
  }
}

// Why a tree can't be saved: one of its values couldn't be loaded again, as when it's nested too
// deeply.
pub data Unsavable { reason: Text }

Unsavable is Shown {
  fn text(self) -> Text { "this tree couldn't be loaded again: {@reason}" }
}

internal fn write<T: Owned + Json>(saved: Saved<T>) -> Text fails Unsavable {
  text = json.encode_deep(saved) catch e { fail Unsavable { reason: "{e}" } }

  // Some values can be written but not read, such as a very deep `json.Tree`. The caller has to
  // learn that now, while it still has the tree.
  _ = json.decode_strict<Saved<T>>(text) catch e { fail Unsavable { reason: "{e}" } }
  text
}

// Checks a text's version and its layout, but not the lists that it describes.
internal fn parse<T: Owned + Json>(text: [u8]) -> Saved<T> fails BadText {
  saved = json.decode_strict<Saved<T>>(text) catch wrong_layout {
    // Another version may well have another layout.
    header = json.decode<Header>(text) catch e { fail :not_a_saved_tree("{e}") }
    if header.version != version { fail :unknown_version(header.version) }
    fail :not_a_saved_tree("{wrong_layout}")
  }

  if saved.version != version { fail :unknown_version(saved.version) }
  if saved.lists.is_empty() { fail :not_a_saved_tree("it has no lists") }
  if not 0 <= saved.items_made <= max_items_made {
    fail :not_a_saved_tree("no tree could have made {saved.items_made} items")
  }

  saved
}
