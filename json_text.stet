// Writes and reads the JSON text of a saved tree. Its layout, which README.md documents, is what
// each list stores in memory.
//
// Callers keep these texts for years. So any change to these types, or to the names in `Mark` and
// `Change`, needs a new version.

import json { Json, RawJson }

import ./item_id { ItemId }
import ./layer { Change }
import ./sparse { Mark }

pub const version = 1

// No program could make more items than this. Loading a count near 2^63 would leave the tree no
// numbers to give out, and crash a later insertion.
const max_items_made = 1 << 62

// A list's number is its position in `lists`.
pub data Saved<T: Owned> { version: Int, items_made: Int, lists: List<SavedList<T>> }

pub data SavedList<T: Owned> {
  parent: Int?,
  skipped: List<Mark>,
  placed: List<Mark>,
  changes: List<SavedChange<T>>,
}

pub data SavedChange<T: Owned> { item: ItemId, change: Change<T> }

// Only a `Saved<RawJson>` is written or read, and each value is converted by itself. `stet add`
// rejects a package whose generic code writes or reads a `Saved<T>`.
pub Saved<T: Owned + Json> is Json

// All that the texts of different versions have to share.
data Header is Json { version: Int }

// Why a text can't be loaded.
pub type BadText =
  // It's empty, cut short, not JSON or wrongly laid out, or its values are of the wrong kind.
  | not_a_saved_tree(reason: Text)
  | unknown_version(Int)
  // It gives the number of the oldest list that's at fault.
  | impossible_tree(list: Int, reason: Text)

BadText is Shown {
  fn text(self) -> Text {
    match self {
      :not_a_saved_tree(reason) => "this isn't a saved tree: {reason}"
      :unknown_version(found) => "this tree was saved as version {found}, which isn't known"
      :impossible_tree(list, reason) => "this tree is impossible: list {list} {reason}"
    }
  }
}

// Why a tree can't be saved: one of its values couldn't be loaded again, as when it's nested too
// deeply.
pub data Unsavable { reason: Text }

Unsavable is Shown {
  fn text(self) -> Text { "this tree couldn't be loaded again: {@reason}" }
}

internal fn write<T: Owned + Json>(saved: Saved<T>) -> Text fails Unsavable {
  text = json.encode(saved.map((_, value) => write_value(value)))

  // Some values can be written but not read, such as a very deep `json.Tree`. The caller has to
  // learn that now, while it still has the tree.
  _ = parse<T>(text) catch e { fail Unsavable { reason: "{e}" } }
  text
}

fn write_value<T: Json>(value: T) -> RawJson fails Unsavable {
  text = json.encode_deep(value) catch e { fail Unsavable { reason: "{e}" } }
  RawJson.read_json(text) else fail Unsavable { reason: "a value's form isn't JSON" }
}

// Checks a text's version, its layout and its values, but not the lists that it describes.
internal fn parse<T: Owned + Json>(text: [u8]) -> Saved<T> fails BadText {
  claim if succeeds { not result.lists.is_empty() and result.items_made >= 0 }

  parse_layout(text).map((item, raw) => parse_value<T>(item, raw))
}

fn parse_layout(text: [u8]) -> Saved<RawJson> fails BadText {
  saved = json.decode_strict<Saved<RawJson>>(text) catch wrong_layout {
    // Another version may well have another layout.
    header = json.decode<Header>(text) catch e { fail :not_a_saved_tree("{e}") }
    if header.version != version { fail :unknown_version(header.version) }
    fail :not_a_saved_tree("{wrong_layout}")
  }

  if saved.version != version { fail :unknown_version(saved.version) }
  if saved.lists.is_empty() { fail :not_a_saved_tree("it has no lists") }
  if not 0 <= saved.items_made <= max_items_made {
    fail :not_a_saved_tree("no tree could have made {saved.items_made} items")
  }

  saved
}

fn parse_value<T: Owned + Json>(item: ItemId, raw: RawJson) -> T fails BadText {
  json.decode_strict<T>(raw.text()) catch e {
    fail :not_a_saved_tree("item {item} has a bad value: {e}")
  }
}

// Converts each value, and keeps all the rest.
fn Saved.map<T: Owned, U: Owned, E>(self, convert: fn(ItemId, T) -> U fails E) -> Saved<U> fails E {
  lists = @lists.map(list => SavedList {
    parent: list.parent,
    skipped: list.skipped,
    placed: list.placed,
    changes: list.changes.map(entry => entry.map(convert)),
  })

  Saved { version: @version, items_made: @items_made, lists }
}

fn SavedChange.map<T: Owned, U: Owned, E>(
  self,
  convert: fn(ItemId, T) -> U fails E,
) -> SavedChange<U> fails E {
  change: Change<U> = match @change {
    :added(value) => :added(convert(@item, value))
    :replaced(value) => :replaced(convert(@item, value))
    :orphaned(value) => :orphaned(convert(@item, value))
    :removed => :removed
  }

  SavedChange { item: @item, change }
}
