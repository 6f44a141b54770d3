// The layout of a saved tree, which README.md documents. It's what each list stores in memory.
//
// Callers keep these texts for years. So any change to these types, or to the names in `Mark` and
// `Change`, needs a new version.

import json { Json }

import ./item_id { ItemId }
import ./layer { Change }
import ./sparse { Mark }

pub const version = 1

// A list's number is its position in `lists`.
pub data Saved<T: Owned> { version: Int, items_made: Int, lists: List<SavedList<T>> }

pub data SavedList<T: Owned> {
  parent: Int?,
  skipped: List<Mark>,
  placed: List<Mark>,
  changes: List<SavedChange<T>>,
}

pub data SavedChange<T: Owned> { item: ItemId, change: Change<T> }

pub Saved<T: Owned + Json> is Json
