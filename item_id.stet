// Names one item of a tree. An item has the same id in every list that has it, wherever it's moved
// and whatever replaces its value. Ids are never reused, and an older item has a smaller one.
pub type ItemId = distinct Int

// A tree's items are numbered from 0, in the order that they were made.
pub fn ItemId.number(self) -> Int { Int(self) }
