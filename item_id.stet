// Names one item of a tree. An item has the same id in every list that has it, wherever it's moved
// and whatever replaces its value. Ids are never reused, and an older item has a smaller one.
pub type ItemId = distinct Int
