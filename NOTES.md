# Notes

## Rules that must always hold
1. A list without overrides always equals its parent.
2. Any list reads and edits by position as an ordinary list does, and editing it changes only it and the lists derived from it.
3. A parent's edits flow down, and my additions stay beside the items that they were attached to. When such an item is removed, they attach to the nearest earlier survivor, or to the front, and keep their order. After an adoption, each of my additions, moved items and orphans comes just after its nearest earlier survivor, or at the front, going by how my list read just before the call, at any depth. The exceptions to that are the parent's own items, and an orphan, kept or not, whose original comes back.
4. My removals and moves outlast my ancestors' edits. A move lasts until my parent loses the item. A removal lasts while any ancestor has the item, even if my parent removes it too and then brings it back, and is forgotten once none has.
5. A replacement of mine whose original disappears is reported, and never silently lost.
6. No call on another list ever takes my orphan, or an item that I've replaced, out of my list, or changes my orphan's value.
7. Promoting one of my overrides, or adopting my list, never changes how my list reads.
8. Once a list has been adopted, it has no overrides, and its parent reads exactly as the list did: the same items, in the same order, with the same values.
9. A call that's refused changes nothing, in any list. An adoption is refused whole if the parent's override is in the way of any of its promotions. If several are, the refusal gives that of the oldest item, whether a removal or a replacement met it.
10. A derived list stores only its differences from its parent, both in memory and in the saved text.
11. A loaded tree can't be told from the one that was saved: any series of calls gives the same answers on both. So every id means the same, and an item's number is never given out again, even if the item had left every list before the save.
12. No text, however damaged, crashes the load, or gives a tree that breaks one of these rules. Nothing is repaired or dropped to make a text load.

## Other rules

### Moves and attachment
- A moved item and an orphan are attached to the item before them, as an addition is.
- Additions that lost their anchor don't go back to it if it returns.
- A list's own move, or reverting it, takes just the one item, and leaves the list's additions behind. So if I move a to the end of `a b c`, add x after it and revert the move, I get `a b c x`.
- An item that's moved to where it could be without a move, such as back to where it was, isn't overridden. It follows the parent again.
- A move stays an override when other moves happen to restore the parent's order. After moving a below b and then b below a, a still counts as moved, and won't follow the parent's moves.

### Replacements, removals and orphans
- A replacement is an override even if its value equals the parent's.
- Removing an item drops the list's own replacement and move of it. Reverting that removal brings back the parent's version, at the parent's place.
- Once a removal has been forgotten, another list's promoted orphan can bring the item back into the list that had removed it.
- If its original comes back, an orphan is a replacement again, even if it was kept. It stays where it is, which counts as a move if the parent has it elsewhere.

### Promoting and adopting
- A promotion is an edit of the parent. So a promoted replacement overwrites the parent's replacement or addition, a promoted removal removes the parent's addition, and a promoted addition or move can come between the parent's additions and their anchors.
- A promoted addition or move goes just after the nearest earlier item that the list inherits in place, or to the front. Promoting an orphan puts the item back in the parent in the same way, even if the parent had removed it.
- The other lists follow each of an adoption's promotions in turn. So an orphan, kept or not, whose original comes back is a replacement for the rest of the call, and a later promotion can come between it and its old anchor.

### The saved text
- The saved text depends only on what the tree holds, and not on the order of the edits that led there.
- A text's version is looked at before its layout, so whole JSON with another version is refused as that version, whatever else it has. A member that the layout doesn't have is refused, even inside a value, since loading would drop it.
- If several lists of a text are at fault, the refusal names the oldest.
- A saved removal of an item that no ancestor has is impossible, since the tree would have forgotten it. Two lists may both have added one item, or have it as an orphan, since two lists can keep their orphans of it.
- A text that says more than 2^62 items have been made isn't a saved tree. No program could make that many, and a count near 2^63 would crash a later insertion.
