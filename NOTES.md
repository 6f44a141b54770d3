# Notes

## Rules that must always hold
1. A list without overrides always equals its parent.
2. Any list reads and edits by position as an ordinary list does, and editing it changes only it and the lists derived from it.
3. A parent's edits flow down, and my additions stay beside the items that they were attached to.
4. When an anchoring item is removed, my additions attach to the nearest earlier survivor, or to the front, and keep their order.
5. A replacement of mine whose original disappears is reported, and never silently lost.
6. Promoting an override never changes how my list reads.
7. A derived list stores only its differences from its parent.
8. A call that's refused changes nothing, in any list.
9. My removals and moves outlast my ancestors' edits, for as long as the rules below say.
10. No call on another list ever takes my orphan out of my list, or changes its value.
11. No call on another list ever takes an item that I've replaced out of my list.
12. A loaded tree can't be told from the one that was saved: any series of calls gives the same answers on both.
13. No text, however damaged, crashes the load, or gives a tree that breaks one of these rules. Nothing is repaired or dropped to make a text load.
14. A saved tree holds only each list's differences from its parent.
15. Every id means the same in the loaded tree, and an item's number is never given out again, even if the item had left every list before the save.
16. Once a list has been adopted, it has no overrides, and its parent reads exactly as the list did: the same items, in the same order, with the same values.
17. Adopting a list never changes how that list reads.
18. After an adoption, my addition, moved item or orphan comes just after the nearest earlier item of my list that survived it, or at the front. That goes by how my list read just before the call, at any depth. The exceptions are the parent's own items, and an orphan, kept or not, whose original comes back.
19. If the parent's override is in the way of any of an adoption's promotions, the whole adoption is refused, and nothing changes. If several are, the refusal gives that of the oldest item, whether a removal or a replacement met it.

## Other rules
- An orphan stays in its list, where it was, so a caller who ignores the report loses nothing.
- A moved item and an orphan are attached to the item before them, as an addition is.
- A list's own move, or reverting it, takes just the one item, and leaves the list's additions behind. So if I move a to the end of `a b c`, add x after it and revert the move, I get `a b c x`.
- An item that's moved to where it could be without a move, such as back to where it was, isn't overridden. It follows the parent again.
- A move stays an override when other moves happen to restore the parent's order. After moving a below b and then b below a, a still counts as moved, and won't follow the parent's moves.
- A replacement is an override even if its value equals the parent's.
- Removing an item drops the list's own replacement and move of it. Reverting that removal brings back the parent's version, at the parent's place.
- Additions that lost their anchor don't go back to it if it returns.
- A list's move of an item ends when the parent loses the item.
- A list's removal of an item lasts while any ancestor has the item, so it holds if the parent removes the item too and then brings it back. Once no ancestor has the item, the removal is forgotten.
- If its original comes back, an orphan is a replacement again, even if it was kept. It stays where it is, which counts as a move if the parent has it elsewhere.
- A promotion is an edit of the parent. So a promoted replacement overwrites the parent's replacement or addition, a promoted removal removes the parent's addition, and a promoted addition or move can come between the parent's additions and their anchors. README.md says which promotions are refused.
- A promoted addition or move goes just after the nearest earlier item that the list inherits in place, or to the front. Promoting an orphan puts the item back in the parent in the same way.
- The other lists follow each of an adoption's promotions in turn. So an orphan, kept or not, whose original comes back is a replacement for the rest of the call, and a later promotion can come between it and its old anchor.
- An id from another tree isn't detected, as README.md warns.
- A list stays where it was derived. There's no call to delete a list or give it another parent.
- The saved text depends only on what the tree holds, and not on the order of the edits that led there.
- A text's version is looked at before its layout, so whole JSON with another version is refused as that version, whatever else it has. A member that the layout doesn't have is refused, even inside a value, since loading would drop it.
- If several lists of a text are at fault, the refusal names the oldest.
- A saved removal of an item that no ancestor has is impossible, since the tree would have forgotten it. Two lists may both have added one item, or have it as an orphan, since two lists can keep their orphans of it.
- A text that says more than 2^62 items have been made isn't a saved tree. No program could make that many, and a count near 2^63 would crash a later insertion.
