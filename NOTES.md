# Notes

## Open questions about the spec
- **Does a replacement whose original disappears stay in the list?** The spec only says that it's reported and not lost. Here it stays where it was, as an *orphan*, so a caller who ignores the report loses nothing.
- **Do additions follow their anchor when the list moves that anchor itself?** Here they don't. A list's own edits act as on an ordinary list, so a move takes one item. They do follow when an ancestor moves it.

## Rules that must always hold
1. A list without overrides always equals its parent.
2. Any list reads and edits by position as an ordinary list does, and editing it changes only it and the lists derived from it.
3. A parent's edits flow down, and my additions stay beside the items that they were attached to.
4. When an anchoring item is removed, my additions attach to the nearest earlier survivor, or to the front, and keep their order.
5. A replacement of mine whose original disappears is reported, and never silently lost.
6. Promoting an override never changes how my list reads.
7. A derived list stores only its differences from its parent.
