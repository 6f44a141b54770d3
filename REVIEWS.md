# Reviews

## 2027-01-08, at cf54360

**No bug found.**

### What I tried

I ran all of this from separate programs that add the package.

- 6,000 random histories of 120 steps, with up to nine lists, empty lists and many equal values. Along the way I made 583,000 adoptions, of which 52,000 were refused, and compared each with promoting one by one in a reloaded copy. The trees, refusals and orphans agreed, and the lists below the adopted one read as they did.
- Saving and loading 17 kinds of values, with extreme numbers, odd Unicode, values that look like the saved layout, and one saved tree inside another. A field that the caller's JSON form skips isn't saved, and unknown JSON that a value carries loses its spaces. All else came back exactly. A tree of 1.1 GB saved too.
- Loading texts with a byte-order mark, CR LF, the same content twice, repeated members, half a surrogate pair, a million nested brackets and extreme numbers. Each loaded rightly or was refused.
- README.md's two examples, and adopting values that can't be copied.
- Large adoptions, which each took about as long as the loop. The ticket's case 7 took 0.6 s, or 11 s with 10,000 other branches. Adopting a shuffled or emptied list of 100,000 items took under 6 s.

### For the owner to decide

Each of these follows the tickets or NOTES.md, so it isn't a bug, but it could hurt a user. I saw each one. The company list starts as `a b c`, except in the last.

1. **Keeping an orphan to get past a refusal deletes it.** A branch removes b, its region replaces b with R, and the company removes b. Adopting the branch is refused, since R "would be lost". The region keeps R, as README.md suggests, and the branch is adopted. The region reads `a c`, and nothing is reported. An earlier ticket chose this for `promote`, where the caller names the removal. Should `adopt`, where it doesn't, report the values that it drops?
2. **An old removal drops the company's newer wording.** A branch removes b, and the company then replaces b with NEW. Adopt the branch. The company reads `a c`, NEW is gone from the tree, and nothing is reported, though the branch never saw it. A region's replacement would have stopped the call. Should the company's?
3. **A removed step can come back.** One branch replaces b with P, a second removes b, and the company removes b. Adopt the first. The second reads `a P c`, since its removal was forgotten when the company dropped b. Should a removal last while another list still has the item as an orphan?
4. **Where an addition lands depends on the ages of the items.** One branch removes b and moves a to the end, and a second adds y after b. Adopt the first. The second reads `y c a`, though y's nearest earlier survivor before the call was a. If a was made after b, the same lists give `c a y`. That comes from the ticket's order of promotions. Should y follow a in both?
5. **A stale id adopts the wrong list.** Save a tree whose base is `a b`, derive a branch, and load the text again. Derive another branch, which removes a. Adopting by the first branch's id succeeds, and the company reads `b`. An earlier ticket accepted that such ids aren't detected, but one now changes the parent and all its lists in a single call. Does that choice stand?

## 2027-01-09, at 3185a42

**No bug found.** The last review mostly tried adopting and the saved text, so I looked at the other calls and at other ways of using the package.

### What I tried

I ran all of this from separate programs that add the package.

- 12,000 random histories, with 1.3 million calls on up to twelve lists, against a separate model in Python that stores each addition's anchor. They had every kind of edit, reloads, stale overrides and extreme positions. After each call, every list's items, values, origins and overrides agreed, and so did the orphans and whether the call was refused.
- A quarter of those histories in JavaScript and WebAssembly builds, which gave the same answers. A program that imports the package also passed `stet release`.
- Replacing, orphaning and reloading values that could be taken for "no value" or for a change: none, JSON's null, empty records, a none in a field whose default isn't none, and a case named `removed`. Times, money, sets and maps came back too. So did NaN, judging by its saved text.
- Edited values that a load could round or merge, such as a repeated key or an extra decimal place. Each was refused.
- A tree as another tree's value, and three tasks that each edit a copy of one tree. No copy disturbed another.
- Speeds, which agree with README.md. The slowest were 16 s each: reverting 200,000 removals, and 100,000 moves in a base whose branch has 100,000 additions. Orphaning 100,000 replacements took 3 s, and adopting each of 10,000 lists took 1 s in all, side by side or in a chain. Values of 1 MB didn't slow `get`, `move`, `overrides` or `adopt`, and loaded ids that differ only in their high bits didn't slow the load.

### For the owner to decide

The last review's five cases are still open. These three also follow NOTES.md, but could hurt a user. I saw each one. The company list starts as `a b c`.

6. **Undoing a removal doesn't undo it in the lists below.** Below a region, one branch adds x after b, and another moves b to the end. The region removes b by mistake, and reverts that at once. The first branch now reads `a x b c`, so its step comes before the one that it was written to follow. The second reads `a b c`, and its move is gone. Neither call reports anything. Should additions and moves be remembered while an ancestor still has the item, as removals are?
7. **A kept orphan can hide a new company step.** Two branches replace b, with P and with Q. The company removes b, and both keep their orphans, so each has an addition. The first promotes P. The company reads `a P c`, but the second branch still reads `a Q c`, since Q has become a replacement of P. Any other promoted addition would have reached it, and nothing is reported. Should keeping an orphan end its tie to the original?
8. **Adopting an orphan overrules the parent's removal.** A branch replaces b with B, its region removes b, and the company replaces b with NEW. Adopt the branch. The region and its other branches go from `a c` to `a B c`, with the step that the region had dropped, and in wording that hides the company's newer one. The region's removal is gone, and nothing is reported. An earlier ticket lets this through for `promote`, where the caller names the orphan. Should the parent's removal stop `adopt`?

## The owner's decisions, 2027-01-09

None of the eight cases above is open now.

- **Case 1:** the calls stay as they are, and README.md says what keeping the orphan costs.
- **Case 4:** y follows a in both, by rule 18 of NOTES.md.
- **The other six** stay as they work today.
