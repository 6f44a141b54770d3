# Reviews

## 2027-01-08, at cf54360

**No bug found.**

### What I tried

I ran all of this from separate programs that add the package.

- 6,000 random histories of 120 steps, with up to nine lists, empty lists and many equal values. Along the way I made 583,000 adoptions, of which 52,000 were refused, and compared each with promoting one by one in a reloaded copy. The trees, refusals and orphans agreed, and the lists below the adopted one read as they did.
- Saving and loading 17 kinds of values, with extreme numbers, odd Unicode, values that look like the saved layout, and one saved tree inside another. A field that the caller's JSON form skips isn't saved, and unknown JSON that a value carries loses its spaces. All else came back exactly. A tree of 1.1 GB saved too.
- Loading texts with a byte-order mark, CR LF, the same content twice, repeated members, half a surrogate pair, a million nested brackets and extreme numbers. Each loaded rightly or was refused.
- README.md's two examples, and adopting values that can't be copied.
- Large adoptions, which each took about as long as the loop. The ticket's case 7 took 0.6 s, or 11 s with 10,000 other branches. Adopting a shuffled or emptied list of 100,000 items took under 6 s.

### For the owner to decide

Each of these follows the tickets or NOTES.md, so it isn't a bug, but it could hurt a user. I saw each one. The company list starts as `a b c`, except in the last.

1. **Keeping an orphan to get past a refusal deletes it.** A branch removes b, its region replaces b with R, and the company removes b. Adopting the branch is refused, since R "would be lost". The region keeps R, as README.md suggests, and the branch is adopted. The region reads `a c`, and nothing is reported. An earlier ticket chose this for `promote`, where the caller names the removal. Should `adopt`, where it doesn't, report the values that it drops?
2. **An old removal drops the company's newer wording.** A branch removes b, and the company then replaces b with NEW. Adopt the branch. The company reads `a c`, NEW is gone from the tree, and nothing is reported, though the branch never saw it. A region's replacement would have stopped the call. Should the company's?
3. **A removed step can come back.** One branch replaces b with P, a second removes b, and the company removes b. Adopt the first. The second reads `a P c`, since its removal was forgotten when the company dropped b. Should a removal last while another list still has the item as an orphan?
4. **Where an addition lands depends on the ages of the items.** One branch removes b and moves a to the end, and a second adds y after b. Adopt the first. The second reads `y c a`, though y's nearest earlier survivor before the call was a. If a was made after b, the same lists give `c a y`. That comes from the ticket's order of promotions. Should y follow a in both?
5. **A stale id adopts the wrong list.** Save a tree whose base is `a b`, derive a branch, and load the text again. Derive another branch, which removes a. Adopting by the first branch's id succeeds, and the company reads `b`. An earlier ticket accepted that such ids aren't detected, but one now changes the parent and all its lists in a single call. Does that choice stand?
