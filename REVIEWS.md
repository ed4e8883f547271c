# Reviews

## 2027-01-07, at 3b5a254
One small bug, which loses no data. Widths are given as slot, generation and owner bits.

### What was tried
All of it ran from an outside program that added the package.
- 45,000 random runs of three stores and their tables against a model, with slot widths from 0 to 62, retirement, trims, sparse and dense tables, generations past 65,536, moves followed late, and saves and loads.
- 3 million saves with forged bytes and a sound checksum. The 206,870 that loaded were trimmed, refilled and saved again.
- Objects and values that are optional, take no bytes or can't be copied, and a save inside a save.
- A 4.6 GB save, whole and with one bit changed, and 16.7 million objects with values moved after a trim (3 s).
- A trim's memory: 20 stores, each cut from 4 million objects to 1,000, peaked at 94 MB, against 1,630 MB untrimmed.
- README.md's two examples, and ten ways to copy a store or a registry, or to change one unsafely, none of which compiles.

### Bugs
**1. After a trim, a slot's retirement changes the order in which the kept slots are reused.**
- Input: with widths 3, 1 and 2, insert four objects, which get the words 0 to 3. Remove 2, and insert an object, which gets 10. Remove 3, 1 and 0, in that order. Trim, which gives 1. Remove 10, which retires its slot. Insert three objects.
- Right answer: 8, 9 and 11. NOTES.md says that the vacant slots that a trim keeps "are reused first, in the order that they would have been". Slot 0 comes before slot 1 without the trim (11, 8, 9), and also without the retirement (8, 9, 11).
- What it did: 9, 8 and 11. Every handle is still new and finds its own object, so this only matters to a caller that relies on the order.

### Gaps for the owner to decide
README.md or NOTES.md names each of these, so they aren't counted as bugs. Each was seen, and none gives a warning. The worst is first.

1. **A trim can leave an empty store full for good.** This is NOTES.md's open question. Inserts reuse the slot that was freed last, so one slot often ages far faster than the others, and a trim passes its age on to them all.
   - With widths 8, 8 and 2: insert 256 objects, clear, insert and remove one object 254 times, trim, insert 256 and clear. All 256 slots are now retired, after 766 of the 65,536 inserts that the widths allow. Without the trim, one is. The same steps retire all 16,777,216 slots of the default widths, though that takes 16.7 million reuses of one slot.
   - With widths 18, 12 and 2, a game whose every level inserts 100,000 objects, inserts and removes 1,000 more one at a time, and then clears, is full in level 8,193. If it trims after each level, it's full in level 503.
2. **A change during a save can lose objects or values, and the save still succeeds.** Add store A, move B's object to A, and add B: neither loaded store has it. Or move an object from A to B, add B and its table, follow the move, and add A and its table: the object loads without its value. A loop that catches each store's tables up just before it adds them would do that.
3. **After going back to a save, a newer handle can find the wrong object.** Save, insert 111 and remove it, load, and insert 222 in the loaded store. The removed object's handle finds 222. An editor's clipboard or undo history could hold such a handle across "revert to saved".
4. **Two registries answer to each other's handles.** So a table that's used or loaded with another document's store gives its values to that store's objects.
5. **Following an object's two moves in the wrong order loses its value.** Following the second again, after the first, doesn't bring it back.
6. **A table that skips one move grows until its next `set` or `sweep`,** even if the move took nothing. With 4 million objects passing through its store one at a time, the program took 124 MB, against 13 MB.
