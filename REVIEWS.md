# Reviews

## 2027-01-07, at 3b5a254
One small bug, which loses no data. Widths are given as slot, generation and owner bits.

### What was tried
All of it ran from an outside program that added the package.
- 45,000 random runs of three stores and their tables against a model, with slot widths from 0 to 62, retirement, trims, sparse and dense tables, generations past 65,536, moves followed late, and saves and loads.
- 3 million saves with forged bytes and a sound checksum. The 206,870 that loaded were trimmed, refilled and saved again.
- Objects and values that are optional, take no bytes or can't be copied, and a save inside a save.
- A 4.6 GB save, whole and with one bit changed, and 16.7 million objects with values moved after a trim (3 s).
- A trim's memory: 20 stores, each cut from 4 million objects to 1,000, peaked at 94 MB, against 1,630 MB untrimmed.
- README.md's two examples, and ten ways to copy a store or a registry, or to change one unsafely, none of which compiles.

### Bugs
**1. After a trim, a slot's retirement changes the order in which the kept slots are reused.**
- Input: with widths 3, 1 and 2, insert four objects, which get the words 0 to 3. Remove 2, and insert an object, which gets 10. Remove 3, 1 and 0, in that order. Trim, which gives 1. Remove 10, which retires its slot. Insert three objects.
- Right answer: 8, 9 and 11. NOTES.md says that the vacant slots that a trim keeps "are reused first, in the order that they would have been". Slot 0 comes before slot 1 without the trim (11, 8, 9), and also without the retirement (8, 9, 11).
- What it did: 9, 8 and 11. Every handle is still new and finds its own object, so this only matters to a caller that relies on the order.

### Gaps for the owner to decide
README.md or NOTES.md names each of these, so they aren't counted as bugs. Each was seen, and none gives a warning. The worst is first.

1. **A trim can leave an empty store full for good.** This is NOTES.md's open question. Inserts reuse the slot that was freed last, so one slot often ages far faster than the others, and a trim passes its age on to them all.
   - With widths 8, 8 and 2: insert 256 objects, clear, insert and remove one object 254 times, trim, insert 256 and clear. All 256 slots are now retired, after 766 of the 65,536 inserts that the widths allow. Without the trim, one is. The same steps retire all 16,777,216 slots of the default widths, though that takes 16.7 million reuses of one slot.
   - With widths 18, 12 and 2, a game whose every level inserts 100,000 objects, inserts and removes 1,000 more one at a time, and then clears, is full in level 8,193. If it trims after each level, it's full in level 503.
2. **A change during a save can lose objects or values, and the save still succeeds.** Add store A, move B's object to A, and add B: neither loaded store has it. Or move an object from A to B, add B and its table, follow the move, and add A and its table: the object loads without its value. A loop that catches each store's tables up just before it adds them would do that.
3. **After going back to a save, a newer handle can find the wrong object.** Save, insert 111 and remove it, load, and insert 222 in the loaded store. The removed object's handle finds 222. An editor's clipboard or undo history could hold such a handle across "revert to saved".
4. **Two registries answer to each other's handles.** So a table that's used or loaded with another document's store gives its values to that store's objects.
5. **Following an object's two moves in the wrong order loses its value.** Following the second again, after the first, doesn't bring it back.
6. **A table that skips one move grows until its next `set` or `sweep`,** even if the move took nothing. With 4 million objects passing through its store one at a time, the program took 124 MB, against 13 MB.

## 2027-01-07, a second look, at b82af37
One bug, in the memory that a hostile save can take. No wrong answer was found. The code is the same as in the review above, so its bug and its gaps still stand.

### What was tried
All of it ran from outside programs that added the package.
- 50,000 random runs against a model, with two stores from registries of different widths, fields of up to 64 bits, the highest identities, moves between the two, trims, reloads, and tables that were copied and put back.
- 1,000 of those runs as a development build, as JavaScript and as WebAssembly. Each gave the same saves as the native build.
- 3,000 random stores in this version and in the last before trimming. The handles and the saves are the same, and the old saves load. The old version refuses the new saves that have slots given up, as README.md says.
- A reader written in Python from README.md's format alone. It read 3,000 saves, and foretold each store's next 20 handles.
- Times for 250,000 and a million objects: values set upward, downward, at random and in aged slots, single moves followed late in either order, and 65,533 stores in one save. None grew much faster than its input.
- Objects and values of 256 KB, stores nested 60,000 deep, eight tasks that share a store and a table, and a dozen ways to change a store or a table while it's being read, which are either safe or don't compile.
- A release of a program that uses the package, and `stet prove deps` there, without the saved proofs. Both pass.

### Bugs
**1. A save of a few megabytes can take gigabytes to load.**
- Input: a save with the default widths and a sound checksum. It has one store of 262,144 slots, with a single 1-byte object in the highest, and then 60,000 tables that each give that object a 1-byte value. That's 4,137,234 bytes. The caller keeps each table that `next_table` gives until `no_more_parts`, as an editor whose users add their own layers would.
- Right answer: a refusal, or memory in proportion to the bytes. Rule 13 in NOTES.md says, of any bytes, that "a few bytes can't make it take much memory". That store with one table takes 13 MB, and 60,000 tables on a store of one slot take 19 MB.
- What it did: it took 7,533 MB and 6 s, which is 128 KB for each table of 34 bytes. The memory grows as the square of the size, so a 1 MB save took 478 MB and a 2 MB one took 1,892 MB. A caller that asks for a fixed number of tables isn't affected.

### Gaps for the owner to decide
These are in addition to the six above, and the worst is first. README.md names the first four.

1. **A save can leave out values that have yet to arrive, and still succeed.** Give an object in A the value 12, move it to B, and save only B and its table before following the move. The object loads with no value. That could happen when A is a clipboard, which isn't saved.
2. **After going back to a save, following a newer move destroys values.** Give an object in A the value 12, save, move it to B, load, and follow that move with the loaded tables. It isn't refused. The object is still in A, and neither table has its value. This is gap 3 above, for replacements that an undo history has kept.
3. **A value that was removed can come back.** Move an object whose value is 12, set it to 99 in the target's table, remove that, and then follow the move. The object has 12.
4. **A new, empty table stops a save if its store has ever made a move,** even one from before the store was loaded. `add_table` fails with `move_not_followed`, so the whole save gives no bytes, though there may be no replacements left to follow. A `sweep` cures it, but the message doesn't say so.
5. **A trim with nothing to free still costs as much as copying the store.** With a million 256-byte objects, one that returned 0 took the program's peak from 258 MB to 502 MB, and 1,000 in a row took 28 s. README.md only gives a cost for a trim that gives up a slot, so a caller might trim after every edit.
