# Notes

## Open questions about the spec
- Is it acceptable that rules 8, 9 and 15 can fail after going back to a save, if the caller follows a newer move that can't be recognized? That's one whose new handles the loaded store has since handed out, or one that took nothing. The table takes it for the loaded store's own move of that number, so that move's values can be overwritten while they wait. If the newer move took objects, the table can also be saved without those values. To tell every such move, each loading would need an identity of its own, which the caller would have to supply.

## Rules that must always hold
1. A handle to a removed object never finds anything again, in its store or in a side table.
2. Until its object is removed or moved, a handle finds that object, whatever happens to the others.
3. A handle from one store never finds anything in another store of the same registry.
4. No handle is handed out twice. A slot whose generation has run out is retired for good.
5. The store says that it's full exactly when every slot is in use or retired, and a refused insert changes nothing.
6. Iteration visits every live object exactly once, and nothing else.
7. A move loses nothing and duplicates nothing: each object ends up in just one store, under the handle that the table of replacements gives. A refused move changes nothing.
8. A side value belongs to one object. A new object starts with none, whatever its slot held before.
9. If an object's moves are followed in order and no table refuses, the object ends with its side value. Nothing is lost without the caller being told.
10. A table refuses to follow a move exactly when it has had a `sweep` or a successful `set` since the store made that move, or was loaded from a save made since, or the target's store has never handed out one of the move's new handles, nor skipped it in a trim. A refusal changes nothing, in that table or in the target.
11. Following a move never replaces a value that the target already has, even if its object has since moved on. The source gives up its own all the same.
12. What's loaded answers every later call as what was saved would have, earlier moves aside. A live handle finds its object and its values, and a stale one never finds anything. A table that's loaded after its store has changed acts as if it had been there all along.
13. Whatever bytes are loaded, even forged ones, loading fails or gives a registry, stores and tables that keep every rule. It never panics, and it takes memory in proportion to the bytes, however many tables they hold.
14. A loaded registry never reuses an identity, even of a store that was dropped, left out or not loaded.
15. Saving changes nothing, and the same calls give the same bytes. No table is saved while it has a value that's waiting to follow a move, nor while it could follow a move that's newer than itself and hasn't.
16. Bytes that are cut short, lengthened or have any one byte changed are refused before the caller's code sees any.
17. Once a step of saving or loading has failed, so does every later one. Half a save gives no bytes, and parts already loaded stay usable.
18. Trimming loses nothing. Every object keeps its handle, its place in the order and its side values, and tables follow moves as they would have.
19. A store has the same room for new objects after a trim as before it.
20. After a trim, a store's memory and its part of a save depend on the slots that it kept, however many it once had.
21. Every slot that a trim gives up comes back with at least half of its generations left.

## Other rules
- The slot is the word's lowest field and the owner its highest. The word 0 is a real handle, the first of a registry's first store, so "no handle" is `none`.
- An insert uses a vacant slot if there is one, and only otherwise a new one.
- A trim gives up every vacant slot above the highest that's live, retired or worn, or every slot if none is. A worn slot is a vacant one that has used more than half of its generations. The vacant slots that it keeps are reused first, and the trim itself keeps their order.
- A slot's retirement can change the order in which the vacant slots are reused, trim or no trim.
- Slots that were given up come back from the lowest up, at the highest generation reached by any that was given up and hadn't come back by the last trim. A slot that has never been used starts at generation 0, trim or no trim.
- A save from an earlier version can have slots that were given up when worn. They come back as they would have, and until they all have, a trim gives up nothing.
- Objects iterate in the order they were inserted until one is removed, when the last takes its position. `retain` visits them from last to first.
- A visitor's failure stops the walk, and what it had already changed or removed stays so.
- A move takes objects in the order they're listed, and one that's listed twice moves once.
- A move between stores of different registries is refused if any handle could belong to both.
- A side table refuses to set a value for a handle that finds nothing.
- A side table's `move_to` drops the value of an object that has been removed since the move, though not while the target has a move of its own to follow.
- Following the same move again changes nothing.
- A side table's `move_to` with the wrong store or the wrong replacements panics, even if it's also too late.
- A move that's both too late and unknown to the target's store is refused as too late.
- A move that's older than a table only stops it from being saved while it could follow that move, and holds a value that came after its object had left the store. That's so even if the object was removed, which the table can't tell.
- Saving or loading a table with a store that isn't its own is an error, and not a panic.
- A trim between adding a store to a save and adding its table doesn't get the table refused, nor hide that the store has gained or lost an object.
- A store that has made over 2^55 moves is refused, in loading and in saving.
- The version is read before the checksum, so damage to the version is reported as an unknown version.
- Forged bytes with a sound checksum are refused when the part that's wrong is asked for.
