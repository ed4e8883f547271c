# Notes

## Rules that must always hold
A *newer move* is one that was made after a save. It mustn't be followed with what's loaded from that save. The package can't recognize every such move, since a loading has no identity of its own, and the owner accepts that.

1. A handle finds its object, whatever happens to the others, until that object is removed or moved. After that it never finds anything again, in its store or in a side table.
2. A handle from one store never finds anything in another store of the same registry. A registry never reuses an identity, and a loaded one doesn't even for a store that was dropped, left out or not loaded.
3. No handle is handed out twice. A slot whose generation has run out is retired for good.
4. The store says that it's full exactly when every slot is in use or retired, and a refused insert changes nothing.
5. Iteration visits every live object exactly once, and nothing else.
6. A move loses nothing and duplicates nothing: each object ends up in just one store, under the handle that the table of replacements gives. A refused move changes nothing.
7. A side value belongs to one object, unless a newer move is followed. A new object starts with none, whatever its slot held before.
8. Following a move never replaces a value that the target already has, even if its object has since moved on, and the source gives up its own all the same. If an object's moves are followed in order and no table refuses, the object ends with its side value. No value is lost without the caller being told, unless a newer move is followed.
9. A table refuses to follow a move exactly when it has had a `sweep` or a successful `set` since the store made that move, or was loaded from a save made since, or the target's store has never handed out one of the move's new handles, nor skipped it in a trim. The last is the only way that a newer move is recognized. A refusal changes neither table.
10. Saving changes nothing, and the same calls give the same bytes.
11. No table is saved while it has a value that's waiting to follow a move, nor while it could follow a move that was made after the table and hasn't. A table that has followed a newer move can take that for its store's own, but one that took nothing never stands in for one that took objects.
12. What's loaded answers every later call as what was saved would have, apart from moves made before the save. A live handle finds its object and its values, and a stale one never finds anything. A table that's loaded after its store has changed acts as if it had been there all along.
13. Bytes that are cut short, lengthened or have any one byte changed are refused before the caller's code sees any. Whatever bytes are loaded, even forged ones, loading fails or gives a registry, stores and tables that keep every rule. It never panics, and it takes memory in proportion to the bytes, however many tables they hold.
14. Once a step of saving or loading has failed, so does every later one. Half a save gives no bytes, and parts already loaded stay usable.
15. Trimming loses nothing. Every object keeps its handle, its place in the order and its side values, tables follow moves as they would have, and the store has the same room for new objects.
16. After a trim, a store's memory and its part of a save depend on the slots that it kept, however many it once had. Every slot that it gave up comes back with at least half of its generations left.

## Other rules
- The slot is the word's lowest field and the owner its highest. The word 0 is a real handle, the first of a registry's first store, so "no handle" is `none`.
- An insert uses a vacant slot if there is one, and only otherwise a new one.
- Slots that were given up come back from the lowest up. The generation that they share is the highest among those that hadn't come back by the last trim. A slot that has never been used starts at generation 0.
- Objects iterate in the order they were inserted until one is removed, when the last takes its position. `retain` visits them from last to first.
- A visitor's failure stops the walk, and what it had already changed or removed stays so.
- A move takes objects in the order they're listed, and one that's listed twice moves once.
- A side table's `move_to` drops the value of an object that has been removed since the move, though not while the target has a move of its own to follow.
- Following the same move again changes nothing.
- A side table's `move_to` with the wrong store or the wrong replacements panics even if it's also too late. A move that's both too late and unknown to the target's store is refused as too late.
- A value that came after its object had left the store can stop a table from being saved even if that object was removed and not moved, which the table can't tell.
- A table whose store has other widths than the save's is refused as `store_not_added`.
- A trim between adding a store to a save and adding its table doesn't hide that the store has gained or lost an object.
- A store that has made over 2^55 moves is refused in loading too.
- The version is read before the checksum, so damage to the version is reported as an unknown version.
- Forged bytes with a sound checksum are refused when the part that's wrong is asked for.
