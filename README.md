# handles
A store that hands out one-word handles, each holding a slot, a generation and an owner, so that a reference to something deleted is always caught. It's for editors and games, whose objects refer to others that may since have gone. Objects lie side by side in one list, and a lookup is a few masks and two reads that can miss the cache: the slot's link and the object.

Add it to a program with `stet add PATH/TO/THIS/FOLDER local/handles`, and then:

```stet
import local/handles { Layout, Registry, SideTable }

fn main() {
  // One registry makes all the stores, so that each has its own identity.
  var registry = Registry(Layout { slot_bits: 20, generation_bits: 32, owner_bits: 12 })
  var nursery = registry.new_store<Text>(), park = registry.new_store<Text>()
  var heights = SideTable<Text, Int>.new(nursery)

  ash = nursery.insert("ash")
  heights.set(nursery, ash, 12)
  _ = nursery.remove(ash)
  elm = nursery.insert("elm")  // This reuses the ash's slot.
  Console.print(nursery.get(ash) else "gone")  // gone
  Console.print("{heights.get(nursery, ash) is none}")  // true

  moved = nursery.move_to(edit park, [elm])
  Console.print(park.get(moved.updated(elm)) else "gone")  // elm
}
```

demo/main.stet is a longer example, in which references and a side table follow a move. Build it with `stet build demo/main.stet -o tmp/demo`.

## Calls
| On | Call | What it does |
|-|-|-|
| `Layout` | `slot_bits`, `generation_bits`, `owner_bits` | Any widths that add up to 64 or less. The defaults are 24, 24 and 16. `fields(handle)` takes a handle apart. |
| `Registry` | `new_store<T>()` | Makes a store with the next identity, or fails with `OutOfIdentities`. |
| `Store` | `insert(object)` | Returns a new handle, or fails with `Full`. A refused object is dropped, so ask `is_full` first if it's your only copy. |
| | `get(handle)`, `has(handle)`, `remove(handle)` | Find nothing for a stale handle, or another store's. What `get` returns can be edited in place. |
| | `size()`, `is_empty()`, `is_full()`, `has_room_for(n)`, `retired_count()` | Say how much is used and left. |
| | `entries()`, `objects()`, `handles()` | Give the live objects: as pairs for a `for`, or as two slices in the same order. |
| | `edit_each(visit)`, `retain(keep)`, `clear()` | Change or remove many objects. |
| | `trim()` | Gives up the vacant slots above the highest that's live, retired or worn, and returns how many. It frees their memory and any spare room for objects. |
| | `move_to(edit target, handles)`, `move_all_to(edit target)` | Move every one of the objects and return `Replacements`, or fail with `MoveError` and move none. |
| `Replacements` | `get(old)`, `updated(handle)`, `each(visit)`, `size()` | Give a moved object's new handle. `updated` leaves other handles as they are. |
| `SideTable` | `set`, `get`, `remove`, `each` | Attach a value to an object. They find nothing for a removed object. Each takes the table's store first, and panics if given another. |
| | `sweep(store)` | Frees the values of removed objects. |
| | `move_to(edit table, target_store, moved)` | Takes the values along after a move. It fails with `FollowedTooLate` if this table has had a `sweep` or a successful `set` since the move, or was loaded from a save made since. It fails with `UnknownMove` if the target's store has never handed out one of the move's new handles, nor skipped it in a trim. Either way it changes neither table. |
| `Handle` | `word`, `Handle.from_word(word)` | Convert to and from a u64. Any word is safe to look up. |
| `Save` | `Save(registry)`, `add_store(store, encode)`, `add_table(table, store, encode)`, `finish()` | Put a save together and return its bytes, or fail with `SaveError`. |
| | `load(bytes)` | Returns the save's registry and a `Loading`, or fails with `LoadError`. |
| `Loading` | `next_store(decode)`, `next_table(store, decode)` | Give the parts back in the order they were added, or fail with `LoadError`. You may stop early. |

**Make all the stores for one type of object from one registry.** Two registries give out the same identities, so their stores would answer to each other's handles. Stores and registries can't be copied, for the same reason.

**Follow a move before the table's next `set` or `sweep`.** Either may drop the moved objects' values, so after one the table refuses every move made so far. It does so even if no value would have been lost, the move took nothing or it has followed that move before, so that the mistake shows on the first run. No other call counts, and nothing that's done to the target's table, though a loaded table refuses every move made before its save. A table may skip a move and follow later ones, and one that was made after a move may follow it until its own first `set` or `sweep`.

**A newer value stays.** If the target's table already has a value for a moved object, following the move leaves it there, even if the object has since moved on, and drops the source's. Where the target has none, or had one that was removed, the source's arrives.

**Side tables can follow several moves later on,** in any order, except that an object that has moved twice needs its first move followed first. Otherwise its value is lost without warning. While a table has a move to follow, it keeps the values that incoming ones would overwrite, until its next `set` or `sweep`. So if a table takes in values but skips a move out of its store, even one from before the table was made, `sweep` it now and then.

**Choose the widths for the program's whole life.** A store holds 2^slot_bits objects at once, and accepts 2^(slot_bits + generation_bits) inserts in all, or as few as half of that if it's trimmed. A registry makes 2^owner_bits stores, and never reuses an identity. Each slot that has been used costs 8 bytes for its handle and 4 for its link until a trim gives it up or the store is dropped, even once it's retired. Links are allocated for a power of two of slots, and all of a store's grow to 8 bytes once a slot and its generation need over 32 bits, which with the default widths is at generation 256.

**Trim a store that has shrunk.** Nothing is trimmed unless you ask. Every object keeps its handle, its place in the order and its side values, old handles stay stale, and the store has the same room. Its memory and its part of a save then depend on the slots that it kept, but **one object in a high slot keeps all the slots below it**, and so does one retired or worn slot. The vacant slots that it kept are reused first. A trim itself keeps their order, but a slot's retirement can change it, trim or no trim. Side tables aren't trimmed, and can still follow a move that was made before the trim.

**A trim can use up generations, but only half of them.** The store remembers one generation for all the slots that it has given up, the highest that any had reached, and they come back at that. So a trim keeps a *worn* slot, a vacant one that has used more than half of its generations, and every slot that it gives up comes back with at least half left. That has two costs: **trimming can halve the inserts that a store accepts, and one worn slot keeps all the slots below it.** A worn slot is still reused. Slots that were kept, or have never been used, lose nothing.

## Saving and loading
A save is one run of bytes, with a registry and any of its stores and side tables. Every handle means the same once it's loaded, so no reference needs rewriting. You say how an object or a value becomes bytes and back, and a failure of that code is passed on.

```stet
import local/handles { Registry, Save, SideTable, load }

data Unreadable {}

fn main() {
  var registry = Registry()
  var park = registry.new_store<Text>(), heights = SideTable<Text, u64>.new(park)
  ash = park.insert("ash")
  oak = park.insert("oak")
  heights.set(park, oak, 12)
  _ = park.remove(ash)

  var save = Save(registry)
  save.add_store(park, name => copy name.bytes)
  save.add_table(heights, park, height => copy height.le_bytes()[..])
  saved = save.finish()

  // Keep the loaded registry if you'll make more stores, or save again.
  var (_, loading) = load(saved)
  trees = loading.next_store<Text, Unreadable>(bytes => bytes.utf8() else fail Unreadable {})
  tall = loading.next_table(trees, bytes => bytes.le64(0) else fail Unreadable {})
  Console.print("{trees.get(oak) else "gone"} {tall.get(trees, oak) else 0}")  // oak 12
  Console.print(trees.get(ash) else "gone")  // gone
}
```

**Change nothing while saving.** Each part is written as it is when it's added. A table is refused if its store has gained or lost an object since then, though not for a trim, and other changes aren't caught: an object that's moved between adding one store and the next is saved twice, or not at all.

**Each loading is another registry.** It gives out the same identities and handles as the saved one, and as any other loading of those bytes. So handles that were made after the save mustn't be used with it.

**After going back to a save, drop the moves that were made since.** A table refuses such a move with `UnknownMove`, and keeps its values. But the move **can't be recognized once the loaded store has handed out its new handles,** or skipped them in a trim, nor if it took nothing. It's then taken for the loaded store's own move of the same number, so values can be lost or go to the wrong objects, and unless it took nothing, a save may not notice one that's waiting.

**Add a table after its store, and once it has followed every move out of it,** even one that took nothing. Moves that are older than the table don't count, unless following a move has brought it a value for an object that had already left its store, and it still has that value. To skip a move, `sweep` the table. When loading, you may change a store before you ask for its tables, and they act as if they had been there all along.

**A failure ends the save or the loading.** Every later step fails with `earlier_failure`, so half a save gives no bytes. Parts that are already loaded stay usable.

| Error | Case | When |
|-|-|-|
| `SaveError` | `other_widths`, `unknown_identity`, `store_added_twice` | A store's widths aren't the registry's, the registry hadn't given out its identity when the save began, or it's already in the save. |
| | `too_many_moves` | A store has made over 2^55 moves, which takes a forged save. |
| | `wrong_store`, `store_not_added`, `store_changed`, `move_not_followed` | A table is given with another store, comes before its own, comes after that has gained or lost an object, or has a move to follow. |
| `LoadError` | `damaged`, `unknown_version` | The bytes aren't a save, are cut short, lengthened or changed, or have another version. `load` says so before your code sees any. |
| | `malformed` | The checksum is sound, but the registry or the part can't have been saved. |
| | `wrong_kind`, `wrong_store`, `no_more_parts` | You ask for the wrong kind of part, for a table with a store that isn't its own, or for a part past the last. |

A save doesn't record types, and anyone can forge a checksum, so have your decoders fail on bytes that they can't read. A store with the right widths and identity is taken for a table's own if it has handed out the saved handles, or skipped them in a trim, and made the saved moves, as the original or another loading's has.

### The format
Numbers are unsigned and little-endian, and take 8 bytes unless a size is given. An *item* is a size and then that many of the caller's bytes.

| Piece | Fields, in order |
|-|-|
| Header | `HNDL`; the version, which is 1 (4 bytes); the size of the whole save |
| Registry | The slot, generation and owner widths (1 byte each); then the byte 1 and the next identity, or the byte 0 if none is left |
| Each store | The byte 1; its identity; how many moves it has made; how many slots it has, how many of those are live, and how many retired; a handle's word for each slot; an item for each object |
| Each store with slots given up | The byte 3; the word that the highest of those slots will give out, whose generation the others share; then as above, from its identity on |
| Each table | The byte 2; its store's identity; how many values it has; for each, its object's position in the store's order, rising, and an item |
| Checksum | The CRC-32 (as in gzip) of all that comes before it (4 bytes) |

The parts are in the order they were added. A store's words are first the live handles, in the order that the objects iterate, then the handles that its vacant slots will give out, in that order, and then the last handle of each retired slot.

So beside the caller's bytes a save takes at most 32 for the whole, 49 for a store, 17 for a table, 16 for each live object or value, and 8 for each other slot that hasn't been given up.

Saves from before there was trimming still load. A program from then refuses a store with slots given up, as `malformed`. Saves from before a trim kept worn slots load too. If one has given up such a slot, its slots come back at the saved generation, and a trim gives up no more until they all have.

## Speed
`stet build bench/main.stet -o tmp/bench && tmp/bench 16` fills a store of 2^16 slots with Ints, and times it. These are nanoseconds for each object, from one run on a shared machine, where they were several times higher when it was busy. The large store's are mostly cache misses.

| | 65,536 objects | 16,777,216 objects |
|-|-:|-:|
| insert, new slot | 24 | 16 |
| iterate | 1 | 1 |
| get, in order | 1 | 2 |
| get, at random | 2 | 16 |
| (a plain list, at random) | 1 | 6 |
| side table set, at random | 22 | 58 |
| side table get, at random | 4 | 26 |
| remove, at random | 13 | 94 |
| insert, reused slot | 1 | 1 |
| get, stale | 1 | 9 |
| move | 58 | 150 |

`stet build bench/world.stet -o tmp/world && tmp/world` runs a game's world of a million 32-byte objects, in two stores with side tables, for 200 frames. It takes 3.5 to 5 s on that machine, and 73 MB. Seven tenths of the time is lookups at random, which wait for memory.

`stet build bench/save.stet -o tmp/save && tmp/save` saves a million 8-byte objects with a side value each in about 40 ms, and loads them in about 80 ms. Each table takes a pass over its store, however few values it has.

`stet build bench/trim.stet -o tmp/trim && tmp/trim` removes all but 1,000 of a million such objects, and trims the store in under 10 ms. Its save then takes 48,098 bytes. A trim that gives up any slot takes a few passes over all of them.

A side table keeps rows side by side for as far as about one slot in eight has had a value, and a slot past that costs half a byte, for as far as about one in a thousand has. Beyond that only the values take memory, and they're found by a binary search, which makes a lookup about three times as slow, and a `set` take up to a few microseconds in the largest store above. So a full table is read in one step, one with few values is small and quick to walk, and loading takes memory in proportion to the save's bytes. A table doesn't shrink when its values are removed.

## What's proved
**Handles**
- A removed object's handle finds nothing, in the store or in a side table, whatever is done to the store later. No insert returns a handle that has been in use before.
- No handle finds something in two stores of one registry.
- The three fields have the widths that were asked for, and `fields` reads them back. A registry makes exactly 2^owner_bits stores, and a handle's owner is its store's number among them.

**Stores**
- An insert's handle finds its object, and a removal returns that object. Neither changes what any other handle finds.
- An insert fails exactly when all 2^slot_bits slots are in use or retired, and then changes nothing. `insert` and `remove` skip no generation, and `remove` retires a slot exactly when its generation is the last that fits.
- `handles()` lists every live handle exactly once and no others, and `objects()` has each one's object at the same position.
- `entries`, `edit_each` and `retain` visit every live object exactly once, with its handle, and keep the visitor's edits. `retain` removes just the objects that it's told to.

**Trimming**
- A trim changes nothing that any handle finds, in the store or in a side table, nor the order of the objects, the retired count or how many more objects fit. Stale handles stay stale.
- It gives up just the vacant slots above the highest that's live, retired or worn, counting any that an older save had given up, and returns how many. It leaves the other vacant slots in their order, but which one an insert takes is only tested.
- A slot that's kept, or has never been used, loses no generations. Those given up can lose some: they come back at a generation no higher than one of them had reached, and with at least half of their generations left.

**Moves**
- A move fails exactly when a handle finds nothing, the target lacks room or some word could be a handle of both stores, and then changes nothing. Otherwise each listed object is in the target under a new handle of its own, its old handle is stale, and both stores' other objects are as they were. `move_all_to` does that for every object.
- The replacements' `updated` gives a moved object's new handle, and leaves any other as it is. Their `each` visits every pair exactly once.

**Side tables**
- `set` fails exactly when the handle finds nothing, and then changes nothing. Otherwise it stores its value. `remove` returns the value and drops it. Neither changes what any other handle finds.
- A new object has no value, whatever the earlier objects in its slot had.
- `each` visits exactly the values that `get` finds, once each. `sweep` drops the values of all removed objects, and changes nothing that `get` finds.

**Following a move, with a side table's `move_to`**
- It fails exactly when the table has had a `sweep` or a successful `set` since the move, or the target's store has neither handed out nor skipped one of the new handles, and then changes neither table. The second never happens to a move that those very stores made. That a loaded table also refuses the moves from before its save is only tested.
- It never replaces a value that the target has, and the source gives up its own all the same. It changes no other object's value.
- Straight after the move, it leaves each moved object with the value that it had, or with none if it had none.
- Later on, unless it refuses, an object that's still in the target's store gets the value that the source table had for it when it moved, or keeps a newer one.
- A value that's waiting to follow a move isn't lost when the table takes in other values, or follows other moves.
- If an object moves on to a third store, and its two moves are then followed in order, it ends with its value. If it was given a new one between the moves, it ends with that. In the wrong order, the value can be lost without warning.

**Saving and loading**

That a save loads, and gives back what you saved, is only tested. These are proved:
- No bytes make loading panic, unless your decoder does.
- Whatever the bytes, a store or a table that loads is one that all of the laws above hold for, even if its store was changed first. No handle finds something in two stores of one loading, or in one of them and a store that the loaded registry makes.
- If `load` accepts some bytes, it refuses them when they're cut short, lengthened or have any one byte changed.
- The fields that the format lists for a store are enough to rebuild it. The rebuilt store has the same objects under the same handles, in the same order, and gives the same answers to any inserts, removals and trims.
- A store only gets into a save if it has the registry's widths, and an identity that the registry has given out.
- If its store makes a move while a table exists, the table doesn't get in until it has followed that move, or has had a `set` or a `sweep`. Nor does a table that was made after an object had passed through its store, straight after it's brought that object's value. Other mixes of moves that are older than a table are only tested. Values that have yet to arrive from another table aren't noticed, and are left out.
- Once a step of saving or loading has failed, so does every later one, and `finish` gives no bytes.

A store's `has`, `insert`, `remove`, `clear` and `trim` never panic, and nor do a side table's `get`, `set`, `remove` and `sweep` when they're given its own store.

### Where the proofs stop
- For the other calls, the laws above hold when they return. That they don't panic is only tested. No proof covers running out of memory.
- The prover checks generic code for the types that this package gives it, such as Int, Text and the demo's Shape.
- A walk is proved for a visitor that writes down what it's shown and doesn't fail. For `edit_each` and `retain`, it may make any edits and keep any objects.
- Following a move late is proved for any calls on its two stores and their tables in the meantime, as long as other moves between the two are followed at once or never. The law about a third store has nothing else happen in between. Other mixes of late moves are only tested.
- The laws are about one registry, and each loading is another. A handle from another registry, or one that was made after the save, can find the wrong object. Nor can a side table tell its store from another registry's that has the same widths and identity.

proved.stet has the laws that span several calls, with those about walks in proofs/walks.stet, those about side values in proofs/side_values.stet and those about saves in proofs/saves.stet. The other files in proofs/ have lemmas.

## What's only tested
- That a visitor's failure stops a walk, and what it leaves behind.
- Which slot an insert uses, where an object goes in the order of iteration, and the order of a move, of its replacements and of a side table's `each`.
- Which `MoveError` a refused move gives.
- That a side table that has only had a few values stays small, that one with a value in every thousand slots needs no search, that a full one ends up dense, and that one that has caught up with its store's moves keeps nothing more for them.
- That after any other mix of moves that are followed late, such as there and back, each object has its latest value, or none if it had none, unless a table refused (tests/late_values.tests).
- That moves older than a table stop it from being saved whenever a value is waiting for one, and otherwise only while it has a value that came after its object had left (tests/late_values.tests).
- That following an empty move from after a save doesn't let a loaded table be saved with a value that's waiting (tests/reloads.tests).
- That a save loads, and that its registry, stores and tables then answer later calls as the saved ones do, even if the tables are loaded late, and that a loaded table refuses earlier moves (tests/reloads.tests).
- A save's exact bytes, which error each refusal gives, that a store is refused a second time, and that a table is refused before its store or after that has gained or lost an object, but not after a trim.
- That a trimmed store's save and its links are small. That a trim gives the rest of its memory back was only measured by hand.
- That loading takes memory in proportion to the bytes, wherever a table's values are, and that forged counts and sizes are refused before memory is taken for them (tests/forged.tests).

tests/model.tests compares all of the stores' and tables' answers with a plain model's, on layouts small enough to run out. tests/same_answers.tests compares larger ones with the package as it was before it was tuned, with a plain trim added, down to the order of each walk. test/large_store.sh checks a store of a million objects, test/large_save.sh saves and loads one, test/large_trim.sh trims one, and test/world.sh checks the game's world.

## What's checked at run time
That a layout fits in 64 bits, that a side table is given its own store, and that a table's `move_to` is given the replacements of a move from its store to the target's. Each panics otherwise.
