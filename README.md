# handles
This package is for editors and games, whose objects refer to others that may since have been deleted. A *store* keeps objects side by side in one list, and gives you a one-word *handle* for each. The handle holds a slot, a generation and the store's identity, so once its object is gone it never finds anything again, even if the slot is reused. A lookup is a few masks and two reads that can miss the cache.

## Getting started
Add the package to your program with `stet add PATH/TO/THIS/FOLDER local/handles`. A *registry* makes the stores, and a *side table* attaches extra values to one store's objects. The comments show what's printed.

```stet
import local/handles { Registry, SideTable }

fn main() {
  var registry = Registry()
  var nursery = registry.new_store<Text>(), park = registry.new_store<Text>()

  ash = nursery.insert("ash")
  _ = nursery.remove(ash)
  // The elm reuses the ash's slot, but the ash's handle doesn't find it.
  elm = nursery.insert("elm")
  Console.print(nursery.get(ash) else "gone")  // gone
  Console.print(nursery.get(elm) else "gone")  // elm

  var nursery_heights = SideTable<Text, Int>.new(nursery)
  var park_heights = SideTable<Text, Int>.new(park)
  nursery_heights.set(nursery, elm, 12)

  // A moved object gets a new handle. Let each table follow the move straight away.
  moved = nursery.move_to(edit park, [elm])
  nursery_heights.move_to(edit park_heights, park, moved)
  planted = moved.updated(elm)
  Console.print(park.get(planted) else "gone")  // elm
  Console.print("{park_heights.get(park, planted) else 0}")  // 12
}
```

A *save* holds a registry and any of its stores and tables. Every handle means the same once it's loaded, so no reference needs rewriting. You say how an object or a value becomes bytes and back, and a failure of that code is passed on.

```stet
import local/handles { Registry, Save, SideTable, load }

data Unreadable {}

fn main() {
  var registry = Registry()
  var park = registry.new_store<Text>(), heights = SideTable<Text, u64>.new(park)
  oak = park.insert("oak")
  heights.set(park, oak, 12)

  var save = Save(registry)
  save.add_store(park, name => copy name.bytes)
  save.add_table(heights, park, height => copy height.le_bytes()[..])
  saved = save.finish()

  // Keep the loaded registry if you'll make more stores, or save again.
  var (_, loading) = load(saved)
  trees = loading.next_store<Text, Unreadable>(bytes => bytes.utf8() else fail Unreadable {})
  tall = loading.next_table(trees, bytes => bytes.le64(0) else fail Unreadable {})
  Console.print("{trees.get(oak) else "gone"} {tall.get(trees, oak) else 0}")  // oak 12
}
```

demo/main.stet is a longer example, which `stet run demo/main.stet` runs. Before you rely on the package, read [Limits and costs](#limits-and-costs).

## What's proved
- **Handles.** A removed object's handle never finds anything again, in the store or in a side table. No handle is handed out twice, or finds something in two stores of one registry. The fields have the widths that you asked for.
- **Stores.** An insert's handle finds its object, a removal returns it, and neither affects any other handle. An insert fails exactly when every slot is in use or retired, and a removal retires a slot exactly when its generations have run out. Each walk visits every live object exactly once.
- **Moves.** Each listed object ends up in the target under the handle that the replacements give, and the other objects stay as they were. A move fails exactly when a handle finds nothing, the target lacks room or some word could be a handle of both stores, and then changes nothing.
- **Side tables.** A new object has no value. `set` fails exactly when the handle finds nothing, and neither it nor `remove` affects any other handle. `each` visits just the values that `get` finds, and `sweep` changes none of them.
- **Following a move.** Unless the table refuses, an object that's still in the target's store gets its value or keeps a newer one, and no value that the target has is replaced. A value also catches up with an object that has moved twice, if the moves are followed in order. A table refuses a move that its stores made exactly when it has had a `sweep` or a successful `set` since, and it refuses any move with a new handle that the target's store has neither handed out nor skipped in a trim. A refusal changes neither table.
- **Trims.** A trim changes nothing that any handle finds, nor the order or the room. It gives up just the slots described below, and each comes back with at least half of its generations left.
- **Saving.** If a store makes a move, the tables that it has by then can't be saved until they've followed that move, or had a `set` or a `sweep`. A store's saved fields are enough to rebuild one that gives the same answers to inserts, removals and trims. Once a step of saving or loading has failed, so does every later one.
- **Loading.** No bytes make loading panic, unless your decoder does, and whatever loads keeps the laws above. If `load` accepts some bytes, it refuses them when they're cut short, lengthened or have any one byte changed.
- **Panics.** A store's `has`, `insert`, `remove`, `clear` and `trim` never panic, and nor do a table's `get`, `set`, `remove` and `sweep` when they're given its own store.

The laws are about one registry, and don't cover running out of memory. Generic code is proved for the types that this package gives it, such as Int and Text, and a walk for a visitor that notes what it's shown and doesn't fail. Following a move late is proved for any calls on its two stores and their tables in between, as long as their other moves are followed at once or never, but the law about two moves has nothing else happen in between. proved.stet and proofs/ have the laws that span several calls.

## What's only tested
- A save loads and gives back what you saved, in the format below, and a loaded table refuses earlier moves.
- Values arrive after other mixes of late moves, such as there and back.
- A table isn't saved while a value is waiting for a move that's older than the table (one such case is proved), even after following an empty move that was made after a save.
- A save refuses a table that comes before its store, or whose store has changed.
- The other calls don't panic, and a visitor's failure stops a walk.
- Which error a refused move, save or loading gives, which slot an insert uses, and the order of walks and moves.
- Sparse tables and trimmed stores' saves and links are small, and loading takes memory in proportion to the bytes. That a trim gives the rest of its memory back was only measured by hand.

The files in tests/ are named for their subjects, and share the helpers in tests/support/. Two of them compare the package with plain models. The scripts in test/ run a million objects, and the examples above.

Three things are checked at run time, and panic if they're wrong: a layout has to fit in 64 bits, a table has to be given its own store, and its `move_to` has to be given a move from its store to the target's.

## Calls
| On | Call | What it does |
|-|-|-|
| `Layout` | `slot_bits`, `generation_bits`, `owner_bits` | Are any widths that add up to 64 or less, for `Registry(layout)`. The defaults are 24, 24 and 16. `fields(handle)` takes a handle apart. |
| `Registry` | `new_store<T>()` | Makes a store, or fails with `OutOfIdentities`. |
| `Store` | `insert(object)` | Returns a new handle, or fails with `Full`. A refused object is dropped, so ask `is_full` first if it's your only copy. |
| | `get(handle)`, `has(handle)`, `remove(handle)` | Find nothing for a stale handle, or another store's. What `get` returns can be edited in place. |
| | `size()`, `is_empty()`, `is_full()`, `has_room_for(n)`, `retired_count()` | Say how much is used and left. |
| | `entries()`, `objects()`, `handles()` | Give the live objects, as pairs or as two slices in the same order. |
| | `edit_each(visit)`, `retain(keep)`, `clear()` | Change or remove many objects. |
| | `trim()` | Frees vacant slots and spare room, and returns how many slots it gave up. |
| | `move_to(edit target, handles)`, `move_all_to(edit target)` | Return `Replacements`, or fail with `MoveError` and move nothing. |
| `Replacements` | `get(old)`, `updated(handle)`, `each(visit)`, `size()` | Give the new handles. `updated` leaves other handles as they are. |
| `SideTable` | `set`, `get`, `remove`, `each`, `sweep` | Each takes the table's store first. `sweep` frees the values of removed objects. |
| | `move_to(edit table, target_store, moved)` | Follows a move, or fails with `FollowedTooLate` or `UnknownMove`. |
| `Handle` | `word`, `Handle.from_word(word)` | Convert to and from a u64. Any word is safe to look up. |
| `Save` | `add_store`, `add_table`, `finish` | Put a save together, or fail with `SaveError`. |
| `Loading` | `next_store`, `next_table` | Give the parts in the order they were added, or fail with `LoadError`. You may stop early. |

| Error | Case | When |
|-|-|-|
| `SaveError` | `other_widths`, `unknown_identity`, `store_added_twice` | A store's widths aren't the registry's, its identity hadn't been given out when the save began, or it's already in the save. |
| | `too_many_moves` | A store has made over 2^55 moves, which takes a forged save. |
| | `wrong_store`, `store_not_added`, `store_changed`, `move_not_followed` | A table is given with another store, comes before its own, comes after that has gained or lost an object, or has a move to follow. |
| `LoadError` | `damaged`, `unknown_version` | The bytes aren't a whole save, or have another version. Your code sees none of them. |
| | `malformed` | The checksum is sound, but the contents can't have been saved. |
| | `wrong_kind`, `wrong_store`, `no_more_parts` | You ask for the wrong kind of part, a table with another store, or a part past the last. |
| Both | `earlier_failure` | An earlier step failed. Half a save gives no bytes, but parts that were loaded stay usable. |

## Limits and costs
### Registries and widths
- **Make all the stores for one type of object from one registry.** Two registries give out the same identities, so their stores answer to each other's handles, and a table can't tell them apart. For the same reason, stores and registries can't be copied.
- **Choose the widths for the program's whole life.** A store holds 2^slot_bits objects at once, and accepts 2^(slot_bits + generation_bits) inserts in all. A registry makes 2^owner_bits stores, and never reuses an identity.
- Each slot that has been used, even a retired one, costs 8 bytes for its handle and 4 for a link until a trim gives it up. Links are allocated for a power of two of slots. They all grow to 8 bytes once a slot and its generation need over 32 bits, which by default is at generation 256.

### Side tables and moves
- **Follow a move before the table's next `set` or `sweep`.** After a sweep or a successful set, the table refuses every earlier move with `FollowedTooLate`, even one that took nothing, lost nothing or was already followed. No other call counts, and nothing that's done to the target. A new table may follow moves that are older than itself.
- Moves can be followed late, in any order, or skipped. But **if an object has moved twice, follow its first move first,** or its value is lost without warning.
- A value that the target already has for a moved object stays, and the source's is dropped. If the target's was removed, the source's arrives.
- While a table has a move to follow, it keeps the values that incoming ones would overwrite. So if it takes in values but skips a move, even one that's older than itself, `sweep` it now and then.
- A table keeps rows side by side for as far as about one slot in eight has had a value. A slot past that costs half a byte, for as far as about one in a thousand has. Beyond that only the values take memory, but they're found by a binary search. A lookup is then about three times as slow, and a `set` takes up to a few microseconds among 16 million slots. A table never shrinks, even in a trim.

### Trims
- Nothing is trimmed unless you ask. A trim gives up the vacant slots above the highest that's live, retired or *worn*, which means that it has used more than half of its generations. The store's memory and its part of a save then depend on the slots that it kept, but **one such slot keeps all those below it.**
- The slots that were given up all come back at the highest generation that any had reached, so **trimming can halve the inserts that a store accepts.** Other slots lose no generations.
- The vacant slots that were kept, worn or not, are reused first. A trim keeps their order, but a slot's retirement can change it, trim or no trim.
- A trim that gives up any slot takes a few passes over all of them. **A trim that frees nothing still copies the objects.** For a million of 256 bytes, that took about 100 ms and twice the memory.

### Saves
- **Change nothing while saving,** since each part is written as it is when it's added. A table is refused if its store has gained or lost an object since then, though not for a trim. Other changes aren't caught, so an object that's moved between adding one store and the next is saved twice, or not at all.
- **Add a table after its store, and once it has followed every move out of it,** even one that took nothing, or skipped it with a `sweep`. Moves that are older than the table only count while it holds a value that came after its object had left. Values that have yet to arrive from another table are left out unnoticed.
- **Each loading is another registry,** with the same identities and handles as the saved one. A handle that was made after the save can find the wrong object in it.
- **Moves that were made after a save mustn't be followed with what's loaded from it.** A table refuses one with `UnknownMove`, but can't recognize it if it took nothing, or once the loaded store has handed out its new handles or skipped them in a trim. It then passes for the loaded store's own move, so values can be lost or go to the wrong objects, and unless it took nothing, a save may miss one that's waiting. A loaded table also refuses the moves from before its save, with `FollowedTooLate`.
- You may change a loaded store before you ask for its tables. Any store with the right widths and identity is taken for a table's own if it has made the saved moves, and has handed out or skipped the saved handles.
- A save doesn't record types, and anyone can forge a checksum, so have your decoders fail on bytes that they can't read.
- Beside your own bytes, a save takes at most 32 for the whole, 49 for a store, 17 for a table, 16 for each live object or value, and 8 for each other slot that hasn't been given up. Each table takes a pass over its store, however few values it has.

## Speed
To time a program in bench/, build it, as in `stet build bench/main.stet -o tmp/bench && tmp/bench 16`. That one fills a store of 2^16 slots with Ints. These are its nanoseconds for each object on a shared machine, where they were several times higher when it was busy. The large store's are mostly cache misses.

| | 65,536 objects | 16,777,216 objects |
|-|-:|-:|
| insert, new slot | 24 | 16 |
| iterate | 1 | 1 |
| get, in order | 1 | 2 |
| get, at random | 2 | 16 |
| (a plain list, at random) | 1 | 6 |
| side table set, at random | 22 | 58 |
| side table get, at random | 4 | 26 |
| remove, at random | 13 | 94 |
| insert, reused slot | 1 | 1 |
| get, stale | 1 | 9 |
| move | 58 | 150 |

- bench/world.stet runs a game's world of a million 32-byte objects for 200 frames, in 3.5 to 5 s and 73 MB. Seven tenths of that time is lookups at random.
- bench/save.stet saves a million 8-byte objects with a side value each in about 40 ms, and loads them in about 80 ms.
- bench/trim.stet removes all but 1,000 of those, and trims the store in under 10 ms. Its save then takes 48,098 bytes.

## The format
Numbers are unsigned and little-endian, and take 8 bytes unless a size is given. An *item* is a size and then that many of the caller's bytes.

| Piece | Fields, in order |
|-|-|
| Header | `HNDL`; the version, which is 1 (4 bytes); the size of the whole save |
| Registry | The slot, generation and owner widths (1 byte each); then the byte 1 and the next identity, or the byte 0 if none is left |
| Each store | The byte 1; its identity; how many moves it has made; how many slots it has, how many of those are live, and how many retired; a handle's word for each slot; an item for each object |
| Each store with slots given up | The byte 3; the word that the highest of those slots will give out, whose generation the others share; then as above, from its identity on |
| Each table | The byte 2; its store's identity; how many values it has; for each, its object's position in the store's order, rising, and an item |
| Checksum | The CRC-32 (as in gzip) of all that comes before it (4 bytes) |

The parts are in the order they were added. A store's words are first the live handles, in the order that the objects iterate, then the handles that its vacant slots will give out, in that order, and then the last handle of each retired slot.

Saves from before there was trimming still load. A program from then refuses a store with slots given up, as `malformed`. Saves from before a trim kept worn slots load too. If one has given up such a slot, its slots come back at the saved generation, and a trim gives up no more until they all have.
