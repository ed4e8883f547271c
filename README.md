# handles
A store that hands out one-word handles, each holding a slot, a generation and an owner, so that a reference to something deleted is always caught. It's for editors and games, whose objects refer to others that may since have gone. Objects lie side by side in one list, and a lookup is a few masks and two reads that can miss the cache: the slot's link and the object.

Add it to a program with `stet add PATH/TO/THIS/FOLDER local/handles`, and then:

```stet
import local/handles { Layout, Registry, SideTable }

fn main() {
  // One registry makes all the stores, so that each has its own identity.
  var registry = Registry(Layout { slot_bits: 20, generation_bits: 32, owner_bits: 12 })
  var nursery = registry.new_store<Text>(), park = registry.new_store<Text>()
  var heights = SideTable<Text, Int>.new(nursery)

  ash = nursery.insert("ash")
  heights.set(nursery, ash, 12)
  _ = nursery.remove(ash)
  elm = nursery.insert("elm")  // This reuses the ash's slot.
  Console.print(nursery.get(ash) else "gone")  // gone
  Console.print("{heights.get(nursery, ash) is none}")  // true

  moved = nursery.move_to(edit park, [elm])
  Console.print(park.get(moved.updated(elm)) else "gone")  // elm
}
```

demo/main.stet is a longer example, in which references and a side table follow a move. Build it with `stet build demo/main.stet -o tmp/demo`.

## Calls
| On | Call | What it does |
|-|-|-|
| `Layout` | `slot_bits`, `generation_bits`, `owner_bits` | Any widths that add up to 64 or less. The defaults are 24, 24 and 16. `fields(handle)` takes a handle apart. |
| `Registry` | `new_store<T>()` | Makes a store with the next identity, or fails with `OutOfIdentities`. |
| `Store` | `insert(object)` | Returns a new handle, or fails with `Full`. A refused object is dropped, so ask `is_full` first if it's your only copy. |
| | `get(handle)`, `has(handle)`, `remove(handle)` | Find nothing for a stale handle, or another store's. What `get` returns can be edited in place. |
| | `size()`, `is_empty()`, `is_full()`, `has_room_for(n)`, `retired_count()` | Say how much is used and left. |
| | `entries()`, `objects()`, `handles()` | Give the live objects: as pairs for a `for`, or as two slices in the same order. |
| | `edit_each(visit)`, `retain(keep)`, `clear()` | Change or remove many objects. |
| | `move_to(edit target, handles)`, `move_all_to(edit target)` | Move every one of the objects and return `Replacements`, or fail with `MoveError` and move none. |
| `Replacements` | `get(old)`, `updated(handle)`, `each(visit)`, `size()` | Give a moved object's new handle. `updated` leaves other handles as they are. |
| `SideTable` | `set`, `get`, `remove`, `each` | Attach a value to an object. They find nothing for a removed object. Each takes the table's store first, and panics if given another. |
| | `sweep(store)` | Frees the values of removed objects. |
| | `move_to(edit table, target_store, moved)` | Takes the values along after a move. It fails with `FollowedTooLate`, and changes neither table, if this table has had a `sweep` or a successful `set` since the move. |
| `Handle` | `word`, `Handle.from_word(word)` | Convert to and from a u64. Any word is safe to look up. |

**Make all the stores for one type of object from one registry.** Two registries give out the same identities, so their stores would answer to each other's handles. Stores and registries can't be copied, for the same reason.

**Follow a move before the table's next `set` or `sweep`.** Either may drop the moved objects' values, so after one the table refuses every move made so far. It does so even if no value would have been lost, the move took nothing or it has followed that move before, so that the mistake shows on the first run. No other call counts, and nothing that's done to the target's table. A table may skip a move and follow later ones, and one that was made after a move may follow it until its own first `set` or `sweep`.

**A newer value stays.** If the target's table already has a value for a moved object, following the move leaves it there, even if the object has since moved on, and drops the source's. Where the target has none, or had one that was removed, the source's arrives.

**Side tables can follow several moves later on,** in any order, except that an object that has moved twice needs its first move followed first. Otherwise its value is lost without warning. While a table has a move to follow, it keeps the values that incoming ones would overwrite, until its next `set` or `sweep`. So if a table takes in values but skips a move out of its store, even one from before the table was made, `sweep` it now and then.

**Choose the widths for the program's whole life.** A store holds 2^slot_bits objects at once, and accepts 2^(slot_bits + generation_bits) inserts in all. A registry makes 2^owner_bits stores, and never reuses an identity. Each slot that has been used costs 8 bytes for its handle and 4 for its link until the store is dropped, even once it's retired. Links are allocated for a power of two of slots, and all of a store's grow to 8 bytes once a slot and its generation need over 32 bits, which with the default widths is at generation 256.

## Speed
`stet build bench/main.stet -o tmp/bench && tmp/bench 16` fills a store of 2^16 slots with Ints, and times it. These are nanoseconds for each object, from one run on a shared machine, where they were several times higher when it was busy. The large store's are mostly cache misses.

| | 65,536 objects | 16,777,216 objects |
|-|-:|-:|
| insert, new slot | 24 | 16 |
| iterate | 1 | 1 |
| get, in order | 1 | 2 |
| get, at random | 2 | 16 |
| (a plain list, at random) | 1 | 6 |
| side table set, at random | 22 | 58 |
| side table get, at random | 4 | 26 |
| remove, at random | 13 | 94 |
| insert, reused slot | 1 | 1 |
| get, stale | 1 | 9 |
| move | 58 | 150 |

`stet build bench/world.stet -o tmp/world && tmp/world` runs a game's world of a million 32-byte objects, in two stores with side tables, for 200 frames. It takes 3.5 to 5 s on that machine, and 73 MB. Seven tenths of the time is lookups at random, which wait for memory.

A side table keeps rows side by side for as far as about one slot in eight has had a value, and a slot past that costs half a byte. So a full table is read in one step, and one with few values is small and quick to walk. A table doesn't shrink when its values are removed.

## What's proved
**Handles**
- A removed object's handle finds nothing, in the store or in a side table, whatever is done to the store later. No insert returns a handle that has been in use before.
- No handle finds something in two stores of one registry.
- The three fields have the widths that were asked for, and `fields` reads them back. A registry makes exactly 2^owner_bits stores, and a handle's owner is its store's number among them.

**Stores**
- An insert's handle finds its object, and a removal returns that object. Neither changes what any other handle finds.
- An insert fails exactly when all 2^slot_bits slots are in use or retired, and then changes nothing. `insert` and `remove` skip no generation, and `remove` retires a slot exactly when its generation is the last that fits.
- `handles()` lists every live handle exactly once and no others, and `objects()` has each one's object at the same position.
- `entries`, `edit_each` and `retain` visit every live object exactly once, with its handle, and keep the visitor's edits. `retain` removes just the objects that it's told to.

**Moves**
- A move fails exactly when a handle finds nothing, the target lacks room or some word could be a handle of both stores, and then changes nothing. Otherwise each listed object is in the target under a new handle of its own, its old handle is stale, and both stores' other objects are as they were. `move_all_to` does that for every object.
- The replacements' `updated` gives a moved object's new handle, and leaves any other as it is. Their `each` visits every pair exactly once.

**Side tables**
- `set` fails exactly when the handle finds nothing, and then changes nothing. Otherwise it stores its value. `remove` returns the value and drops it. Neither changes what any other handle finds.
- A new object has no value, whatever the earlier objects in its slot had.
- `each` visits exactly the values that `get` finds, once each. `sweep` drops the values of all removed objects, and changes nothing that `get` finds.
- `move_to` fails exactly when the table has had a `sweep` or a successful `set` since the move, and then changes neither table.
- `move_to`, called straight after the move, leaves each moved object with the value that it had, or with none if it had none. Whenever it's called, it changes no other object's value.
- `move_to` never replaces a value that the target has, and the source gives up its own all the same. A value that's set between an object's two moves is the one that it ends with.
- Whatever is done to the two stores and their tables before a move is followed, an object that's still in the target's store gets its value or keeps a newer one, or else the table refuses.
- A value that's waiting to follow a move isn't lost when the table takes in other values, or follows other moves. It reaches an object that has moved on to a third store, and has been given no other value.

A store's `has`, `insert`, `remove` and `clear` never panic, and nor do a side table's `get`, `set`, `remove` and `sweep` when they're given its own store.

### Where the proofs stop
- The other calls are proved to be right when they return. That they do return is only tested. No proof covers running out of memory.
- The prover checks generic code for the types that this package gives it, such as Int, Text and the demo's Shape.
- A walk is proved for a visitor that writes down what it's shown and doesn't fail. For `edit_each` and `retain`, it may make any edits and keep any objects.
- Where a law lets any calls come before a move is followed, the other moves among them are followed at once or never.
- A side table is taken to be used with the store that it was made for. It can't tell that store from another registry's that has the same widths and identity.

proved.stet has the laws that span several calls, with those about walks in proofs/walks.stet and those about side values in proofs/side_values.stet. The other files in proofs/ have lemmas.

## What's only tested
- That a visitor's failure stops a walk, and what it leaves behind.
- Which slot an insert uses, where an object goes in the order of iteration, and the order of a move, of its replacements and of a side table's `each`.
- Which `MoveError` a refused move gives.
- That a side table that has only had a few values stays small, that a full one ends up dense, and that one that has caught up with its store's moves keeps nothing more for them.
- That after any other mix of moves that are followed late, such as there and back, each object has its latest value, or none if it had none, unless a table refused (tests/late_values.tests).

tests/model.tests compares all of the stores' and tables' answers with a plain model's, on layouts small enough to run out. tests/same_answers.tests compares larger ones with the package as it was before it was tuned, down to the order of each walk. test/large_store.sh checks a store of a million objects, and test/world.sh checks the game's world.

## What's checked at run time
That a layout fits in 64 bits, that a side table is given its own store, and that a table's `move_to` is given the replacements of a move from its store to the target's. Each panics otherwise.
