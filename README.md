# handles
A store that hands out one-word handles, each holding a slot, a generation and an owner, so that a reference to something deleted is always caught. It's for editors and games, whose objects refer to others that may since have gone. Objects lie side by side in one list, and a lookup is a few masks and two reads that can miss the cache: the slot's link and the object.

Add it to a program with `stet add PATH/TO/THIS/FOLDER local/handles`, and then:

```stet
import local/handles { Layout, Registry, SideTable }

fn main() {
  // One registry makes all the stores, so that each has its own identity.
  var registry = Registry(Layout { slot_bits: 20, generation_bits: 32, owner_bits: 12 })
  var nursery = registry.new_store<Text>(), park = registry.new_store<Text>()
  var heights = SideTable<Text, Int>.new(nursery)

  ash = nursery.insert("ash")
  heights.set(nursery, ash, 12)
  _ = nursery.remove(ash)
  elm = nursery.insert("elm")  // This reuses the ash's slot.
  Console.print(nursery.get(ash) else "gone")  // gone
  Console.print("{heights.get(nursery, ash) is none}")  // true

  moved = nursery.move_to(edit park, [elm])
  Console.print(park.get(moved.updated(elm)) else "gone")  // elm
}
```

demo/main.stet is a longer example, in which references and a side table follow a move. Build it with `stet build demo/main.stet -o tmp/demo`.

## Calls
| On | Call | What it does |
|-|-|-|
| `Layout` | `slot_bits`, `generation_bits`, `owner_bits` | Any widths that add up to 64 or less. The defaults are 24, 24 and 16. `fields(handle)` takes a handle apart. |
| `Registry` | `new_store<T>()` | Makes a store with the next identity, or fails with `OutOfIdentities`. |
| `Store` | `insert(object)` | Returns a new handle, or fails with `Full`. |
| | `get(handle)`, `has(handle)`, `remove(handle)` | Find nothing for a stale handle, or another store's. What `get` returns can be edited in place. |
| | `size()`, `is_empty()`, `is_full()`, `has_room_for(n)`, `retired_count()` | Say how much is used and left. |
| | `entries()`, `objects()`, `handles()` | Give the live objects: as pairs for a `for`, or as two slices in the same order. |
| | `edit_each(visit)`, `retain(keep)`, `clear()` | Change or remove many objects. |
| | `move_to(edit target, handles)`, `move_all_to(edit target)` | Move every one of the objects and return `Replacements`, or fail with `MoveError` and move none. |
| `Replacements` | `get(old)`, `updated(handle)`, `each(visit)`, `size()` | Give a moved object's new handle. `updated` leaves other handles as they are. |
| `SideTable` | `set`, `get`, `remove`, `each` | Attach a value to an object. Each takes the table's store first, and panics if given another. |
| | `sweep(store)` | Frees the values of removed objects. |
| | `move_to(edit table, target_store, moved)` | Takes the values along after a move. Call it before this table's next `set` or `sweep`, which may drop them. |
| `Handle` | `word`, `Handle.from_word(word)` | Convert to and from a u64. Any word is safe to look up. |

**Make all the stores for one type of object from one registry.** Two registries give out the same identities, so their stores would answer to each other's handles. Stores and registries can't be copied, for the same reason.

**Choose the widths for the program's whole life.** A store holds 2^slot_bits objects at once, and accepts 2^(slot_bits + generation_bits) inserts in all. A registry makes 2^owner_bits stores, and never reuses an identity. Each slot that has been used costs 8 bytes for its handle and 4 for its link until the store is dropped, even once it's retired. Links are allocated for a power of two of slots, and all of a store's grow to 8 bytes once a slot and its generation need over 32 bits, which with the default widths is at generation 256.

## Speed
`stet build bench/main.stet -o tmp/bench && tmp/bench 16` fills a store of 2^16 slots with Ints, and times it. These are nanoseconds for each object, from one run on a shared machine, where they were several times higher when it was busy. The large store's are mostly cache misses.

| | 65,536 objects | 16,777,216 objects |
|-|-:|-:|
| insert, new slot | 24 | 16 |
| iterate | 1 | 1 |
| get, in order | 1 | 2 |
| get, at random | 2 | 16 |
| (a plain list, at random) | 1 | 6 |
| side table set, at random | 22 | 58 |
| side table get, at random | 4 | 26 |
| remove, at random | 13 | 94 |
| insert, reused slot | 1 | 1 |
| get, stale | 1 | 9 |
| move | 58 | 150 |

`stet build bench/world.stet -o tmp/world && tmp/world` runs a game's world of a million 32-byte objects, in two stores with side tables, for 200 frames. It takes 3.5 to 5 s on that machine, and 73 MB. Seven tenths of the time is lookups at random, which wait for memory.

A side table keeps rows side by side for as far as about one slot in eight has had a value, and a slot past that costs half a byte. So a full table is read in one step, and one with few values is small and quick to walk.

## What's proved
- A removed object's handle finds nothing, in the store or in a side table, whatever is done to the store later. No insert returns a handle that has been in use before.
- An insert's handle finds its object, and a removal returns that object. Neither changes what any other handle finds.
- No handle finds something in two stores of one registry.
- An insert fails exactly when all 2^slot_bits slots are in use or retired, and then changes nothing. A slot is retired only when the store has no later word for it.
- `handles()` lists every live handle exactly once and no others, and `objects()` has each one's object at the same position.
- A move fails exactly when a handle finds nothing, the target lacks room or the two stores' handles could clash, and then changes nothing. Otherwise each listed object is in the target under a replacement of its own, its old handle is stale, and both stores' other objects are as they were.
- A side table's `set` fails exactly when the handle finds nothing, and then changes nothing.

The prover checks generic code for the types that this package gives it: Int, Text and the demo's Shape. proved.stet has the laws that span several calls.

## What's only tested
- That the generation and the owner have exactly the widths that were asked for, and that `fields` reads them back.
- That `entries`, `edit_each`, `retain` and a side table's `each` visit each object once.
- That a move notices when two stores' handles could clash.
- That a side table's `set` and `remove` change the value of just that handle, and that `remove` returns it. These are the four `tested` claims in side_table.stet.
- That a new object starts with no side value, and what a side table's `sweep` and `move_to` do.

tests/model.tests compares all of the stores' and tables' answers with a plain model's, on layouts small enough to run out. tests/same_answers.tests compares larger ones with the package as it was before it was tuned, down to the order of each walk. test/large_store.sh checks a store of a million objects, and test/world.sh checks the game's world. That a layout fits in 64 bits, and that a side table is used with its own store, are checked at run time.
