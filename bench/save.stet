// Saves and loads 8-byte objects that each have a side value, times both, and checks what comes
// back. Its argument is the number of objects, which is a million if it's left out.
import handles { Registry, Save, SideTable, load }
import random
import ./common { WrongAnswer, bytes_number, count_asked_for, number_bytes }

fn main() {
  count = count_asked_for(0)
  var registry = Registry()
  var store = registry.new_store<u64>(), table = SideTable<u64, u64>.new(store)

  // Each slot is reused at random, so that the objects aren't in the order of their slots.
  var stale = List.filled_by(count, _ => store.insert(0)), rng = random.new(1)
  rng.shuffle(edit stale)
  for handle in stale { _ = store.remove(handle) }
  for number in 0..count {
    handle = store.insert(u64(number))
    table.set(store, handle, ~u64(number))
  }

  start = Clock.monotonic()
  var save = Save(registry)
  save.add_store(store, number_bytes)
  save.add_table(table, store, number_bytes)
  bytes = save.finish()
  saved = Clock.monotonic()

  var (_, loading) = load(bytes)
  loaded_store = loading.next_store(bytes_number)
  loaded_table = loading.next_table(loaded_store, bytes_number)
  loaded = Clock.monotonic()
  Console.print("{count.with_commas()} objects in {bytes.size.with_commas()} bytes")
  Console.print("saved in {(saved - start).ms()} ms, loaded in {(loaded - saved).ms()} ms")

  // The caller's bytes, 16 for each slot and each value, and 64 for each part and the whole.
  if bytes.size > 2 * count * (8 + 16) + 3 * 64 { fail WrongAnswer { about: "size" } }
  if loaded_store.handles() != store.handles() or stale.any(handle => loaded_store.has(handle)) {
    fail WrongAnswer { about: "handles" }
  }

  for (handle, number) in store.entries() {
    if loaded_store.get(handle) != number or loaded_table.get(loaded_store, handle) != ~number {
      fail WrongAnswer { about: "objects and values" }
    }
  }
}
