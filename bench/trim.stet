// Undoes an import of 8-byte objects that each have a side value, keeping the first 1,000. It times
// the trim, and checks the save. Its argument is the number of objects, a million if it's left out.
import handles { Registry, Save, SideTable, load }
import ./common { WrongAnswer, bytes_number, count_asked_for, number_bytes }

const kept_count = 1000

fn main() {
  count = count_asked_for(kept_count)
  var registry = Registry()
  var store = registry.new_store<u64>(), table = SideTable<u64, u64>.new(store)
  imported = List.filled_by(count, number => store.insert(u64(number)))
  for number, handle in imported { table.set(store, handle, ~u64(number)) }
  for handle in imported[kept_count..] { _ = store.remove(handle) }

  start = Clock.monotonic()
  given_up = store.trim()
  Console.print("gave up {given_up.with_commas()} slots in {(Clock.monotonic() - start).ms()} ms")
  if given_up != count - kept_count { fail WrongAnswer { about: "slots given up" } }

  var save = Save(registry)
  save.add_store(store, number_bytes)
  save.add_table(table, store, number_bytes)
  bytes = save.finish()
  Console.print("saved in {bytes.size.with_commas()} bytes")
  if bytes.size > 48_192 { fail WrongAnswer { about: "size" } }

  var (_, loading) = load(bytes)
  var loaded = loading.next_store(bytes_number)
  loaded_table = loading.next_table(loaded, bytes_number)
  for number, handle in imported[..kept_count] {
    if loaded.get(handle) != u64(number) or loaded_table.get(loaded, handle) != ~u64(number) {
      fail WrongAnswer { about: "objects and values" }
    }
  }

  // The import is redone, in both stores.
  for _ in kept_count..count {
    handle = store.insert(0)
    if loaded.insert(0) != handle or table.get(store, handle) is not none {
      fail WrongAnswer { about: "new objects" }
    }
  }

  if imported[kept_count..].any(handle => store.has(handle) or loaded.has(handle)) {
    fail WrongAnswer { about: "stale handles" }
  }
}
