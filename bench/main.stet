// Fills a store to its last slot, times each operation on it, and checks the answers. Its argument
// is the number of slot bits, which is the default layout's if it's left out.
import handles { Handle, Layout, Registry, SideTable, Store, Width }
import random

data WrongAnswer { stage: Text }
data Usage {}

Usage is Shown {
  fn text(self) -> Text { "expected a number of slot bits, from 0 to 31" }
}

// Prints how long `work` took for each of `count` items, and fails if it returns false.
fn stage(name: Str, count: Size, work: fn() -> Bool) {
  start = Clock.monotonic()
  is_right = work()
  nanoseconds = (Clock.monotonic() - start).float_seconds() * 1e9 / F64(count)
  if not is_right { fail WrongAnswer { stage: name } }
  Console.print("{name.pad_end(26)}{nanoseconds.to_fixed(1).pad_start(7)} ns")
}

fn sum_of_found(store: Store<Int>, handles: [Handle<Int>]) -> Int {
  var sum = 0
  for handle in handles {
    if store.get(handle) is some(number) { sum += number }
  }

  sum
}

fn slot_bits_asked_for() -> Width {
  arguments = Env.args()
  if arguments.is_empty() { return Layout {}.slot_bits }
  [argument] = arguments else fail Usage {}
  if argument.to_int() is some(bits) and 0 <= bits <= 31 { bits } else { fail Usage {} }
}

fn main() {
  slot_bits = slot_bits_asked_for()
  count = 1 << slot_bits
  total = count * (count + 1) / 2
  var registry = Registry(Layout { slot_bits, owner_bits: 1 })
  var store = registry.new_store<Int>(), other = registry.new_store<Int>()
  var table = SideTable<Int, Int>.new(store), handles = List<Handle<Int>>()
  Console.print("{count.with_commas()} objects")

  stage("insert, new slot", count, () => {
    for number in 1..=count {
      handles.push(store.insert(number) catch _ { return false })
    }

    store.is_full()
  })

  stage("iterate", count, () => {
    var sum = 0
    for (_, number) in store.entries() { sum += number }
    sum == total
  })

  stage("get, in order", count, () => sum_of_found(store, handles) == total)
  var rng = random.new(1)
  rng.shuffle(edit handles)
  stage("get, at random", count, () => sum_of_found(store, handles) == total)

  // For comparison, this is the same walk with no handles and no staleness check.
  indexes = handles.map(handle => registry.layout.fields(handle).slot)
  objects = store.objects()
  stage("(a plain list, at random)", count, () => indexes.sum(index => objects[index]) == total)

  stage("side table set, at random", count, () => {
    for handle in handles {
      table.set(store, handle, 1) catch _ { return false }
    }

    true
  })

  stage("side table get, at random", count, () => {
    handles.all(handle => table.get(store, handle) == 1)
  })

  stage("remove, at random", count, () => handles.all(handle => store.remove(handle) is not none))
  stage("insert, reused slot", count, () => {
    for number in 1..=count {
      _ = store.insert(number) catch _ { return false }
    }

    store.is_full()
  })

  stage("get, stale", count, () => sum_of_found(store, handles) == 0)
  stage("move", count, () => {
    moved = store.move_all_to(edit other) catch _ { return false }
    moved.size() == count and store.is_empty() and other.objects().sum() == total
  })
}
