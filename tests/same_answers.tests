// Gives the package and its plain version the same calls, and expects the very same answers, down
// to which handle comes next and the order of each walk. These stores are larger than the model's.
import handles { FollowedTooLate, Layout, MoveError, Registry, Replacements, SideTable, Store }
import random
import ./support/plain { Key, PlainStore, PlainTable }

type Side {
  store: Store<Int>,
  table: SideTable<Int, Int>,
  plain_store: PlainStore,
  plain_table: PlainTable,
}

fn Side.new(edit registry: Registry, owner: Int) -> Side {
  store = registry.new_store<Int>()
  table = SideTable<Int, Int>.new(store)
  Side { store, table, plain_store: PlainStore(registry.layout, owner), plain_table: PlainTable() }
}

fn Side.insert(edit self, object: Int) -> Key? {
  handle: Key? = @store.insert(object) catch _ { none }
  expect handle == @plain_store.insert(object)
  handle
}

fn Side.remove(edit self, handle: Key) {
  expect @store.remove(handle) == @plain_store.remove(handle)
}

fn Side.set(edit self, handle: Key, value: Int) {
  var is_set = true
  @table.set(@store, handle, value) catch _ { is_set = false }
  expect is_set == @plain_table.set(@plain_store, handle, value)
}

fn Side.unset(edit self, handle: Key) {
  expect @table.remove(@store, handle) == @plain_table.remove(@plain_store, handle)
}

fn Side.sweep(edit self) {
  @table.sweep(@store)
  @plain_table.sweep(@plain_store)
}

// `between` is given both sides after the objects have moved, and before their values follow. It
// returns true if it set a value on this side, which makes it too late for them to.
fn Side.move_to(
  edit self,
  edit target: Side,
  leaving: [Key],
  probes: [Key],
  between: fn(edit Side, edit Side) -> Bool,
) {
  var refusal: MoveError? = none, plain_refusal: MoveError? = none
  outcome: Replacements<Int>? = @store.move_to(edit target.store, leaving) catch error {
    refusal = error
    none
  }

  plain_moved = @plain_store.move_to(edit target.plain_store, leaving) catch error {
    plain_refusal = error
    Map<Key, Key>()
  }

  expect refusal == plain_refusal
  moved = outcome else return
  var pairs = List<(Key, Key)>()
  moved.each((old_handle, new_handle) => pairs.push((old_handle, new_handle)))
  expect pairs == plain_moved.map((old_handle, new_handle) => (old_handle, new_handle))
  expect moved.size() == plain_moved.size
  for handle in leaving + probes {
    expect moved.get(handle) == plain_moved.get(handle)
    expect moved.updated(handle) == (plain_moved.get(handle) else handle)
  }

  if between(edit self, edit target) {
    expect @table.move_to(edit target.table, target.store, moved) fails FollowedTooLate {}
    return
  }

  @table.move_to(edit target.table, target.store, moved)
  @plain_table.move_to(@plain_store, edit target.plain_table, target.plain_store, plain_moved)
}

fn Side.expect_same_answers(self, probes: [Key]) {
  expect @store.handles() == @plain_store.live() and @store.objects() == @plain_store.objects
  expect @store.retired_count() == @plain_store.retired_count()
  for handle in probes + @store.handles() {
    expect @store.get(handle) == @plain_store.get(handle)
    expect @table.get(@store, handle) == @plain_table.get(@plain_store, handle)
  }

  var visited = List<(Key, Int)>()
  @table.each(@store, (handle, value) => visited.push((handle, value)))
  expect visited == @plain_table.live(@plain_store)
}

// Runs one kind of call many times. `seen` collects handles, which later go stale.
fn Side.run_burst(edit self, edit other: Side, edit seen: List<Key>, edit rng: random.Rng) {
  count = rng.below(1 << rng.below(9))
  picks = rng.sample(@store.handles(), count)
  seen.extend(picks.first_items(8))
  strays = rng.sample(seen, 3)
  match rng.below(9) {
    0..=2 => {
      rarity = [1, 5, 30, 1000][rng.below(4)]
      for object in 0..count {
        if @insert(object) is some(handle) and rng.below(rarity) == 0 { @set(handle, -object) }
      }
    }
    3 => for handle in picks + strays { @remove(handle) }
    4 => for handle in picks + strays { @set(handle, rng.below(1000)) }
    5 => for handle in picks + strays { @unset(handle) }
    6 => @sweep()
    7 => @move_to(edit other, picks + picks.first_items(2), seen, (edit _, edit target) => {
      // The last objects in the target are those that have just come.
      for handle in copy target.store.handles().last_items(count / 4) { target.set(handle, 99) }
      false
    })
    else => {
      @move_to(edit other, picks + strays.first_items(rng.below(2)), seen, (edit side, edit _) => {
        handle = side.insert(0) else return false
        side.set(handle, 1)
        true
      })
    }
  }
}

const layouts = [
  Layout {},
  Layout { slot_bits: 7, generation_bits: 2, owner_bits: 1 },
  Layout { slot_bits: 10, generation_bits: 0, owner_bits: 54 },
  Layout { slot_bits: 31, generation_bits: 31, owner_bits: 2 },
  Layout { slot_bits: 32, generation_bits: 1, owner_bits: 31 },
  Layout { slot_bits: 62, generation_bits: 1, owner_bits: 1 },
  Layout { slot_bits: 0, generation_bits: 63, owner_bits: 1 },
]

test "bursts of calls get the plain version's answers" (seed: u32) {
  is_trimmed = each(false, true)
  var rng = random.new(seed)
  var registry = Registry(layouts[rng.below(layouts.size)]), seen = List<Key>()
  var east = Side(edit registry, 0), west = Side(edit registry, 1)
  for _ in 0..30 {
    if rng.chance(0.5) { swap(edit east, edit west) }
    east.run_burst(edit west, edit seen, edit rng)
    if is_trimmed and rng.chance(0.5) { expect east.store.trim() == east.plain_store.trim() }

    // A word that's one bit away from a live handle is the likeliest to be mistaken for it.
    near = rng.choice(east.store.handles()) else Key.from_word(0)
    probes = seen + List.filled_by(64, bit => Key.from_word(near.word ^ (u64(1) << bit)))
    east.expect_same_answers(probes)
    west.expect_same_answers(probes)
  }
}

test "values are kept apart when a slot's generation outgrows 16 bits" {
  set_time_limit(120s)

  // With 20 objects the last one's row is sparse, until the others get values too.
  count = each(1, 20)
  var registry = Registry()
  var east = Side(edit registry, 0), west = Side(edit registry, 1)
  var seen = List.filled_by(count, object => east.insert(object) else panic("there's room"))
  var latest = seen[count - 1]
  east.set(latest, -1)
  for generation in 1..=65_538 {
    east.remove(latest)
    latest = east.insert(generation) else panic("there's room")
    if generation < 65_536 { continue }

    // The first time, the row is generation 0's, whose low 16 bits are the same.
    seen.push(latest)
    east.expect_same_answers(seen)
    east.set(latest, generation)
    east.expect_same_answers(seen)
    for handle in seen[..count - 1] { east.set(handle, 7) }
    east.sweep()
    east.expect_same_answers(seen)
  }

  east.move_to(edit west, [latest], seen, (edit _, edit _) => false)
  east.expect_same_answers(seen)
  west.expect_same_answers(seen)
}
