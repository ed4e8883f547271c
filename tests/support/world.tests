// The stores and tables that most tests of moves, saves and trims start from.
import handles { Handle, Layout, Registry, Replacements, Save, SideTable, Store, load }
import ./codecs { bytes_number, bytes_text, number_bytes, text_bytes }

// The fields are whole bytes, so that a word is easy to read.
pub const small = Layout { slot_bits: 8, generation_bits: 8, owner_bits: 2 }

pub type Key = Handle<Text>
pub type Table = SideTable<Text, Int>

// A registry's first stores, with a table each. A zone is a position in both lists.
pub data World { registry: Registry, stores: List<Store<Text>>, tables: List<Table> }

pub data Move { from: Size, to: Size, moved: Replacements<Text> }

pub fn World.new(zones: Size = 2, layout: Layout = small) -> World {
  var registry = Registry(layout)
  stores = List.filled_by(zones, _ => registry.new_store<Text>())
  tables = stores.map(store => Table.new(store))
  World { registry, stores, tables }
}

// Inserts an object, and sets its value if it's given one.
pub fn World.spawn(edit self, zone: Size, value: Int?, name: Str = "tree") -> Key {
  handle = @stores[zone].insert(name)
  if value is some(given) { @set(zone, handle, given) }
  handle
}

// Moves the objects, but not their values.
pub fn World.move(edit self, from: Size, to: Size, handles: [Key]) -> Move {
  moved = @stores.edit_two(from, to, (edit source, edit target) => {
    source.move_to(edit target, handles)
  })

  Move { from, to, moved }
}

pub fn World.follow(edit self, move: Move) {
  @tables.edit_two(move.from, move.to, (edit source, edit target) => {
    source.move_to(edit target, @stores[move.to], move.moved)
  })
}

pub fn World.set(edit self, zone: Size, handle: Key, value: Int) {
  @tables[zone].set(@stores[zone], handle, value)
}

pub fn World.unset(edit self, zone: Size, handle: Key) -> Int? {
  @tables[zone].remove(@stores[zone], handle)
}

pub fn World.sweep(edit self, zone: Size) { @tables[zone].sweep(@stores[zone]) }

pub fn World.replace_table(edit self, zone: Size) { @tables[zone] = Table.new(@stores[zone]) }

pub fn World.value(self, zone: Size, handle: Key) -> Int? {
  @tables[zone].get(@stores[zone], handle)
}

// Each pick chooses among the zone's live objects.
pub fn World.picked(self, zone: Size, picks: [u8]) -> List<Key> {
  live = @stores[zone].handles()
  if live.is_empty() { [] } else { picks.map(pick => live[Int(pick) % live.size]) }
}

// Begins a save, with every store and no table.
pub fn World.save_stores(self) -> Save {
  var save = Save(@registry)
  for store in @stores { save.add_store(store, text_bytes) }
  save
}

pub fn World.add_table(self, edit save: Save, zone: Size) {
  save.add_table(@tables[zone], @stores[zone], number_bytes)
}

pub fn World.saved(self) -> List<u8> {
  var save = @save_stores()
  for zone in 0..@tables.size { @add_table(edit save, zone) }
  save.finish()
}

pub fn World.load(bytes: [u8], zones: Size = 2) -> World {
  var (registry, loading) = load(bytes)
  stores = List.filled_by(zones, _ => loading.next_store(bytes_text))
  tables = stores.map(store => loading.next_table(store, bytes_number))
  World { registry, stores, tables }
}

pub fn World.reloaded(self) -> World { World.load(@saved(), @stores.size) }

// The first object of a world's first store.
pub const ash = Key.from_word(0)

// Zone 0 has an ash, whose value is 12.
pub fn World.with_ash(zones: Size = 2) -> World {
  var world = World(zones)
  expect world.spawn(0, 12, "ash") == ash
  world
}
