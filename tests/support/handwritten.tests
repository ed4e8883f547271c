// The pieces of a save, written by hand from README.md, with a sound size and checksum.
import crc
import handles { LoadError, Registry, SideTable, Store, load }

pub type Blob = List<u8>

pub fn numbers(values: [u64]) -> List<u8> { values.flat_map(value => value.le_bytes()) }

pub fn sealed(body: [u8]) -> List<u8> {
  var bytes = concat(["HNDL", [1, 0, 0, 0], numbers([u64(body.size + 20)]), body])
  bytes.put_le32(crc.crc32(0, bytes))
  bytes
}

// The small layout, with two stores made.
pub fn registry_part() -> List<u8> { concat([[8, 8, 2, 1], numbers([2])]) }

// A store whose objects are empty.
pub fn store_part(owner: u64, moves: u64, live: u64, retired: u64, words: [u64]) -> List<u8> {
  sizes = List.filled(Int(live), u64(0))
  counts = numbers([owner, moves, u64(words.size), live, retired])
  concat([[1], counts, numbers(words), numbers(sizes)])
}

// The same store, with slots given up.
pub fn trimmed(highest: u64, store: [u8]) -> List<u8> {
  concat([[3], numbers([highest]), store[1..]])
}

// A table whose values are empty.
pub fn table_part(owner: u64, positions: [u64]) -> List<u8> {
  values = positions.flat_map(position => numbers([position, 0]))
  concat([[2], numbers([owner, u64(positions.size)]), values])
}

// Loads two stores and then a table for each, for as far as the save goes.
pub data Loaded {
  registry: Registry,
  stores: List<Store<Blob>>,
  tables: List<SideTable<Blob, Blob>>,
}

pub fn Loaded.from(body: [u8], edit refusal: LoadError?) -> Loaded? {
  bytes = sealed(body)
  var (registry, loading) = load(bytes) catch error {
    refusal = error
    return none
  }

  var loaded = Loaded { registry, stores: [], tables: [] }
  {
    for _ in 0..2 { loaded.stores.push(loading.next_store(blob => copy blob)) }
    for store in loaded.stores {
      loaded.tables.push(loading.next_table(store, blob => copy blob))
    }
  } catch error {
    refusal = error
  }

  loaded
}
