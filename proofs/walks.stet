// Laws about what each walk visits. A function can't make a claim about the calls of a closure that
// it's given, so each law passes a visitor that writes down what it's shown.

part of proved

pub data Visit { handle: Handle<Int>, value: Int }

// Whether the visits are of the store's objects from `first` on, by `step`, each with its handle.
// The claims of `handles` say that it has every live handle exactly once.
pub spec fn are_in_step(visits: [Visit], store: Store<Int>, first: Int, step: Int) -> Bool {
  every count, visit in visits {
    spec position = first + step * count
    store.handles().get(position) == visit.handle and store.objects().get(position) == visit.value
  }
}

pub fn entries_visits_each_once(store: Store<Int>) -> List<Visit> {
  claim result.size == store.size() and are_in_step(result, store, 0, 1)

  var visits = List<Visit>()
  for (handle, object) in store.entries() { visits.push(Visit { handle, value: object }) }

  visits
}

// Whatever the visitor leaves in an object is what the store then has.
pub fn edit_each_visits_each_once(edit store: Store<Int>, edited: [Int]) -> List<Visit> {
  require edited.size == store.size()
  claim result.size == (old store).size() and are_in_step(result, old store, 0, 1)
  claim store.objects() == edited and store.handles() == (old store).handles()

  spec before = store
  spec var count = 0
  var visits = List<Visit>()
  store.edit_each((handle, edit object) => {
    invariant visits.size == count and count <= before.size() and store.size() == before.size()
    invariant every position, held in store.objects() {
      held == if position < count { edited[position] } else { before.objects()[position] }
    }

    visits.push(Visit { handle, value: object })
    object = edited[visits.size - 1]
    spec count += 1
  })

  visits
}

// An object stays, as the visitor left it, just if the visitor said so.
pub fn retain_visits_each_once(
  edit store: Store<Int>,
  edited: [Int],
  keeps: [Bool],
) -> List<Visit> {
  require edited.size == store.size() and keeps.size == store.size()
  claim result.size == (old store).size() and are_in_step(result, old store, result.size - 1, -1)
  claim every position, handle in (old store).handles() {
    store.get(handle) == if keeps[position] { some(edited[position]) } else { none }
  }

  spec before = store
  spec var count = 0
  var visits = List<Visit>()
  store.retain((handle, edit object) => {
    invariant visits.size == count and count <= before.size()
    invariant are_in_step(visits, before, before.size() - 1, -1)
    invariant every position, held in before.handles() {
      store.get(held)
        == if position < before.size() - count {
          some(before.objects()[position])
        } else if keeps[position] {
          some(edited[position])
        } else {
          none
        }
    }

    prove handle == before.handles()[before.size() - 1 - count]
    visits.push(Visit { handle, value: object })
    object = edited[edited.size - visits.size]
    spec count += 1
    keeps[keeps.size - visits.size]
  })

  visits
}

pub fn replacements_are_each_visited_once(
  moved: Replacements<Int>,
) -> List<(Handle<Int>, Handle<Int>)> {
  claim result.size == moved.size()
  claim every handle: Handle<Int> {
    if moved.get(handle) is some(new_handle) { result.has((handle, new_handle)) }
  }

  claim every later, pair in result {
    moved.get(pair.0) == pair.1 and every earlier in 0..later { result[earlier].0 != pair.0 }
  }

  var visits = List<(Handle<Int>, Handle<Int>)>()
  spec entries = moved.new_handles.entry_list()
  spec var count = 0
  moved.each((old_handle, new_handle) => {
    invariant every position, pair in visits {
      pair == (entries[position].key, entries[position].value)
    }

    visits.push((old_handle, new_handle))
    spec count += 1
  })

  visits
}

// A side table's `each` visits just the values that `get` finds.
pub fn side_values_are_each_visited_once(
  table: SideTable<Int, Int>,
  store: Store<Int>,
) -> List<Visit> {
  require table.is_for(store)
  claim every visit in result { table.get(store, visit.handle) == visit.value }
  claim every handle: Handle<Int> {
    table.get(store, handle) is none or any visit in result { visit.handle == handle }
  }

  claim every later, visit in result {
    every earlier in 0..later { result[earlier].handle != visit.handle }
  }

  visits = side_visits(table, store)
  spec rows = table.listed(store)
  prove every position, visit in visits {
    visit.handle == rows[position].handle and visit.value == rows[position].value
  }

  proof values_are_listed(table, store)
  visits
}

fn side_visits(table: SideTable<Int, Int>, store: Store<Int>) -> List<Visit> {
  require table.is_for(store)
  claim result.size == table.listed(store).size
  claim every position, visit in result {
    table.is_listed_at(store, position, visit.handle, visit.value)
  }

  spec var count = 0
  var visits = List<Visit>()
  table.each(store, (handle, value) => {
    invariant visits.size == count
    invariant every position, visit in visits {
      table.is_listed_at(store, position, visit.handle, visit.value)
    }

    prove table.is_listed_at(store, count, handle, value)
    visits.push(Visit { handle, value })
    spec count += 1
  })

  visits
}
