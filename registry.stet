// The registry, which gives each store its identity.

import ./layout { Handle, Layout, Span }
import ./store { Store }

// Makes stores that can't mistake each other's handles. Two registries know nothing of each other,
// so make all the stores for one type of object from the same one. It's unique because a copy would
// give out the same identities again.
pub unique type Registry { pub readonly layout: Layout, internal readonly next_owner: u64? }
  claim if @next_owner is some(owner) { owner <= @layout.last_owner() }

pub data OutOfIdentities { owner_bits: Int }

OutOfIdentities is Shown {
  fn text(self) -> Text {
    "the registry has made every store that {@owner_bits} owner bits allow"
  }
}

pub fn Registry.new(layout: Layout = Layout {}) -> Registry {
  claim result.layout == layout and result.made_count() == 0

  Registry { layout, next_owner: 0 }
}

// Makes a registry that goes on from where a saved one was, or none if no registry can be there.
internal fn Registry.restore(layout: Layout, next_owner: u64?) -> Registry? {
  claim never panics

  if next_owner is some(owner) and owner > layout.last_owner() { return none }
  Registry { layout, next_owner }
}

// Whether a registry whose next identity is `next_owner` has given out this one.
internal fn is_given_out(owner: u64, next_owner: u64?) -> Bool {
  if next_owner is some(next) { owner < next } else { true }
}

// An identity is never reused, even after its store is dropped, since handles can outlive a store.
pub fn Registry.new_store<T: Owned>(edit self) -> Store<T> fails OutOfIdentities {
  claim fails == ((old self).made_count() == 1 << @layout.owner_bits) and @layout == old @layout
  claim if succeeds { result.is_empty() and result.retired_count() == 0 }
  claim if succeeds { result.span().slot_mask + 1 == 1 << @layout.slot_bits }
  claim if succeeds { result.span() == @layout.span(u64((old self).made_count())) }
  claim @made_count() == (old self).made_count() + Int(succeeds)
  claim if succeeds {
    every handle: Handle<T> { not result.has_issued(handle) }
  }

  claim if succeeds { @has_made(result.span()) }
  claim if succeeds {
    every span: Span {
      if (old self).has_made(span) { @has_made(span) and span.last < result.span().first }
    }
  }

  owner = @next_owner else fail OutOfIdentities { owner_bits: @layout.owner_bits }
  @next_owner = if owner < @layout.last_owner() { owner + 1 } else { none }
  Store<T>.new(@layout, owner)
}

// The number of stores that the registry has made, which is also the next one's identity.
pub spec fn Registry.made_count(self) -> Int {
  if @next_owner is some(owner) { owner } else { @layout.last_owner() + 1 }
}

// Whether a span's words are all below those of the stores that the registry has yet to make.
internal spec fn Registry.has_made(self, span: Span) -> Bool {
  owner = @next_owner else return true
  span.last < @layout.span(owner).first
}
