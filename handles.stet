// A store that hands out one-word handles, so that a reference to something deleted is always
// caught.

pub module

import ./format
import ./layout
import ./loading
import ./registry
import ./replacements
import ./save
import ./side_table
import ./store

pub type Handle<T> = layout.Handle<T>
pub type Layout = layout.Layout
pub type Width = layout.Width
pub type Fields = layout.Fields

pub type Registry = registry.Registry
pub type OutOfIdentities = registry.OutOfIdentities
pub type Store<T: Owned> = store.Store<T>
pub type Full = store.Full
pub type Entries<T: Owned> = store.Entries<T>

pub type Replacements<T> = replacements.Replacements<T>
pub type MoveError = store.MoveError

pub type SideTable<T: Owned, V: Owned> = side_table.SideTable<T, V>
pub type NoSuchObject = side_table.NoSuchObject
pub type FollowedTooLate = side_table.FollowedTooLate
pub type UnknownMove = side_table.UnknownMove

pub type Save = save.Save
pub type SaveError = save.SaveError
pub type Loading = loading.Loading
pub type LoadError = format.LoadError

// Checks that the bytes are a whole save, and returns its registry and the rest of its parts. Each
// loading makes another registry, so don't use it with handles that were made after the save.
pub fn load(bytes: [u8]) -> (Registry, Loading) fails LoadError { loading.begin(bytes) }
