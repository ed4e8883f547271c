// A store that hands out one-word handles, so that a reference to something deleted is always
// caught.

pub module

import ./layout

pub type Handle<T> = layout.Handle<T>
pub type Layout = layout.Layout
pub type Width = layout.Width
pub type Fields = layout.Fields
