# handles
A store that hands out one-word handles, each holding a slot, a generation and an owner, so that a reference to something deleted is always caught.
