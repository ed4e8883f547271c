# Notes

## Open questions about the spec
- **Where does a store's identity come from?** The spec doesn't say. Here a `Registry` holds the field widths and gives each of its stores the next identity, so that a caller can't give two stores the same one by mistake. Two registries know nothing of each other, so all the stores for one type of object should come from one registry.
- **Does "never finds anything again" cover side tables?** We take it that it does. So a side table's lookup takes the store too, and finds nothing once the object is gone.

## Rules that must always hold
1. A handle to a removed object never finds anything again, in its store or in a side table.
2. Until its object is removed or moved, a handle finds that object, whatever happens to the others.
3. A handle from one store never finds anything in another store of the same registry.
4. No handle is handed out twice. A slot whose generation has run out is retired for good.
5. The store says that it's full exactly when every slot is in use or retired, and a refused insert changes nothing.
6. Iteration visits every live object exactly once, and nothing else.
7. A move loses nothing and duplicates nothing: each object ends up in just one store, under the handle that the table of replacements gives. A refused move changes nothing.
