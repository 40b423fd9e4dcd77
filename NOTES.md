# Notes

## Open questions
- **Is a burst one camera's shots, or anyone's?** A forwarded copy doesn't say who took it, so bursts go by time alone. Two guests who shoot the same instant share a burst.
- **What makes a picture eligible?** Here, that it isn't hidden. A low rating makes a picture a last choice, but never rules it out.
- **What is a wish?** Here a selection has three kinds: a number of pictures of the household, a picture of each key moment, and its full count.
- **Is a copy that a messenger has recompressed the same photo?** Here it isn't: copies are identical only if their bytes are, so that one has to be hidden too.

## Rules that must always hold
1. A selection never has two pictures from one burst.
2. A selection never has more pictures than its count.
3. A household gets a picture of itself whenever there's one that isn't hidden.
4. A photo that the parents hide reaches no guest, whoever uploads it again, until the parents show it again.
5. The same file is in the pool once, however many guests send it.
6. Every wish that a selection misses is listed, with a reason that's true.
7. Nobody outside a party sees or changes anything of it, and its guests can only add photos.
