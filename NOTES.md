# Notes

## Open questions
- **Is a burst one camera's shots, or anyone's?** A forwarded copy doesn't say who took it, so bursts go by time alone. Two guests who shoot the same instant share a burst, and files dated 2 s apart join a whole stretch of the party into one. Hiding those doesn't part it, but deleting them does. The alternative is to chain only one sender's shots, or to limit a burst's length.
- **What makes a picture eligible?** Here, that it isn't hidden. A low rating makes a picture a last choice, but never rules it out.
- **What is a wish?** Here a selection has three kinds: a number of pictures of the household, a picture of each key moment, and its full count.
- **Is a copy that a messenger has recompressed the same photo?** Here it isn't: copies are identical only if their bytes are, so that one has to be hidden too.
- **May a guest's copy change a photo that's already there?** Here it counts as adding: it can make the time earlier, name more households, cast its household's vote, and give a type to a file that had none. The parents' correction outweighs the first two, but the sender can't take them back, so a copy that's dated 1970 takes a photo out of its key moment. The alternative is to keep the first sender's time, or to let a sender replace what they said.
- **Should one household's uploads be limited?** Here they aren't, so one can use up the party's 5,000 photos, and the parents aren't shown who sent what. The alternative is a share for each household, or listing each photo's senders.
- **Should an upload with an unknown query field be refused?** Here the field is ignored, so `households=…` in place of `household=…` tags nobody, and still gets 201.
- **Who may start a party?** Here anyone who can reach the server, and each party may store 20 GiB. On an open network, put a gate in front of `POST /join`.

## Rules that must always hold
1. A selection never has two pictures from one burst.
2. A selection never has more pictures than its count.
3. A household gets a picture of itself whenever there's one that isn't hidden.
4. A photo that the parents hide reaches no guest, whoever uploads it again, until the parents show it again.
5. The same file is in the pool once, however many guests send it.
6. Every wish that a selection misses is listed, with a reason that's true.
7. Nobody outside a party sees or changes anything of it, and its guests can only add photos. No guest replaces a file, or changes a correction or another household's vote.
8. A party's key moments never overlap.

## Other rules
- Copies merge to the earliest time, every household that any copy names, and the average rating.
- Each household has one vote on a rating, which is its latest. So do the parents.
- A burst goes on while each shot is within the gap of the one before. Hidden shots still count, and deleted ones don't.
- A hidden file stays hidden after its photo is deleted. One that was only deleted can be uploaded again, and can't be hidden until it is.
- The parents can still list and download a hidden photo. Whoever uploads a copy is told that it's hidden.
- A photo is of a key moment if it was taken from the moment's start up to, but not at, its end.
- Of two equally important moments the earlier goes first, and one with no picture to offer takes no turn.
- Of two equally rated pictures the earlier is preferred. A selection lists its pictures in order of time.
- Selections and burst numbers are worked out for each request, so a later upload can change them.
- A guest sees only their own household's selection, without the explanations, and only the households' names. They can't browse the pool, but can download any photo that isn't hidden if they know its id.
- A PUT replaces the whole household or key moment, so a field that's left out goes back to its default.
- Removing a household ends its key, and keeps the photos and ratings that it sent.
- Closing the account deletes the party and ends its keys a moment later, in the background.
- Any file that isn't empty is accepted, and is kept as it was sent, with any record of where it was taken. It's served as JPEG, HEIC, PNG, WebP or GIF if a sender said so, and otherwise as plain bytes.
