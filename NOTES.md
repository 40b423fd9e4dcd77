# Notes

## Open questions
- Should the parents be told to keep again any selection that an earlier version kept? Stored picks don't say whether they were kept or chosen, so they're left as they were. A cover that was pinned then stays pinned until a PUT drops it, and one that was missed then still goes ahead of the pins, so rule 20 holds for that household only from its next keep.

## Rules that must always hold
1. A selection never has two pictures from one burst, whatever the pins and the cover.
2. A selection never has more pictures than its count, whatever the pins and the cover.
3. A household gets a picture of itself whenever one is eligible for it, whatever the pins and the cover.
4. A photo that the parents hide reaches no guest, whoever uploads it again, until the parents show it again. It's in no selection, even if it's pinned or is the cover.
5. The same file is in the pool once, however many guests send it.
6. Every wish that a selection misses is listed, with a reason that's true. The cover and each pin are wishes too.
7. Nobody outside a party sees or changes anything of it, and its guests can only add photos. No guest replaces a file, or changes a correction or another household's vote.
8. A party's key moments never overlap.
9. The order in which a photo's copies arrive never changes its time, and a time from before 2010 never outweighs one that was sent from 2010 on.
10. A refused upload changes nothing.
11. Only a party's own parents can list what a household sent.
12. A photo that's vetoed for a household never reaches that household, whoever uploads it again, until the parents lift the veto. No guest is told of a veto.
13. Only a party's own parents read or change picks, and one household's picks never change what another gets.
14. A refused change to picks changes nothing, and keeping a selection changes neither its pictures nor the vetoes.
15. Only a party's own parents set or clear its cover, and a refused change to it changes nothing.
16. Setting or clearing the cover never changes a household's picks.
17. A party's cover is always in its pool. A selection names it just when it has that picture, so a party with no cover gets no `cover` and gives up no place to one.
18. A request with a wrong password never deletes a party.
19. While a household exists, its veto ends only when the parents send a `vetoed` list without that photo.
20. If nothing else changes after a selection is kept, new photos displace none of its pictures, unless they join two of those pictures' bursts or bring the household its first eligible picture of itself.

## Other rules
- Copies are identical only if their bytes are. They merge to every household that any copy names, and the average rating.
- A photo's time is the earliest that was sent for it from 2010-01-01T00:00:00Z on. Only if there's none is it the earliest of the older times. The parents' correction outweighs every sender, whatever its year.
- A guest's copy can change a photo's time by that rule, name more households, cast its household's vote, and give a type to a file that had none. The sender can't take back a time or a tag.
- Each household has one vote on a rating, which is its latest. So do the parents.
- A picture is eligible for a household if it's neither hidden nor vetoed for them. A low rating makes it a last choice, but never rules it out.
- A selection has five kinds of wish: the cover, each pin, a number of pictures of the household, a picture of each key moment, and its full count.
- Bursts go by time alone, whoever sent the shots. A burst goes on while each shot is within the gap of the one before. Hidden and vetoed shots still count, and deleted ones don't.
- A hidden file stays hidden after its photo is deleted. One that was only deleted can be uploaded again, and can't be hidden until it is.
- The parents can still list and download a hidden photo. Whoever uploads a copy is told that it's hidden.
- A photo is of a key moment if it was taken from the moment's start up to, but not at, its end.
- Of two equally important moments the earlier goes first, and one with no eligible picture takes no turn. One that a pin or the cover has met or shut out still takes its turn.
- Of two equally rated pictures the earlier is preferred. A selection lists its pictures in order of time.
- Selections and burst numbers are worked out for each request, so a later upload can change them.
- A guest sees only their own household's selection, without the explanations, and only the households' names. They can't browse the pool, but can download any photo that's eligible for them if they know its id.
- A PUT replaces the whole household or key moment, so a field that's left out goes back to its default.
- Picks stay when a photo is hidden, deleted or uploaded again, and when the household is edited or gets a new key. They go when the household or the party does.
- A PUT of picks is refused for the first of these: a body that can't be read or has a null or too long a list, a household that isn't the party's, `repeated_photo`, and `unknown_photo`. A body of over 1 MiB gets 413.
- Keeping a selection drops the pins that it missed, even one that's only hidden for now.
- A cover that a selection was kept without stays behind that household's pins even if it's hidden, vetoed, or deleted and sent again in between. No reply says which cover that is.
- A hidden photo can be made the cover. Hiding or vetoing the cover doesn't clear it, so it's back in the selections once it's eligible again.
- Removing a household ends its key, and keeps the photos and ratings that it sent.
- In `GET /photos`, a blank `sender=` lists nothing, and two senders get 400. The id of the parents' own account lists what they sent.
- Routes that read no query ignore one.
- Households have no separate limit on uploads, so one can use up the party's.
- Anyone who can reach the server may start a party.
- `DELETE /me` reads `password` from its body alone. A null counts as none, and an empty one, or one that isn't text, as a wrong one.
- Closing the account deletes the party and ends its keys a moment later, in the background.
- Any file that isn't empty is accepted, and is kept as it was sent, with any record of where it was taken. It's served as JPEG, HEIC, PNG, WebP or GIF if a sender said so, and otherwise as plain bytes.
