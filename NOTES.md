# Notes

## Rules that must always hold
README.md cites these by number, and says what checks each.

1. A selection never has two pictures from one burst, whatever the pins and the cover.
2. A selection never has more pictures than its count, whatever the pins and the cover.
3. A household gets a picture of itself whenever one is eligible for it, whatever the pins and the cover.
4. A photo that the parents hide reaches no guest, whoever uploads it again, until the parents show it again. It's in no selection, even if it's pinned or is the cover.
5. The same file is in the pool once, however many guests send it.
6. Every wish that a selection misses is listed, with a reason that's true. The cover and each pin are wishes too.
7. Nobody outside a party sees or changes anything of it. Only its parents read or change picks, set or clear the cover, or list what a household sent. The only change that a guest can make is to add photos, and no guest replaces a file, or changes a correction or another household's vote.
8. A party's key moments never overlap.
9. The order in which a photo's copies arrive never changes its time, and a time from before 2010 never outweighs one that was sent from 2010 on.
10. An upload, a change to picks or a change to the cover that's refused changes nothing.
11. A photo that's vetoed for a household never reaches that household, whoever uploads it again. While the household exists, the veto ends only when the parents send a `vetoed` list without that photo. No guest is told of a veto.
12. One household's picks never change what another gets.
13. Keeping a selection changes neither its pictures nor the vetoes. If nothing else changes afterward, new photos displace none of its pictures, unless they join two of those pictures' bursts or bring the household its first eligible picture of itself.
14. Setting or clearing the cover never changes a household's picks.
15. A party's cover is always in its pool, and a selection names it just when it has that picture.
16. A request with a wrong password never deletes a party.

## Other rules
These are the ones that neither SPEC.md nor README.md gives.

### Photos
- Any file that isn't empty is accepted, and is kept as it was sent, with any record of where it was taken. It's served as JPEG, HEIC, PNG, WebP or GIF, whichever a sender first said that it is, and until then as plain bytes.
- A photo shows every household that any of its copies names. A sender can't take back a time or a household.
- A photo's rating is the average of its votes, to two places, with a half rounded to the even digit. Each household has one vote, which is its latest, and so do the parents.
- A photo is of a key moment if it was taken from the moment's start up to, but not at, its end.
- A hidden file stays hidden after its photo is deleted. One that was only deleted can be uploaded again, and can't be hidden until it is.
- The parents can still list and download a hidden photo. Whoever uploads a copy is told that it's hidden.
- In `GET /photos`, a blank `sender=` lists nothing, and two senders get 400. The id of the parents' own account lists what they sent.

### Selections
- Selections and burst numbers are worked out for each request, so a later upload can change them.
- Of two equally important moments the earlier goes first, and one with no eligible picture takes no turn. One that a pin or the cover has met or shut out still takes its turn.
- A low rating never rules a picture out. Of two equally rated pictures the earlier is preferred, and a selection lists its pictures in order of time.
- A guest sees only the households' names and ids, and can download any photo that's eligible for them if they know its id.

### Picks and the cover
- Picks stay when a photo is hidden, deleted or uploaded again, and when the household is edited or gets a new key. They go when the household or the party does.
- A PUT of picks is refused for the first of these: a body that can't be read or has a null or too long a list, a household that isn't the party's, `repeated_photo`, and `unknown_photo`. A body of over 1 MiB gets 413.
- Keeping a selection drops the pins that it missed, even one that's only hidden for now.
- A deferred cover stays deferred even if it's hidden, vetoed, or deleted and sent again in between. No reply says which cover is deferred.
- A hidden photo can be made the cover. Hiding or vetoing the cover doesn't clear it, so it's back in the selections once it's eligible again.

### Households, key moments and accounts
- A PUT replaces the whole household or key moment, so a field that's left out goes back to its default.
- Removing a household ends its key, and keeps the photos and ratings that it sent.
- `DELETE /me` reads `password` from its body alone. A null counts as none, and an empty one, or one that isn't text, as a wrong one.
- Closing the account deletes the party and ends its keys a moment later, in the background.
