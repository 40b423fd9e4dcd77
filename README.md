# First Birthday Photo Pool

An HTTP drop box for the photos of a doljanchi. Guests upload their pictures. The service merges
identical copies, groups rapid shots into bursts, and builds a thank-you selection for each
household. A selection balances pictures of that household with the party's key moments, and
explains each wish that it couldn't meet.

## Running it

    stet build
    tmp/main

It listens on `HOST` and `PORT` (127.0.0.1 and 8080), and keeps its data in the folder `DATA`
(data/). An account is one party. The parents share it, and give each household a key, so guests
need no account.

Anyone who can reach the server may start a party, and each party may store 20 GiB. On an open
network, put a gate in front of `POST /join`.

This walk through a party uses curl and jq:

```sh
url=http://127.0.0.1:8080
token=$(curl -s $url/join --json '{"name":"seoyeon","password":"a long password"}' | jq -r .token)
parents="Authorization: Bearer $token"

# The parents add a household and a key moment.
kim=$(curl -s $url/households -H "$parents" --json '{"name":"the Kims","count":2}' | jq -r .id)
guest="Authorization: Bearer $(curl -s -X POST $url/households/$kim/key -H "$parents" | jq -r .key)"
curl -s $url/moments -H "$parents" --json \
  '{"name":"the doljabi","starts":"2027-01-02T12:30:00+09:00","ends":"2027-01-02T12:40:00+09:00"}'

# A guest uploads a photo. In a query, a + is written %2B.
photo=$(curl -s "$url/photos?taken_at=2027-01-02T12:05:00%2B09:00&rating=5&household=$kim" \
  -H "$guest" -H 'Content-Type: image/jpeg' --data-binary @photo.jpg | jq -r .id)

curl -s $url/households/$kim/selection -H "$parents" | jq
curl -s $url/photos/$photo -H "$guest" -o thank-you.jpg
```

That selection has the photo in `pictures`, and its `unmet` begins:

```json
{"wish": "moment", "moment": "…", "wanted": 1, "got": 0, "reason": "not_enough_photos",
 "message": "The pool has no picture of the doljabi."}
```

### Checking, swapping and keeping

The parents can pin a picture into one household's selection, or veto it for them. The walk goes on:

```sh
# Two pictures of the doljabi arrive.
tears=$(curl -s "$url/photos?taken_at=2027-01-02T03:35:00Z&rating=5" \
  -H "$guest" -H 'Content-Type: image/jpeg' --data-binary @tears.jpg | jq -r .id)
smile=$(curl -s "$url/photos?taken_at=2027-01-02T03:36:00Z&rating=2" \
  -H "$guest" -H 'Content-Type: image/jpeg' --data-binary @smile.jpg | jq -r .id)

# The parents check the Kims' selection. It has $photo and $tears.
curl -s $url/households/$kim/selection -H "$parents" | jq -r '.pictures[].id'

# They swap the tears for the smile, and check again.
curl -s -X PUT $url/households/$kim/picks -H "$parents" \
  --json "{\"pinned\":[\"$smile\"],\"vetoed\":[\"$tears\"]}"
curl -s $url/households/$kim/selection -H "$parents" | jq -r '.pictures[].id'

# They keep the result. Now $smile and $photo are pinned, and $tears is still vetoed.
curl -s -X POST $url/households/$kim/picks/keep -H "$parents" | jq
```

A PUT replaces each list that it has, so **a `vetoed` list lifts any veto that isn't in it.** A list
that's left out stays as it is, and `[]` empties one.

A better rated upload can't displace a kept picture. But an upload that joins two kept pictures'
bursts can, and so can the first eligible picture of the household, or a cover that's new or has
become eligible. `unmet` then lists what was displaced.

### Setting a cover

The parents can name one photo for the front of every card, even for households that they add later:

```sh
portrait=$(curl -s "$url/photos?taken_at=2027-01-02T03:50:00Z&rating=3" \
  -H "$parents" -H 'Content-Type: image/jpeg' --data-binary @portrait.jpg | jq -r .id)
curl -s -X PUT $url/cover -H "$parents" --json "{\"photo\":\"$portrait\"}"

# The Kims now get $photo and $portrait, which is their `cover`. It took the place of $smile.
curl -s $url/households/$kim/selection -H "$guest" | jq '{cover, pictures: [.pictures[].id]}'
```

**A household goes without the cover** if it's hidden or is vetoed for them, or would cost them the
picture of themselves that they're promised. That's when it doesn't show them, and either their
count is 1 or all their eligible pictures are in its burst. Their selection then has no `cover`, and
its `unmet` begins with the wish `cover`, which says why.

Keeping a selection doesn't pin its cover, so a new cover takes the old one's place. A cover that's
in the selection and was already pinned stays pinned.

If a selection is kept without a cover that's eligible for it, that cover is *deferred* for the
household. It goes after their pins whenever it's the cover, so no upload lets it push them out. That
lasts until the parents save a PUT of its picks that has `pinned`, and keeping again decides it
afresh.

## Upgrading

Back up before you upgrade, since an older version may refuse data that a newer one has opened. To
do that, stop the server and copy its `DATA` folder.

An upgrade leaves stored picks as they are. Earlier versions pinned the cover when they kept a
selection, and didn't defer a cover that it lacked. So the parents should keep again any selection
that an earlier version kept. If that version pinned the cover, they should first unpin it, with a
PUT of picks whose `pinned` leaves it out.

## Routes

Guests may use the routes marked *. Times are RFC 3339, and a failure has `error` and `message`.

| Route | What it does |
|-|-|
| `POST /join`, `POST /login`, `POST /logout` | Signs the parents up, in and out |
| `DELETE /me` | Deletes the party. Ten minutes after signing in, it needs the `password`. One that's sent is always checked, and a wrong one gets 403 `bad_password` |
| `POST /households`, `PUT /households/:id` | `name`, its selection's `count` (8), and how many of those it wishes to be in, `own_pictures` (half, rounded up) |
| `GET /households` *, `DELETE /households/:id` | Lists the households, or removes one |
| `POST /households/:id/key` | Issues the household's key, and ends its last one |
| `GET /households/:id/picks`, `PUT /households/:id/picks` | `pinned` and `vetoed`, two lists of photo ids. A PUT may leave either out, and its reply has both. An id that would be in them twice gets 400 `repeated_photo`, and one that's neither in the pool nor among this household's picks gets 400 `unknown_photo` |
| `POST /households/:id/picks/keep` | Replaces `pinned` with the selection's pictures: those already pinned, in their order, and then the rest in order of time, except the cover |
| `PUT /cover`, `GET /cover`, `DELETE /cover` | Sets, reads or clears the cover, whose id is in `photo`. One that isn't in the pool gets 400 `unknown_photo`, and the GET gets 404 if there's none. Deleting the photo clears it too |
| `POST /moments`, `PUT /moments/:id` | `name`, `starts`, `ends`, and `importance` from 1 up to 5 (3) |
| `GET /moments` *, `DELETE /moments/:id` | Lists the key moments, or removes one |
| `GET /settings`, `PUT /settings` | `burst_seconds`, the longest pause within a burst, from 0 to 600 (2) |
| `POST /photos` * | The body is the file. The query has `taken_at`, a `rating` from 1 to 5, and a `household` for each one pictured. A new photo gets 201, and a copy 200 |
| `GET /photos` | The whole pool in order of time, with each photo's burst and moment |
| `GET /photos?sender=ID` | Just those entries of which that household sent a copy, hidden ones too. A removed household's id still works |
| `GET /photos/:id` *, `DELETE /photos/:id` | Downloads or deletes a photo. Its id is its SHA-256 |
| `PUT /photos/:id/hidden`, `DELETE /photos/:id/hidden` | Hides a photo, or shows it again |
| `PUT /photos/:id/correction` | `taken_at`, `households` or both, in place of what the senders said. It replaces the last correction, so `{}` withdraws it |
| `GET /households/:id/selection` *, `GET /selections` | One household's selection, or everyone's. If its `pictures` have the cover, `cover` is that id |

`POST /photos` and `GET /photos` refuse a query field that they don't know, as a JSON body does:
400, with the `error` `unknown_name`, and the name in `field`. The other routes ignore a query.

A party may have 200 households, 50 key moments, 5,000 photos and 20 GiB, and may hide 20,000 files,
counting deleted ones. A file may have 50 MiB, and a count is from 1 to 200. A household may have 200
pins and 200 vetoes. It has no limit of its own on uploads, so one household can use up the party's.

## Copies and bursts

Copies are identical only if their bytes are. **A copy that a messenger has recompressed is another
photo, and has to be hidden or vetoed separately.**

A photo's time is the earliest that was sent for it from 2010-01-01T00:00:00Z on, or the earliest of
all if there's none. So a copy dated 1970 can't displace a true time, and a photo listed in 1970 is
put right by sending it again with its true time. A wrong time from 2010 on that's earlier than the
true one still needs the parents' correction, which outweighs every sender, whatever its year.

Bursts go by time alone, whoever sent the shots. So steady shooting can join a long stretch of the
party into one burst, from which a selection takes only one picture. A smaller `burst_seconds` parts
it, and so does deleting photos. Hiding or vetoing them doesn't.

## How pictures are chosen

A picture is eligible for a household if it's neither hidden nor vetoed for them. No other is in
their selection, or can be downloaded with their key.

Wishes take turns: a picture of the household, each pin in the order listed, the most important
moment, another picture of the household, the next moment, and so on. A wish is granted if any
selection could meet it along with those before it, and a picture, pinned or not, counts toward
every wish that it meets. Where the pins leave a choice, ratings choose among the pictures that
would do: for each moment in order of importance, and then for the household. Room that's left goes
to the best rated pictures of the household or a moment, and then to any others. The cover is chosen
as if it were every household's first pin, or its last if it's deferred.

An unmet `wish` is `cover`, `pin`, `own_pictures`, `moment` or `count`, and they're listed in that
order. The cover and a pin have their id in `photo`, and a pinned cover is listed as both. The
`reason` is about the pictures that could have met the wish and were left out:

| Reason | Meaning |
|-|-|
| `not_enough_photos` | There are none |
| `hidden` | They're all hidden |
| `vetoed` | They're all hidden or vetoed, and at least one isn't hidden |
| `same_burst` | Each that's eligible shares a burst with a chosen picture |
| `selection_full` | One could have gone in, but there's no room |

## What's proved, and what isn't

The numbers are those of the rules in NOTES.md. The proofs trust the library that signs callers in
and stores the data, and say nothing of a request that panics. They cover the functions that work
out a reply or a change, and not the handlers that call them, except under "every change".

**Proved of each selection,** whatever the photos, pins and cover:
- It never has two pictures from one burst, and never exceeds its household's count (1, 2).
- The household gets a picture of itself whenever one is eligible for it. Who is in a photo goes by
  the parents' correction, if there is one (3).
- It has only stored photos, and none that's hidden or is vetoed for that household (4, 11).
- The parents are told every wish that it misses, the cover and pins included, and none that it
  meets. Each has the right `wanted` and `got`, and a true `reason`, and `selection_full` means that
  it has its whole count (6).
- Its `cover` is the party's cover if it has that picture, and is otherwise left out (15).
- A request for one selection is refused just if the household doesn't exist, or a guest asks for
  another's. A guest who asks for their own is told no unmet wish.
- `GET /selections` leaves no household out.

Which of the allowed pictures it gets is only tested. That includes getting the cover and the pins
whenever it can, and a guest getting the same pictures that the parents checked.

**Proved of the pool:**
- It lists each stored photo once and nothing else, in order of time (5). Each photo has its time
  and households, as corrected, without any household that was removed. It's marked hidden just if
  its file is, and has a key moment just if it was taken during one.
- `GET /photos` is refused just to guests. With a `sender`, it lists just the photos that have that
  sender's vote, as they are in the whole list (7). That a photo has the votes of just those who
  sent it is only tested.
- A burst ends just where the pause between two shots is longer than the parents allow.
- Adding a file changes no photo but the one with its hash, and leaves its correction and what's
  hidden alone. The photo then has the sender's vote and, unless the parents have corrected its
  households, every one that was named. That a copy from the parents keeps the other votes is only
  tested.
- In whatever order its copies arrive, a photo that isn't corrected gets the earliest of their times
  from 2010 on, or the earliest of all if there's none (9).
- A download is refused if the photo isn't in the pool. A guest is also refused one that's hidden or
  is vetoed for their household (4, 11). Nothing else is refused, as long as the file can be read.
- Key moments are ranked by importance, and then by which starts first. That selections follow that
  order is only tested.

**Proved of picks:**
- Reading, saving and keeping are refused to guests, and for a household that isn't the party's
  (7). Saving also refuses a repeated id and an unknown one. Within the limits, nothing else is
  refused.
- A refused save changes nothing (10). Any other stores the lists that were given, keeps one that
  was left out (11), and changes nothing but that household's picks.
- Keeping pins just the selection's pictures, except a cover that wasn't pinned, and leaves the
  vetoes alone (11, 13). The pins' order is only tested, and so is that keeping doesn't change the
  selection.
- Keeping defers the cover just if it's eligible and the selection lacks it. A save ends that just
  if it has `pinned`. That selections put a deferred cover after the pins is only tested.

**Proved of the cover:**
- Reading gives the stored cover. It's refused just to guests, and if the party has none.
- The parents can set any photo in their pool, and that changes nothing else. Any other id is
  refused, and changes nothing (10).

**Proved of every change,** by any route or background task. These are checked again as each change
is saved, on the rows that it touches:
- Only a party's parents change its households, picks, cover, key moments and settings, what's
  hidden, or which household a key belongs to. Only they and their guests change its photos (4, 7).
- A cover is saved only for a photo of that party, and that photo is never removed while it's the
  cover (15).
- A change that sets or clears a cover changes no picks of a household that remains (14).
- Picks are saved only for a household that exists, and their record is removed just when it is.
- A guest never removes a photo, makes or changes a correction, changes another's vote or drops a
  household from a photo. They make its time later only from before 2010 to 2010 or after (7).
- Once a photo has a sender's time from 2010 on, none from before 2010 replaces it, except as a
  correction (9).
- A photo is added under the hash of its file, and that file is never replaced (4, 5).
- No key moment is saved that overlaps another (8).

**Proved of secrets,** for the nine GETs in src/privacy.stet, and not for writes or how long a reply
takes:
- No reply or refusal depends on another party's data (7).
- What a guest is told doesn't depend on another household's `count`, `own_pictures` or picks (12).
- A selection that's asked for by itself doesn't depend on another household's picks (12).

For `GET /selections`, just the first of these is proved, and just when the parents ask.

**Checked on every change, and not proved:** that a party keeps within its limits.

**Only tested:**
- That each handler signs its caller in, hands what was sent to the proved functions, and sends back
  what they return. src/model.tests compares the whole server with a plain record of what was sent.
- That guests can't use `GET /settings` or `GET /selections`, which has every household's pictures
  and unmet wishes. That `GET /selections` agrees with each selection asked for by itself.
- That a key stops working when it's replaced, or its household or party is removed.
- That a wrong password deletes nothing (16).
- That a write's reply gives nothing away.
- That an unknown query field is refused, and that a refused upload changes nothing (10).
- That a file stays hidden when the parents delete its photo, and that only showing it again ends
  that (4).
- That picks stay when a photo is hidden, deleted or uploaded again, or the household is edited or
  gets a new key (11). That neither an upload's reply nor a download's 404 mentions a veto (11).
- That `DELETE /cover` clears the cover, and that it outlasts new settings, hiding, vetoes and the
  deletion of other photos.
- That no allowed selection meets the wishes better, pins and cover included, and that ratings
  choose as described above, against a full search on 100,000 small parties, with and without picks
  and a cover.
- That new photos displace a kept picture only as rule 13 allows, on 15,000 kept selections.
- The average rating and the number of senders, a selection's `name`, the order of its pictures and
  unmet wishes, the wording of the explanations, and the type that a file is served as.
- That no acknowledged photo or vote is lost in a crash or a race.
- That the largest party can be read. test/run.stet runs one through the built server, with one vote
  on each photo and one reader, and then gives every household the longest lists of picks, and the
  party a cover. src/pool.tests checks that more votes take a read no more memory.
