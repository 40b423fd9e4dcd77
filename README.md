# First Birthday Photo Pool

After a doljanchi, a Korean first birthday party, the parents have hundreds of pictures from their
guests. This program is an HTTP service that pools those pictures, and chooses some for each
household's thank-you card.

Guests upload their photos. The service merges identical copies, groups rapid shots into bursts, and
builds a *selection* for each household. A selection balances pictures of that household with the
party's key moments, such as the doljabi, when the baby chooses an object. It also explains each
wish that it couldn't meet.

## Running it

Build the server and start it, from the top of the project:

    stet build
    tmp/main

It listens on `HOST` and `PORT` (127.0.0.1 and 8080), and keeps its data in the folder `DATA`
(data/). An account is one party. The parents share it, and give each household a key, so guests
need no account.

Anyone who can reach the server may start a party, and each party may store 20 GiB. On an open
network, put a gate in front of `POST /join`.

### Getting a selection

This walk through a party needs curl 7.82 or later, and jq. Run its three parts in order, in a second
terminal and an empty folder, against a server that has no account named seoyeon yet.

```sh
# The server never looks inside a file, so these four stand in for real photos.
for name in photo tears smile portrait; do echo "$name" > $name.jpg; done

# The parents start a party.
url=http://127.0.0.1:8080
token=$(curl -s $url/join --json '{"name":"seoyeon","password":"a long password"}' | jq -r .token)
parents="Authorization: Bearer $token"

# The parents add a household and a key moment.
kim=$(curl -s $url/households -H "$parents" --json '{"name":"the Kims","count":2}' | jq -r .id)
guest="Authorization: Bearer $(curl -s -X POST $url/households/$kim/key -H "$parents" | jq -r .key)"
curl -s $url/moments -H "$parents" --json \
  '{"name":"the doljabi","starts":"2027-01-02T12:30:00+09:00","ends":"2027-01-02T12:40:00+09:00"}'

# A guest uploads a photo. In a query, a + is written %2B.
photo=$(curl -s "$url/photos?taken_at=2027-01-02T12:05:00%2B09:00&rating=5&household=$kim" \
  -H "$guest" -H 'Content-Type: image/jpeg' --data-binary @photo.jpg | jq -r .id)

# The parents read the Kims' selection, and the Kims download their picture.
curl -s $url/households/$kim/selection -H "$parents" | jq .
curl -s $url/photos/$photo -H "$guest" -o thank-you.jpg
```

That selection has the photo in `pictures`, and its `unmet` begins:

```json
{"wish": "moment", "moment": "…", "wanted": 1, "got": 0, "reason": "not_enough_photos",
 "message": "The pool has no picture of the doljabi."}
```

### Checking, swapping and keeping

The parents can pin a picture into one household's selection, or veto it for them. The walk goes on:

```sh
# Two pictures of the doljabi arrive.
tears=$(curl -s "$url/photos?taken_at=2027-01-02T03:35:00Z&rating=5" \
  -H "$guest" -H 'Content-Type: image/jpeg' --data-binary @tears.jpg | jq -r .id)
smile=$(curl -s "$url/photos?taken_at=2027-01-02T03:36:00Z&rating=2" \
  -H "$guest" -H 'Content-Type: image/jpeg' --data-binary @smile.jpg | jq -r .id)

# The parents check the Kims' selection. It has $photo and $tears.
curl -s $url/households/$kim/selection -H "$parents" | jq -r '.pictures[].id'

# They swap the tears for the smile, and check again.
curl -s -X PUT $url/households/$kim/picks -H "$parents" \
  --json "{\"pinned\":[\"$smile\"],\"vetoed\":[\"$tears\"]}"
curl -s $url/households/$kim/selection -H "$parents" | jq -r '.pictures[].id'

# They keep the result. Now $smile and $photo are pinned, and $tears is still vetoed.
curl -s -X POST $url/households/$kim/picks/keep -H "$parents" | jq .
```

A PUT replaces each list that it has, so **a `vetoed` list lifts any veto that isn't in it.** A list
that's left out stays as it is, and `[]` empties one.

A better rated upload can't displace a kept picture. But an upload that joins two kept pictures'
bursts can, and so can the first eligible picture of the household, or a cover that's new or has
become eligible. `unmet` then lists what was displaced.

### Setting a cover

The parents can name one photo for the front of every card, even for households that they add later:

```sh
portrait=$(curl -s "$url/photos?taken_at=2027-01-02T03:50:00Z&rating=3" \
  -H "$parents" -H 'Content-Type: image/jpeg' --data-binary @portrait.jpg | jq -r .id)
curl -s -X PUT $url/cover -H "$parents" --json "{\"photo\":\"$portrait\"}"

# The Kims now get $photo and $portrait, which is their `cover`. It took the place of $smile.
curl -s $url/households/$kim/selection -H "$guest" | jq '{cover, pictures: [.pictures[].id]}'
```

**A household goes without the cover** if it's hidden or is vetoed for them, or would cost them the
picture of themselves that they're promised. That's when it doesn't show them, and either their
count is 1 or all their eligible pictures are in its burst. Their selection then has no `cover`, and
its `unmet` begins with the wish `cover`, which says why.

Keeping a selection doesn't pin its cover, so a new cover takes the old one's place. A cover that's
in the selection and was already pinned stays pinned.

If a selection is kept without a cover that's eligible for it, that cover is *deferred* for the
household. It goes after their pins whenever it's the cover, so no upload lets it push them out. That
lasts until the parents save a PUT of its picks that has `pinned`, and keeping again decides it
afresh.

## Limits and pitfalls

A party may have 200 households, 50 key moments, 5,000 photos and 20 GiB, and may hide 20,000 files,
counting deleted ones. A file may have 50 MiB, and a count is from 1 to 200. A household may have 200
pins and 200 vetoes. Households have no separate limit on uploads, so one can use up the party's.

- Copies are identical only if their bytes are. **A copy that a messenger has recompressed is another
  photo, and has to be hidden or vetoed separately.**
- An intact copy doesn't mend a stored file that's damaged. The photo must be deleted and sent again.
  Deleting it also drops its votes and its correction, and clears it as the cover.
- Keeping pins what the selection has at that time, which an upload may have changed since the
  parents checked it. So they should read its reply. A kept selection with room to spare can still
  grow.
- A copy that's dated in the wrong time zone can move a photo out of its burst, and so put two shots
  of one burst on a card. The parents can correct its time.
- A guest who uploads a photo that's vetoed for them can guess at the veto, since the reply says that
  it isn't hidden, and yet they can't download it.
- With everyone in every photo of the largest party, busy guests can make `GET /selections` time out.
- To `DELETE /me`, a misspelt `password` field counts as none. So within ten minutes of signing in,
  such a request deletes the party, whatever that field holds.

## Upgrading

Back up before you upgrade, since an older version may refuse data that a newer one has opened. To
do that, stop the server and copy its `DATA` folder.

An upgrade leaves stored picks as they are. Earlier versions pinned the cover when they kept a
selection, and didn't defer a cover that it lacked. So the parents should keep again any selection
that an earlier version kept. If that version pinned the cover, they should first unpin it, with a
PUT of picks whose `pinned` leaves it out.

## Routes

Guests may use the routes marked *. Times are RFC 3339, and a failure has `error` and `message`.

| Route | What it does |
|-|-|
| `POST /join`, `POST /login`, `POST /logout` | Signs the parents up, in and out |
| `DELETE /me` | Deletes the party. Ten minutes after signing in, it needs the `password`. One that's sent is always checked, and a wrong one gets 403 `bad_password` |
| `POST /households`, `PUT /households/:id` | `name`, its selection's `count` (8), and how many of those it wishes to be in, `own_pictures` (half, rounded up) |
| `GET /households` *, `DELETE /households/:id` | Lists the households, or removes one |
| `POST /households/:id/key` | Issues the household's key, and ends its last one |
| `GET /households/:id/picks`, `PUT /households/:id/picks` | `pinned` and `vetoed`, two lists of photo ids. A PUT may leave either out, and its reply has both. An id that would be in them twice gets 400 `repeated_photo`, and one that's neither in the pool nor among this household's picks gets 400 `unknown_photo` |
| `POST /households/:id/picks/keep` | Replaces `pinned` with the selection's pictures: those already pinned, in their order, and then the rest in order of time, except the cover |
| `PUT /cover`, `GET /cover`, `DELETE /cover` | Sets, reads or clears the cover, whose id is in `photo`. One that isn't in the pool gets 400 `unknown_photo`, and the GET gets 404 if there's none. Deleting the photo clears it too |
| `POST /moments`, `PUT /moments/:id` | `name`, `starts`, `ends`, and `importance` from 1 up to 5 (3) |
| `GET /moments` *, `DELETE /moments/:id` | Lists the key moments, or removes one |
| `GET /settings`, `PUT /settings` | `burst_seconds`, the longest pause within a burst, from 0 to 600 (2) |
| `POST /photos` * | The body is the file. The query has `taken_at`, a `rating` from 1 to 5, and a `household` for each one pictured. A new photo gets 201, and a copy 200 |
| `GET /photos` | The whole pool in order of time, with each photo's burst and moment |
| `GET /photos?sender=ID` | Just those entries of which that household sent a copy, hidden ones too. A removed household's id still works |
| `GET /photos/:id` *, `DELETE /photos/:id` | Downloads or deletes a photo. Its id is its SHA-256 |
| `PUT /photos/:id/hidden`, `DELETE /photos/:id/hidden` | Hides a photo, or shows it again |
| `PUT /photos/:id/correction` | `taken_at`, `households` or both, in place of what the senders said. It replaces the last correction, so `{}` withdraws it |
| `GET /households/:id/selection` *, `GET /selections` | One household's selection, or everyone's. If its `pictures` have the cover, `cover` is that id |

`POST /photos` and `GET /photos` refuse a query field that they don't know, as a JSON body does:
400, with the `error` `unknown_name`, and the name in `field`. The other routes ignore a query.

## Times and bursts

A photo's time is the earliest that was sent for it from 2010-01-01T00:00:00Z on, or the earliest of
all if there's none. So a copy dated 1970 can't displace a true time, and a photo listed in 1970 is
put right by sending it again with its true time. A wrong time from 2010 on that's earlier than the
true one still needs the parents' correction, which outweighs every sender, whatever its year.

Bursts go by time alone, whoever sent the shots. So steady shooting can join a long stretch of the
party into one burst, from which a selection takes only one picture. A smaller `burst_seconds` parts
it, and so does deleting photos. Hiding or vetoing them doesn't.

## How pictures are chosen

A picture is eligible for a household if it's neither hidden nor vetoed for them. No other is in
their selection, or can be downloaded with their key.

Wishes take turns: a picture of the household, each pin in the order listed, the most important
moment, another picture of the household, the next moment, and so on. A wish is granted if any
selection could meet it along with those before it, and a picture, pinned or not, counts toward
every wish that it meets. Where the pins leave a choice, ratings choose among the pictures that
would do: for each moment in order of importance, and then for the household. Room that's left goes
to the best rated pictures of the household or a moment, and then to any others. The cover is chosen
as if it were every household's first pin, or its last if it's deferred.

An unmet `wish` is `cover`, `pin`, `own_pictures`, `moment` or `count`, and they're listed in that
order. The cover and a pin have their id in `photo`, and a pinned cover is listed as both. The
`reason` is about the pictures that could have met the wish and were left out:

| Reason | Meaning |
|-|-|
| `not_enough_photos` | There are none |
| `hidden` | They're all hidden |
| `vetoed` | They're all hidden or vetoed, and at least one isn't hidden |
| `same_burst` | Each that's eligible shares a burst with a chosen picture |
| `selection_full` | One could have gone in, but there's no room |

## What's proved, and what's only tested

In short, it's proved that a selection keeps its rules and is truthfully explained, that only the
right people change a party, and that what one party reads doesn't depend on another's data. Which
of the allowed pictures a selection gets is only tested.

The proofs trust the library that signs callers in and stores the data, and say nothing of a request
that panics. Those under "Changes" cover every route. The others cover the functions that work out a
reply or a change, and it's only tested that each route calls them properly. The numbers are those
of the rules in NOTES.md.

### Selections

It's proved that, whatever the photos, pins and cover:
- A selection never has two pictures from one burst, and never exceeds its count (1, 2).
- The household gets a picture of itself whenever one is eligible (3).
- It gets only stored photos, and none that's hidden or is vetoed for it (4, 11).
- The parents are told every wish that it misses and no other, with true numbers and reasons (6).
- The selection names the cover just when it has that picture (15).

Tests check the rest against a full search of 100,000 small parties: that it gets the cover and the
pins whenever it can, and that wishes and ratings choose as described above. Its name, the order of
its lists and the wording of its explanations are only tested too, and so is that a guest gets the
same pictures that the parents checked.

### Photos

It's proved that:
- The pool lists each stored photo once, in order of time, with its corrected time and households,
  its key moment, and whether it's hidden (5).
- A burst ends just where a pause is longer than the parents allow.
- The order in which a photo's copies arrive doesn't change its time (9).
- An upload changes no other photo, no correction and nothing that's hidden (4).
- A guest can't download a photo that's hidden or is vetoed for them (4, 11).

It's only tested that ratings are averaged properly, that a file stays hidden after its photo is
deleted (4), that a refused upload changes nothing (10), and that no acknowledged photo or vote is
lost in a crash or a race.

### Picks, keeping and the cover

It's proved that:
- Saving picks stores the lists that were sent, and keeps one that was left out (11).
- A refused save of picks or of the cover changes nothing (10).
- Keeping pins just the selection's pictures, except a cover that wasn't pinned, and leaves the
  vetoes alone (13). It defers the cover just if that's eligible and the selection lacks it.

It's only tested that other routes leave a household's vetoes alone (11), that keeping leaves a
selection as it was, and that new photos displace a kept picture only as rule 13 allows.

### Changes

These are proved of every change, and are checked again on the rows that it touches:
- Only a party's parents change its households, picks, cover, key moments and settings, what's
  hidden, or which household a key belongs to. Only they and their guests change its photos (7).
- A guest never removes a photo, or changes a correction or another household's vote (7).
- A photo is added under the hash of its file, and that file is never replaced (5).
- No key moment is saved that overlaps another (8).
- A cover is saved only for a photo of its party, which is never removed while it's the cover (15).
- Setting or clearing a cover changes no picks of a household that remains (14).

A party's limits are checked on every change, but aren't proved.

### Privacy and access

It's proved, of the GETs in src/privacy.stet, that:
- No reply depends on another party's data (7).
- What a guest is told doesn't depend on another household's `count`, `own_pictures` or picks.
- A selection that's asked for by itself doesn't depend on another household's picks (12).
- A guest is refused the list of photos, picks, the cover and others' selections (7), and is told no
  unmet wish.

For `GET /selections`, just the first of these is proved, and just when the parents ask. None of them
covers how long a reply takes.

It's only tested that guests can't use `GET /selections` or `GET /settings`, that a write's reply
gives nothing away, that no reply to a guest mentions a veto (11), that a key stops working when it
should, and that a wrong password deletes nothing (16).

### Running the checks

`stet prove --thorough` runs the proofs, and `stet test --thorough --scripts` runs the tests. Among
those, src/model.tests compares the whole server with a plain record of what was sent, and
test/run.stet takes the largest party through the built server, with one reader at a time.
