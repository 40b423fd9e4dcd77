# First Birthday Photo Pool

An HTTP drop box for the photos of a doljanchi. Guests upload their pictures. The service merges
identical copies, groups rapid shots into bursts, and builds a thank-you selection for each
household. A selection balances pictures of that household with the party's key moments, and
explains each wish that it couldn't meet.

## Running it

    stet build
    tmp/main

It listens on `HOST` and `PORT` (127.0.0.1 and 8080), and keeps its data in the folder `DATA`
(data/). An account is one party. The parents share it, and give each household a key, so guests
need no account. This walk through a party uses curl and jq:

```sh
url=http://127.0.0.1:8080
token=$(curl -s $url/join --json '{"name":"seoyeon","password":"a long password"}' | jq -r .token)
parents="Authorization: Bearer $token"

# The parents add a household and a key moment.
kim=$(curl -s $url/households -H "$parents" --json '{"name":"the Kims","count":2}' | jq -r .id)
guest="Authorization: Bearer $(curl -s -X POST $url/households/$kim/key -H "$parents" | jq -r .key)"
curl -s $url/moments -H "$parents" --json \
  '{"name":"the doljabi","starts":"2027-01-02T12:30:00+09:00","ends":"2027-01-02T12:40:00+09:00"}'

# A guest uploads a photo. In a query, a + is written %2B.
photo=$(curl -s "$url/photos?taken_at=2027-01-02T12:05:00%2B09:00&rating=5&household=$kim" \
  -H "$guest" -H 'Content-Type: image/jpeg' --data-binary @photo.jpg | jq -r .id)

curl -s $url/households/$kim/selection -H "$parents" | jq
curl -s $url/photos/$photo -H "$guest" -o thank-you.jpg
```

That selection has the photo in `pictures`, and its `unmet` begins:

```json
{"wish": "moment", "moment": "…", "wanted": 1, "got": 0, "reason": "not_enough_photos",
 "message": "The pool has no picture of the doljabi."}
```

## Routes

Guests may use the routes marked *. Times are RFC 3339, and a failure has `error` and `message`.

| Route | What it does |
|-|-|
| `POST /join`, `POST /login`, `POST /logout` | Signs the parents up, in and out |
| `DELETE /me` | Deletes the party. Ten minutes after signing in, it needs the `password` |
| `POST /households`, `PUT /households/:id` | `name`, its selection's `count` (8), and how many of those it wishes to be in, `own_pictures` (half, rounded up) |
| `GET /households` *, `DELETE /households/:id` | Lists the households, or removes one |
| `POST /households/:id/key` | Issues the household's key, and ends its last one |
| `POST /moments`, `PUT /moments/:id` | `name`, `starts`, `ends`, and `importance` from 1 up to 5 (3) |
| `GET /moments` *, `DELETE /moments/:id` | Lists the key moments, or removes one |
| `GET /settings`, `PUT /settings` | `burst_seconds`, the longest pause within a burst, from 0 to 600 (2) |
| `POST /photos` * | The body is the file. The query has `taken_at`, a `rating` from 1 to 5, and a `household` for each one pictured. A new photo gets 201, and a copy 200 |
| `GET /photos` | The whole pool in order of time, with each photo's burst and moment |
| `GET /photos/:id` *, `DELETE /photos/:id` | Downloads or deletes a photo. Its id is its SHA-256 |
| `PUT /photos/:id/hidden`, `DELETE /photos/:id/hidden` | Hides a photo, or shows it again |
| `PUT /photos/:id/correction` | `taken_at`, `households` or both, in place of what the senders said. `{}` withdraws it |
| `GET /households/:id/selection` *, `GET /selections` | One household's selection, or everyone's |

A party may have 200 households, 50 key moments, 5,000 photos and 20 GiB, and may hide 20,000 files,
counting deleted ones. A file may have 50 MiB, and a count is from 1 to 200.

## How pictures are chosen

Wishes take turns: a picture of the household, the most important moment, another picture of the
household, the next moment, and so on. A wish is granted if any selection could meet it along with
those before it, and one picture can meet two. Ratings choose among the pictures that would do. Room
that's left goes to the best rated pictures of the household or a moment, and then to any others.

An unmet `wish` is `own_pictures`, `moment` or `count`. Its `reason` is about the pictures that
could have met it and were left out:

| Reason | Meaning |
|-|-|
| `not_enough_photos` | There are none |
| `hidden` | They're all hidden |
| `same_burst` | Each that isn't hidden shares a burst with a chosen picture |
| `selection_full` | One could have gone in, but there's no room |

## What's proved, and what isn't

**Proved,** for every pool, taking the store library at its word:
- A selection never exceeds its count, never has two pictures from one burst, and has no hidden one.
- A household gets a picture of itself whenever the pool has one that isn't hidden.
- A selection is short only if nothing more could go in.
- The pool has every stored photo, marks just the hidden files as hidden, and never puts two shots
  that are within the burst gap in different bursts.
- Adding a file to the pool touches only the photo with its hash, and never changes what's hidden.
  The lookup behind a download refuses a guest any hidden photo.
- A wish that's examined is found unmet just if it is, and its reason is true.

**Checked on every change:** only the parents arrange a party or hide, show and remove its photos,
only its own people add any, and a party keeps within its limits.

**Only tested:**
- That no allowed selection meets the wishes better, against a full search on 20,000 small parties.
- That every wish is examined, the wording of the explanations, and how ratings are used.
- That a photo's time, households and rating, and the burst gap, are the ones that were sent, merged
  or corrected, and which moment a photo is in.
- That the routes use the proved functions, keep parties apart, and lose no acknowledged photo in a
  crash or a race. test/run.stet runs the largest party through the built server.
