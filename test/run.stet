// Runs the largest party that the limits allow through the built server, on real sockets and files.
// It starts in an empty folder, with the program's path in PROGRAM, a free port in PORT, and its
// address in URL.
import exec
import json { Json }
import settings
import tasks
import unix
import web

const household_count = 200
const moment_count = 50
const photo_count = 5_000
const selection_count = 200
const pick_count = 200
const largest_file = 50 << 20

data Joined is Json { token: Text }
data Issued is Json { key: Text }
data Saved is Json { id: Text }
data Picture { id: Text, burst: Int, shows_household: Bool }
data Selection is Json { cover: Text?, pictures: List<Picture> }
data Selections is Json { selections: List<Selection> }
data Picks is Json { pinned: List<Text>, vetoed: List<Text> }
data Pool is Json { photos: List<Saved> }

// Starts the server, and waits until it says that it's ready.
fn start() -> exec.Child {
  program = settings.program("PROGRAM") else panic("PROGRAM isn't set")
  options = exec.Start { output: :pipe, overrides: exec.any_environment() }
  :started(server) = exec.start(program, options) else panic("the server didn't start")
  if Exec.stream(server, :output)?.next() is none { panic("the server didn't start") }
  server
}

fn party_time(seconds: Int) -> Text { "{Moment.from_seconds(1_800_000_000 + seconds)}" }

fn upload(api: web.Client, file: [u8], seconds: Int, households: [Text]) -> web.Response {
  var path: Url = "/photos?taken_at={party_time(seconds)}&rating={1 + seconds % 5}"
  for id in households { path = "{path}&household={id}" }
  api.post(path, :bytes("image/jpeg", file))
}

// The first household sends every small photo. Everyone is in each, as they say and so does a
// correction. Each two of those photos make a burst. Returns the households.
fn hold_party(api: web.Client, url: Url) -> List<Text> {
  var households = List<Text>()
  for i in 0..household_count {
    form = json.object().put("name", "Household {i}").put("count", selection_count).finish()
    households.push(api.post_json<Saved>("/households", form).id)
  }

  length = photo_count * 2 / moment_count
  for i in 0..moment_count {
    form = json.object()
      .put("name", "Moment {i}")
      .put("starts", party_time(i * length))
      .put("ends", party_time((i + 1) * length))
      .finish()
    _ = api.post_json<Saved>("/moments", form)
  }

  var guest = copy api
  key = api.post_json<Issued>("/households/{households[0]}/key", `{}`).key
  guest.auth = web.bearer_from_secret(key, url)
  correction = json.object().put("households", households).finish()
  _ = tasks.map_index(photo_count - 1, 16, i => {
    id = upload(guest, "photo {i}", i * 2 - i % 2, households).parse_json<Saved>().id
    api.request("/photos/{id}/correction", web.Request {
      method: "PUT",
      body: :json(correction),
    }).status
  })

  households
}

fn check(selection: Selection, hidden: Str) {
  pictures = selection.pictures
  if pictures.size != selection_count { panic("a selection has the wrong count") }
  if Set.of(pictures.map(picture => picture.burst)).size != pictures.size {
    panic("a burst is used twice")
  }

  if not pictures.any(picture => picture.shows_household) { panic("a household isn't pictured") }
  if pictures.any(picture => picture.id == hidden) { panic("a hidden photo was chosen") }
}

fn all_selections(api: web.Client, hidden: Str) -> List<Selection> {
  began = Clock.monotonic()
  reply = api.request("/selections", web.Request { max_body: largest_file })
  Console.print("all selections took {Clock.monotonic() - began}")
  selections = reply.parse_json<Selections>().selections
  if selections.size != household_count { panic("a household has no selection") }
  for selection in selections { check(selection, hidden) }

  selections
}

// Gives each household the longest lists. Half of its pins share a burst with another.
fn check_picks(api: web.Client, households: [Text], photos: [Text], hidden: Str) {
  picks = List.filled_by(household_count, i => Picks {
    pinned: photos[i * 20..][..pick_count],
    vetoed: photos[i * 20 + pick_count..][..pick_count],
  })

  for i, id in households {
    _ = api.request("/households/{id}/picks", web.Request {
      method: "PUT",
      body: :json(json.encode(picks[i])),
    })
  }

  selected =
    all_selections(api, hidden).map(selection => selection.pictures.map(picture => picture.id))
  for i, ids in selected {
    if ids.any(id => picks[i].vetoed.has(id)) { panic("a vetoed photo was chosen") }
    if ids.count(id => picks[i].pinned.has(id)) != pick_count / 2 { panic("a pin wasn't granted") }
  }

  kept = api.post_json<Picks>("/households/{households[0]}/picks/keep", `{}`)
  if Set.of(kept.pinned) != Set.of(selected[0]) or kept.vetoed != picks[0].vetoed {
    panic("a selection wasn't kept")
  }
}

fn check_cover(api: web.Client, cover: Str, hidden: Str) {
  form = json.object().put("photo", cover).finish()
  _ = api.request("/cover", web.Request { method: "PUT", body: :json(form) })
  for selection in all_selections(api, hidden) {
    if selection.cover != cover or not selection.pictures.any(picture => picture.id == cover) {
      panic("a selection lacks the cover")
    }
  }
}

// Keeps a selection that has the cover, and then sends its pins back without the vetoes.
fn check_keeping_with_cover(api: web.Client, household: Str, cover: Str) {
  kept = api.post_json<Picks>("/households/{household}/picks/keep", `{}`)
  if kept.pinned.size != selection_count - 1 or kept.pinned.has(cover) {
    panic("keeping didn't pin all but the cover")
  }

  form = json.object().put("pinned", kept.pinned).finish()
  reply =
    api.request("/households/{household}/picks", web.Request { method: "PUT", body: :json(form) })
  if reply.parse_json<Picks>() != kept { panic("pinning changed the vetoes") }
}

fn main() {
  url = settings.url("URL") else panic("URL isn't set")
  var api = web.Client { site: web.site(url), timeout: 60s }, server = start()
  login = json.object().put("name", "ann").put("password", "a long password").finish()
  api.auth = web.bearer_from_secret(api.post_json<Joined>("/join", login).token, url)
  households = hold_party(api, url)

  large_file = List.filled(largest_file, u8(7))
  large = upload(api, large_file, 99_999, []).parse_json<Saved>().id
  hidden = api.get_json<Selection>("/households/{households[0]}/selection").pictures[0].id
  _ = api.request("/photos/{hidden}/hidden", web.Request { method: "PUT" })

  // It's all really on the disk.
  _ = exec.stop(server, :kill, 0s)
  server = start()
  large_reply = web.Request { max_body: largest_file }
  download = api.request("/photos/{large}", large_reply)
  if download.body != large_file or download.header("content-type") != "image/jpeg" {
    panic("the largest file didn't come back")
  }

  photos = api.request("/photos", large_reply).parse_json<Pool>().photos.map(photo => photo.id)
  if photos.size != photo_count { panic("photos are lost") }

  sent = api.request("/photos?sender={households[0]}", large_reply).parse_json<Pool>().photos
  if sent.size != photo_count - 1 or sent.any(photo => photo.id == large) {
    panic("a household's photos aren't listed right")
  }

  _ = all_selections(api, hidden)
  check_picks(api, households, photos, hidden)
  check_cover(api, large, hidden)
  check_keeping_with_cover(api, households[0], large)
  _ = api.request("/me", web.Request { method: "DELETE", body: :json(login) })

  // On Windows, :term is a kill.
  stopped = exec.stop(server, :term, 10s)
  if stopped is not :exited(0) and Process.system() is not :windows {
    panic("the server didn't stop cleanly")
  }
}
