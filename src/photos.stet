// The routes that take photos into the pool, list them and hand them out, and by which the parents
// correct, hide and delete them.
import error
import json { Json }
import server/attachments
import server/http { Request, Response, SignedIn }
import server/rules
import server/verbs { Verbs }
import ./access { Viewer }
import ./details { Details, is_time_of, Report, Stars }
import ./pool { Picture }
import ./queries
import ./state { Correction, database, Format, Hidden, Photo, SentTime, State }

const max_photo_bytes = 50 << 20

pub fn add_routes(edit router: http.Router<Text>) {
  router.read("GET /photos", list)
  router.with(access.open_to_guests, group => {
    group.stream("GET /photos/:id", download)
    group.with(http.Options { max_body: max_photo_bytes, stream_body: true }, uploads => {
      uploads.write_stream("POST /photos", upload)
    })
  })

  router.write("DELETE /photos/:id", delete)
  router.write("PUT /photos/:id/correction", correct)
  router.write("PUT /photos/:id/hidden", hide)
  router.write("DELETE /photos/:id/hidden", show_again)
}

// The refusal of a body that names a photo which isn't in the pool. One in a path gets 404.
pub fn unknown_photo() -> error.Error {
  error.bad_request("The pool has no such photo.", code: "unknown_photo")
}

// A blank `sender=` lists nothing, so the whole pool can't be taken for one household's photos.
data PoolQuery { sender: Text? }
PoolQuery is http.Query { null_is_none = false }

data PoolView is Json { photos: List<Picture> }

fn list(caller: SignedIn<Text>, request: Request, sent: http.Later<PoolQuery>) -> PoolView {
  query = queries.read_strictly(request, sent)
  database.read(request, state => PoolView {
    photos: photos_for(state, access.viewer_for(state, caller), query.sender),
  })
}

// The pool, or just the photos of which `sender` sent a copy. Bursts are those of the whole pool.
pub fn photos_for(state: State, viewer: Viewer, sender: Text?) -> List<Picture> {
  claim fails == viewer.is_guest()
  claim if succeeds {
    identical(result, match sender {
      some(id) =>
        pool.load(state, viewer).filter(picture => has_vote(state, viewer, picture.id, id))
      none => pool.load(state, viewer)
    })
  }

  access.refuse_guests(viewer)
  var pictures = pool.load(state, viewer)
  if sender is some(id) {
    pictures.retain(picture => {
      access.photo(state, viewer, picture.id) is some(photo) and photo.details.was_sent_by(id)
    })
  }

  pictures
}

spec fn has_vote(state: State, viewer: Viewer, photo_id: Str, sender: Str) -> Bool {
  access.stored_photo(state, viewer, photo_id) is some(photo) and photo.details.stars.has(sender)
}

data UploadQuery is http.Query { taken_at: SentTime, rating: Stars, household: List<Text> = [] }
data Receipt is Json { id: Text, is_copy: Bool, is_hidden: Bool }

fn upload(
  caller: SignedIn<Text>,
  edit out: http.Stream,
  request: Request,
  sent: http.Later<UploadQuery>,
) {
  query = queries.read_strictly(request, sent)
  sent_as = request.media_type() else ""
  format = Format.all.first_where(known => known.media_type == sent_as) else :other
  attachments.receive(
    request,
    rules.caller(caller),
    database.upload_folder(),
    max_photo_bytes,
    edit out,
    database,
    (state, tx) => {
      viewer = access.writer_for(state, tx)
      check_households(state, viewer, query.household)
      viewer.party()
    },
    (state, tx, file) => {
      if file.blob.size == 0 {
        fail error.bad_request("The file is empty.", code: "empty_file")
      }

      viewer = access.writer_for(state, tx)
      report = Report {
        sender: viewer.sender(),
        taken_at: query.taken_at,
        stars: query.rating,
        households: query.household,
      }

      receipt = add_to_pool(edit state, viewer, file, format, report)
      http.json_of(if receipt.is_copy { 200 } else { 201 }, receipt)
    },
  )
}

fn check_households(state: State, viewer: Viewer, ids: [Text]) {
  if not ids.all(id => state.households.has(viewer.key(id))) {
    fail error.bad_request("The party has no such household.", code: "unknown_household")
  }
}

// Whether the details have the right one of the two times, everyone who was named, and this vote.
spec fn is_merged(details: Details, earlier: Details?, report: Report) -> Bool {
  is_time_of(details.taken_at, [earlier?.taken_at else report.taken_at, report.taken_at])
    and details.stars.get(report.sender) == report.stars
    and every id: Text {
      details.households.has(id)
        == (report.households.has(id) or (earlier is some(known) and known.households.has(id)))
    }
}

// No row holds the file of a copy, so the library deletes it.
fn add_to_pool(
  edit state: State,
  viewer: Viewer,
  file: attachments.File,
  format: Format,
  report: Report,
) -> Receipt {
  claim access.stored_photo(state, viewer, file.sha256) is some(photo)
    and is_merged(
      photo.details,
      access.stored_photo(old state, viewer, file.sha256)?.details,
      report,
    )
  claim result.id == file.sha256
    and result.is_copy == (access.stored_photo(old state, viewer, file.sha256) is not none)
    and result.is_hidden == access.is_stored_as_hidden(state, viewer, file.sha256)
  claim if access.stored_photo(old state, viewer, file.sha256) is some(earlier) {
    access.stored_photo(state, viewer, file.sha256)?.correction == earlier.correction
  }

  claim state.photos.differs_only_at(old state.photos, viewer.key(file.sha256))
  claim identical(state.hidden, old state.hidden)  // No upload brings a hidden photo back.

  id = file.sha256
  is_hidden = access.is_hidden(state, viewer, id)
  var photo = access.photo(state, viewer, id) else {
    state.photos.insert(
      viewer.key(id),
      viewer.own(Photo { file, format, details: Details(report) }),
    )
    return Receipt { id, is_copy: false, is_hidden }
  }

  photo.details.merge(report)
  if photo.format is :other { photo.format = format }
  state.photos.put(viewer.key(id), viewer.own(photo))
  Receipt { id, is_copy: true, is_hidden }
}

fn download(caller: SignedIn<Text>, edit out: http.Stream, request: Request, id: Str) {
  photo = database.read(request, state => {
    access.photo_to_send(state, access.viewer_for(state, caller), id)
  })

  name = "{id}{photo.format.extension}"
  attachments.send(
    request,
    database.upload_folder(),
    photo.file,
    photo.format.media_type,
    name,
    edit out,
  )
}

fn delete(caller: SignedIn<Text>, request: Request, id: Str) -> Response {
  database.write(request, caller, (state, tx) => {
    viewer = access.parents_for(state, tx)
    _ = error.found(access.photo(state, viewer, id))
    state.photos.remove(viewer.key(id))
    if access.cover(state, viewer) == id { state.covers.remove(viewer.party()) }
    http.empty(204)
  })
}

data CorrectionForm is Json { taken_at: SentTime? = none, households: List<Text>? = none }

// Replaces any earlier correction, so a field that's left out goes back to what the senders said.
fn correct(caller: SignedIn<Text>, request: Request, id: Str, form: CorrectionForm) -> Response {
  database.write(request, caller, (state, tx) => {
    viewer = access.parents_for(state, tx)
    var photo = error.found(access.photo(state, viewer, id))
    if form.households is some(ids) { check_households(state, viewer, ids) }
    photo.correction = Correction {
      taken_at: form.taken_at,
      households: form.households.map(ids => Set.of(ids)),
    }

    state.photos.put(viewer.key(id), viewer.own(photo))
    http.empty(204)
  })
}

fn hide(caller: SignedIn<Text>, request: Request, id: Str) -> Response {
  database.write(request, caller, (state, tx) => {
    viewer = access.parents_for(state, tx)
    _ = error.found(access.photo(state, viewer, id))
    tx.allow_when_full()  // Guests who have filled the disk mustn't keep a photo from being hidden.
    state.hidden.put(viewer.key(id), viewer.own(Hidden {}))
    http.empty(204)
  })
}

// This works on a deleted photo too, since its file is still hidden.
fn show_again(caller: SignedIn<Text>, request: Request, id: Str) -> Response {
  database.write(request, caller, (state, tx) => {
    key = access.parents_for(state, tx).key(id)
    if not state.hidden.has(key) and not state.photos.has(key) { fail error.not_found() }
    state.hidden.remove(key)
    http.empty(204)
  })
}
