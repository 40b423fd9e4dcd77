// The routes that take photos into the pool and hand them out.
import error
import json { Json }
import server/attachments
import server/http { Request, Response, SignedIn }
import server/rules
import server/verbs { Verbs }
import ./access { Viewer }
import ./details { Details, Report, Stars }
import ./state { database, Format, Photo, State }

const max_photo_bytes = 50 << 20

pub fn add_routes(edit router: http.Router<Text>) {
  router.with(access.open_to_guests, group => {
    group.stream("GET /photos/:id", download)
    group.with(http.Options { max_body: max_photo_bytes, stream_body: true }, uploads => {
      uploads.write_stream("POST /photos", upload)
    })
  })
}

data UploadQuery is http.Query { taken_at: Moment, rating: Stars, household: List<Text> = [] }
data UploadHeaders is http.Header { content_type: Text = "" }
data Receipt is Json { id: Text, is_copy: Bool }

fn upload(
  caller: SignedIn<Text>,
  edit out: http.Stream,
  request: Request,
  query: UploadQuery,
  headers: UploadHeaders,
) {
  format = Format.all.first_where(known => known.media_type == headers.content_type.lower_ascii())
    else :other
  attachments.receive(
    request,
    rules.caller(caller),
    database.upload_folder(),
    max_photo_bytes,
    edit out,
    database,
    (state, _) => {
      viewer = access.viewer_for(state, caller)
      check_households(state, viewer, query.household)
      viewer.party()
    },
    (state, _, file) => {
      if file.blob.size == 0 {
        fail error.bad_request("The file is empty.", code: "empty_file")
      }

      viewer = access.viewer_for(state, caller)
      report = Report {
        sender: viewer.sender(),
        taken_at: query.taken_at,
        stars: query.rating,
        households: query.household,
      }

      receipt = add_to_pool(edit state, viewer, file, format, report)
      http.json_of(if receipt.is_copy { 200 } else { 201 }, receipt)
    },
  )
}

fn check_households(state: State, viewer: Viewer, ids: [Text]) {
  if not ids.all(id => state.households.has(viewer.key(id))) {
    fail error.bad_request("The party has no such household.", code: "unknown_household")
  }
}

// No row holds the file of a copy, so the library deletes it.
fn add_to_pool(
  edit state: State,
  viewer: Viewer,
  file: attachments.File,
  format: Format,
  report: Report,
) -> Receipt {
  id = file.sha256
  var photo = access.photo(state, viewer, id) else {
    state.photos.insert(
      viewer.key(id),
      viewer.own(Photo { file, format, details: Details(report) }),
    )
    return Receipt { id, is_copy: false }
  }

  photo.details.merge(report)
  if photo.format is :other { photo.format = format }
  state.photos.put(viewer.key(id), viewer.own(photo))
  Receipt { id, is_copy: true }
}

fn download(caller: SignedIn<Text>, edit out: http.Stream, request: Request, id: Str) {
  photo = database.read(request, state => {
    error.found(access.photo(state, access.viewer_for(state, caller), id))
  })

  name = "{id}{photo.format.extension}"
  attachments.send(
    request,
    database.upload_folder(),
    photo.file,
    photo.format.media_type,
    name,
    edit out,
  )
}
