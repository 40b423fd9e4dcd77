// The routes by which the parents look over the pool, and say how it's grouped into bursts.
import json { Json }
import server/http { Request, Response, SignedIn }
import server/verbs { Verbs }
import ./access { Viewer }
import ./pool { Picture }
import ./queries
import ./state { BurstSeconds, database, Settings, State }

pub fn add_routes(edit router: http.Router<Text>) {
  router.read("GET /photos", list_photos)
  router.read("GET /settings", show_settings)
  router.write("PUT /settings", set_settings)
}

// A blank `sender=` lists nothing, so the whole pool can't be taken for one household's photos.
data PoolQuery { sender: Text? }
PoolQuery is http.Query { null_is_none = false }

data PoolView is Json { photos: List<Picture> }

fn list_photos(caller: SignedIn<Text>, request: Request, sent: http.Later<PoolQuery>) -> PoolView {
  query = queries.read_strictly(request, sent)
  database.read(request, state => PoolView {
    photos: photos_for(state, access.viewer_for(state, caller), query.sender),
  })
}

// The pool, or just the photos of which `sender` sent a copy. Bursts are those of the whole pool.
pub fn photos_for(state: State, viewer: Viewer, sender: Text?) -> List<Picture> {
  claim fails == viewer.is_guest()
  claim if succeeds {
    identical(result, match sender {
      some(id) =>
        pool.load(state, viewer).filter(picture => has_vote(state, viewer, picture.id, id))
      none => pool.load(state, viewer)
    })
  }

  access.refuse_guests(viewer)
  var pictures = pool.load(state, viewer)
  if sender is some(id) {
    pictures.retain(picture => {
      access.photo(state, viewer, picture.id) is some(photo) and photo.details.was_sent_by(id)
    })
  }

  pictures
}

spec fn has_vote(state: State, viewer: Viewer, photo_id: Str, sender: Str) -> Bool {
  access.stored_photo(state, viewer, photo_id) is some(photo) and photo.details.stars.has(sender)
}

data SettingsForm is Json { burst_seconds: BurstSeconds }

fn show_settings(caller: SignedIn<Text>, request: Request) -> SettingsForm {
  database.read(request, state => {
    Settings { burst_seconds } = access.settings(state, access.viewer_for(state, caller))
    SettingsForm { burst_seconds }
  })
}

fn set_settings(caller: SignedIn<Text>, request: Request, form: SettingsForm) -> Response {
  database.write(request, caller, (state, tx) => {
    viewer = access.parents_for(state, tx)
    state.settings.put(viewer.party(), viewer.own(Settings { burst_seconds: form.burst_seconds }))
    http.json_of(200, form)
  })
}
