// The routes by which the parents look over the pool, and say how it's grouped into bursts.
import json { Json }
import server/http { Request, Response, SignedIn }
import server/verbs { Verbs }
import ./access
import ./pool { Picture }
import ./state { BurstSeconds, database, Settings }

pub fn add_routes(edit router: http.Router<Text>) {
  router.read("GET /photos", list_photos)
  router.read("GET /settings", show_settings)
  router.write("PUT /settings", set_settings)
}

data PoolView is Json { photos: List<Picture> }

fn list_photos(caller: SignedIn<Text>, request: Request) -> PoolView {
  database.read(request, state => PoolView {
    photos: pool.load(state, access.viewer_for(state, caller)),
  })
}

data SettingsForm is Json { burst_seconds: BurstSeconds }

fn show_settings(caller: SignedIn<Text>, request: Request) -> SettingsForm {
  database.read(request, state => {
    Settings { burst_seconds } = access.settings(state, access.viewer_for(state, caller))
    SettingsForm { burst_seconds }
  })
}

fn set_settings(caller: SignedIn<Text>, request: Request, form: SettingsForm) -> Response {
  database.write(request, caller, (state, tx) => {
    viewer = access.parents_for(state, tx)
    state.settings.put(viewer.party(), viewer.own(Settings { burst_seconds: form.burst_seconds }))
    http.json_of(200, form)
  })
}
