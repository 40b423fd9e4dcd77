// The routes by which the parents say how rapid the shots of a burst are.
import json { Json }
import server/http { Request, Response, SignedIn }
import server/verbs { Verbs }
import ./access
import ./state { BurstSeconds, database, Settings }

pub fn add_routes(edit router: http.Router<Text>) {
  router.read("GET /settings", show)
  router.write("PUT /settings", update)
}

data SettingsForm is Json { burst_seconds: BurstSeconds }

fn show(caller: SignedIn<Text>, request: Request) -> SettingsForm {
  database.read(request, state => {
    Settings { burst_seconds } = access.settings(state, access.viewer_for(state, caller))
    SettingsForm { burst_seconds }
  })
}

fn update(caller: SignedIn<Text>, request: Request, form: SettingsForm) -> Response {
  database.write(request, caller, (state, tx) => {
    viewer = access.parents_for(state, tx)
    state.settings.put(viewer.party(), viewer.own(Settings { burst_seconds: form.burst_seconds }))
    http.json_of(200, form)
  })
}
