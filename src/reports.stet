// The routes that report on a project's search.
import json { Json }
import server/http { Request, SignedIn }
import server/verbs { Verbs }
import ./access
import ./catalog
import ./state { database }
import ./trails { Counts }

pub fn add_routes(edit router: http.Router<Text>) {
  router.read("GET /projects/:project/progress", progress)
}

data Progress is Json { counts: Counts }

fn progress(caller: SignedIn<Text>, request: Request, project: Str) -> Progress {
  database.read(request, state => {
    survey = catalog.survey(state, access.viewer_for(state, caller, project))
    Progress { counts: survey.counts() }
  })
}
