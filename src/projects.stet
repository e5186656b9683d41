// The routes for projects.
import json { Json }
import server/http { Created, Reply, Request, Response, SignedIn }
import server/private_rows { Private }
import server/verbs { Verbs }
import ./state { database, Criteria, Project, ProjectTitle }

pub fn add_routes(edit router: http.Router<Text>) { router.write("POST /projects", create) }

data Brief is Json { title: ProjectTitle, criteria: Criteria }
data ProjectView is Json { id: Text, title: Text, criteria: Text }

fn create(caller: SignedIn<Text>, request: Request, brief: Brief) -> Response {
  database.write(request, caller, (state, tx) => {
    id = tx.new_id()
    state.projects.insert(id, Private(id, Project { title: brief.title, criteria: brief.criteria }))
    Created(ProjectView { id, title: brief.title, criteria: brief.criteria }).respond()
  })
}
