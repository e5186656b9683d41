// The routes for projects and their teams.
import error
import json { Json }
import server/http { Created, Reply, Request, Response, SignedIn }
import server/members { Members }
import server/private_rows { Private }
import server/verbs { Verbs }
import ./access { Viewer }
import ./catalog
import ./state { database, Criteria, Project, ProjectTitle, Role, State }
import ./views { Listing, Paging }

pub fn add_routes(edit router: http.Router<Text>) {
  router.write("POST /projects", create)
  router.read("GET /projects", list)
  router.read("GET /projects/:project", show)
  router.write("PUT /projects/:project", revise)
  router.write("POST /projects/:project/assistants", add_assistant)
  router.write("DELETE /projects/:project/assistants/:member", remove_assistant)
}

data Brief is Json { title: ProjectTitle, criteria: Criteria }
data Teammate is Json { id: Text, name: Text, role: Role }
data ProjectSummary is Json { id: Text, title: Text }
data ProjectView is Json { id: Text, title: Text, criteria: Text, team: List<Teammate> }

pub fn project_of(state: State, viewer: Viewer) -> Project {
  viewer.open(state.projects.get(viewer.project()) else panic("a seat has no project"))
}

pub fn name_of(accounts: Members, member: Str) -> Text {
  accounts.get(member)?.name else panic("accounts are never removed")
}

fn view(state: State, viewer: Viewer, accounts: Members) -> ProjectView {
  Project { title, criteria } = project_of(state, viewer)
  team = state.seats.all()
    .under(viewer.project())
    .to_list()
    .map((((_, id), role)) => { Teammate { id, name: name_of(accounts, id), role } })

  ProjectView { id: viewer.project(), title, criteria, team }
}

fn row_for(project: Str, brief: Brief) -> Private<Project> {
  Private(project, Project { title: brief.title, criteria: brief.criteria })
}

fn create(caller: SignedIn<Text>, request: Request, brief: Brief) -> Response {
  database.write(request, caller, (state, tx) => {
    project = tx.new_id()
    state.projects.insert(project, row_for(project, brief))
    state.seats.insert((project, tx.user_id), :researcher)
    Created(view(state, access.writer_for(state, tx, project), tx.members)).respond()
  })
}

fn list(caller: SignedIn<Text>, request: Request, paging: Paging) -> Listing<ProjectSummary> {
  database.read(request, state => {
    seats = state.seats.all_with_key(it => it.member, caller.id)
    Listing.of(seats.page(paging.from, paging.limit, ((id, _), _) => {
      ProjectSummary { id, title: project_of(state, access.viewer_for(state, caller, id)).title }
    }))
  })
}

fn show(caller: SignedIn<Text>, project: Str) -> ProjectView {
  state = database.state()
  view(state, access.viewer_for(state, caller, project), database.members())
}

fn revise(caller: SignedIn<Text>, request: Request, project: Str, brief: Brief) -> Response {
  database.write(request, caller, (state, tx) => {
    viewer = access.writer_for(state, tx, project)
    viewer.require_researcher()
    state.projects.put(project, row_for(project, brief))
    http.json_of(200, view(state, viewer, tx.members))
  })
}

data NewAssistant is Json { name: Text }

fn add_assistant(
  caller: SignedIn<Text>,
  request: Request,
  project: Str,
  new: NewAssistant,
) -> Response {
  database.write(request, caller, (state, tx) => {
    access.writer_for(state, tx, project).require_researcher()
    member = error.check_field("name", tx.members.by_name(new.name), "isn't anyone's name")
    if state.seats.has((project, member.id)) {
      fail error.conflict("they're already on the team", code: "on_team")
    }

    state.seats.insert((project, member.id), :assistant)
    Created(Teammate { id: member.id, name: member.name, role: :assistant }).respond()
  })
}

fn remove_assistant(
  caller: SignedIn<Text>,
  request: Request,
  project: Str,
  member: Str,
) -> Response {
  database.write(request, caller, (state, tx) => {
    viewer = access.writer_for(state, tx, project)
    viewer.require_self_or_researcher(member)
    if state.seats.get((project, member)) is not some(:assistant) { fail error.not_found() }
    for id in catalog.held_by(state, viewer, member) {
      catalog.edit_work(edit state, viewer, id, work => work.hold = none)
    }

    state.seats.remove((project, member))
    tx.withhold_stored_responses(member)
    http.empty(204)
  })
}
