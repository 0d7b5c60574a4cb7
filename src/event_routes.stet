// Putting live events on air, and ending them.
import error
import json { Json }
import server/http { Anyone, Created, Reply, Request, Response, Staff }
import server/verbs { Verbs }
import ./schedule { LiveEvent, Title }
import ./state { database }

pub fn add_routes(edit router: http.Router<Text>) {
  router.read("GET /events", list_events)
  router.write("POST /events", start_event)
  router.write("DELETE /events/:id", end_event)
}

data EventView is Json { id: Text, title: Text, started_at: Moment }

fn view_of(id: Str, event: LiveEvent) -> EventView {
  EventView { id, title: event.title, started_at: event.started_at }
}

data EventPage { events: List<EventView>, next: Text? }
EventPage is Json { writes_null = true }

data Wanted is http.Query { from: Text = "" }

fn list_events(_: Anyone, request: Request, wanted: Wanted) -> EventPage {
  database.read(request, state => {
    page = state.on_air.all().page(wanted.from, 100, (id, event) => view_of(id, event))
    EventPage { events: page.items, next: page.next }
  })
}

data NewEvent is Json { title: Title }

fn start_event(staff: Staff<Text>, request: Request, new: NewEvent) -> Response {
  database.write(request, staff, (state, tx) => {
    (id, event) = (tx.new_id(), LiveEvent { title: new.title, started_at: tx.now })
    state.on_air.insert(id, event)
    Created(view_of(id, event)).respond()
  })
}

fn end_event(staff: Staff<Text>, request: Request, id: Str) -> Response {
  database.write(request, staff, (state, _) => {
    if not state.on_air.has(id) { fail error.not_found("No such event is on air.") }
    state.on_air.remove(id)
    http.empty(204)
  })
}
