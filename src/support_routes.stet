// What support staff can do with a subscriber's household.
import json { Json }
import server/http { Request, Response, Staff }
import server/verbs { Verbs }
import ./access
import ./device { Exception, Note }
import ./places { PlaceNumber }
import ./policy
import ./replies
import ./request_bodies { NewHome, NewPlace }
import ./state { database }
import ./views { HouseholdView }

pub fn add_routes(edit router: http.Router<Text>) {
  router.read("GET /support/:subscriber", show_household)
  router.write("PUT /support/:subscriber/home", set_home)
  router.write("PUT /support/:subscriber/places/:number", set_place)
  router.write("DELETE /support/:subscriber/places/:number", remove_place)
  router.write("PUT /support/:subscriber/devices/:id/exception", grant_exception)
  router.write("DELETE /support/:subscriber/devices/:id/exception", revoke_exception)
}

fn show_household(staff: Staff<Text>, request: Request, subscriber: Str) -> HouseholdView {
  (case, now) = (access.for_support(database.members(), staff, subscriber), Clock.now())
  database.read(request, state => replies.household_page(state, case, now))
}

fn set_home(staff: Staff<Text>, request: Request, subscriber: Str, new: NewHome) -> Response {
  database.write(request, staff, (state, tx) => {
    case = access.for_supports_change(tx, staff, subscriber)
    case.change(edit state, tx.now, household => household.set_home_by_support(new.network, tx.now))
    http.empty(204)
  })
}

fn set_place(
  staff: Staff<Text>,
  request: Request,
  subscriber: Str,
  number: PlaceNumber,
  new: NewPlace,
) -> Response {
  database.write(request, staff, (state, tx) => {
    place = new.place()
    case = access.for_supports_change(tx, staff, subscriber)
    case.change(
      edit state,
      tx.now,
      household => household.set_place_by_support(number, place, tx.now),
    )
    http.empty(204)
  })
}

fn remove_place(
  staff: Staff<Text>,
  request: Request,
  subscriber: Str,
  number: PlaceNumber,
) -> Response {
  database.write(request, staff, (state, tx) => {
    case = access.for_supports_change(tx, staff, subscriber)
    case.change(edit state, tx.now, household => household.remove_place(number))
    http.empty(204)
  })
}

type ExceptionDays = Int where 1 <= it <= policy.max_exception_days
data NewException is Json { days: ExceptionDays, note: Note }

fn grant_exception(
  staff: Staff<Text>,
  request: Request,
  subscriber: Str,
  id: Str,
  new: NewException,
) -> Response {
  database.write(request, staff, (state, tx) => {
    exception = Exception { ends: tx.now + 24h * new.days, note: new.note, granted_by: tx.user_id }
    case = access.for_supports_change(tx, staff, subscriber)
    case.change(edit state, tx.now, household => household.grant_exception(id, exception))
    http.empty(204)
  })
}

fn revoke_exception(staff: Staff<Text>, request: Request, subscriber: Str, id: Str) -> Response {
  database.write(request, staff, (state, tx) => {
    case = access.for_supports_change(tx, staff, subscriber)
    case.change(edit state, tx.now, household => household.revoke_exception(id, tx.now))
    http.empty(204)
  })
}
