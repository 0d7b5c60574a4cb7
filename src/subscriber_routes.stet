// What a subscriber can do with their own household.
import json { Json }
import server/account
import server/api_keys
import server/http { Created, Reply, Request, Response, SignedIn }
import server/members
import server/verbs { Verbs }
import ./access
import ./device { DeviceName }
import ./places { PlaceNumber }
import ./replies
import ./request_bodies { NewHome, NewPlace }
import ./state { database }
import ./views { HouseholdView }

pub fn add_routes(edit router: http.Router<Text>) {
  router.read("GET /household", show_household)
  router.write("PUT /household/home", correct_home)
  router.write("PUT /household/places/:number", set_place)
  router.write("DELETE /household/places/:number", remove_place)
  router.with(members.slow, group => group.write("POST /devices", add_device))
  router.write("DELETE /devices/:id", remove_device)
  router.write("POST /devices/:id/pass", give_pass)
  router.write("DELETE /devices/:id/pass", take_back_pass)
}

fn show_household(caller: SignedIn<Text>, request: Request) -> HouseholdView {
  now = Clock.now()
  database.read(request, state => replies.household_page(state, access.for_owner(caller), now))
}

fn correct_home(caller: SignedIn<Text>, request: Request, new: NewHome) -> Response {
  access.limit_changes(caller)
  database.write(request, caller, (state, tx) => {
    access.for_owners_change(tx)
      .change(edit state, tx.now, household => household.correct_home(new.network, tx.now))
    http.empty(204)
  })
}

fn set_place(
  caller: SignedIn<Text>,
  request: Request,
  number: PlaceNumber,
  new: NewPlace,
) -> Response {
  access.limit_changes(caller)
  database.write(request, caller, (state, tx) => {
    place = new.place()
    access.for_owners_change(tx)
      .change(edit state, tx.now, household => household.set_place(number, place, tx.now))
    http.empty(204)
  })
}

fn remove_place(caller: SignedIn<Text>, request: Request, number: PlaceNumber) -> Response {
  database.write(request, caller, (state, tx) => {
    access.for_owners_change(tx)
      .change(edit state, tx.now, household => household.remove_place(number))
    http.empty(204)
  })
}

data NewDevice is Json { name: DeviceName, password: account.Password? = none }
data AddedDevice is Json { id: Text, name: Text }

// A device signs in with a key of its own, whose id is the device's id and whose team is the
// household. The key outlasts this session, so an old session has to send the password.
fn add_device(caller: SignedIn<Text>, request: Request, new: NewDevice) -> Response {
  access.limit_changes(caller)
  api_keys.create(
    request,
    caller,
    new.password,
    new.name,
    database,
    password_grace: 10m,
    rights: :team(caller.id),
    (state, tx, key) => {
      access.for_owners_change(tx)
        .change(edit state, tx.now, household => household.add_device(key.id, new.name))
      Created(AddedDevice { id: key.id, name: new.name }).respond()
    },
  )
}

fn remove_device(caller: SignedIn<Text>, request: Request, id: Str) -> Response {
  database.write(request, caller, (state, tx) => {
    tx.allow_when_full()
    access.for_owners_change(tx)
      .change(edit state, tx.now, household => household.remove_device(id))
    api_keys.revoke(edit tx, :team(tx.user_id), id)
    http.empty(204)
  })
}

fn give_pass(caller: SignedIn<Text>, request: Request, id: Str) -> Response {
  database.write(request, caller, (state, tx) => {
    access.for_owners_change(tx)
      .change(edit state, tx.now, household => household.issue_pass(id, tx.now))
    http.empty(204)
  })
}

fn take_back_pass(caller: SignedIn<Text>, request: Request, id: Str) -> Response {
  access.limit_changes(caller)
  database.write(request, caller, (state, tx) => {
    access.for_owners_change(tx)
      .change(edit state, tx.now, household => household.take_back_pass(id, tx.now))
    http.empty(204)
  })
}
