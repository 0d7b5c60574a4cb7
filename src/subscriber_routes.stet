// What a subscriber can do with their own household.
import json { Json }
import server/account
import server/api_keys
import server/http { Created, Reply, Request, Response, SignedIn }
import server/members
import server/verbs { Verbs }
import ./access
import ./household { DeviceName }
import ./refusals
import ./state { database }

pub fn add_routes(edit router: http.Router<Text>) {
  router.with(members.slow, group => group.write("POST /devices", add_device))
}

data NewDevice is Json { name: DeviceName, password: account.Password? = none }
data AddedDevice is Json { id: Text, name: Text }

// A device signs in with a key of its own, whose id is the device's id and whose team is the
// household. The key outlasts this session, so an old session has to send the password.
fn add_device(caller: SignedIn<Text>, request: Request, new: NewDevice) -> Response {
  api_keys.create(
    request,
    caller,
    new.password,
    new.name,
    database,
    password_grace: 10m,
    rights: :team(caller.id),
    (state, tx, key) => {
      owner = access.for_owners_change(tx)
      var household = owner.household(state)
      household.add_device(key.id, new.name) catch e { fail refusals.to_error(e) }
      owner.save(edit state, household)
      Created(AddedDevice { id: key.id, name: new.name }).respond()
    },
  )
}
