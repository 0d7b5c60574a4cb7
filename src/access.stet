// Who may reach which household. Handlers get at one only through these functions.
import error
import server/api_keys
import server/http
import server/members { Members }
import server/private_rows { Private, Reader }
import server/rate
import server/saved_state { Tx }
import ./household { Household, Refusal }
import ./refusals
import ./roles
import ./schedule { Schedule }
import ./state { State }

// The right to work with one household.
pub check Access { reader: Reader }

// The signed-in subscriber's household.
pub fn for_owner(caller: http.SignedIn<Text>) -> Access {
  claim result.reader.owner == caller.id

  Access { reader: private_rows.read_as(caller.id) }
}

// The household of the subscriber that a change is made for.
pub fn for_owners_change(tx: Tx) -> Access {
  claim result.reader.owner == tx.user_id

  Access { reader: private_rows.read_as(tx.user_id) }
}

// The household of the device that's calling, and the device's id.
pub fn for_device(all: Members, caller: http.SignedIn<Text>) -> (Access, Text) {
  (Access { reader: private_rows.read_as(subscriber_of(all, caller)) }, device_id(caller.id))
}

// The same, for the device that a change is made for.
pub fn for_devices_change(tx: Tx, caller: http.SignedIn<Text>) -> (Access, Text) {
  claim if succeeds { roles.device_of(tx.user_id) == result.1 }

  (
    Access { reader: private_rows.read_as(subscriber_of(tx.members, caller)) },
    device_id(tx.user_id),
  )
}

// A removed subscriber's keys are revoked in the background, so this checks that the subscriber is
// still there.
fn subscriber_of(all: Members, device: http.SignedIn<Text>) -> Text {
  subscriber = api_keys.team_of(all, device) else fail error.new(401, code: "bad_key")
  if all.get(subscriber) is none { fail error.new(401, code: "bad_key") }
  subscriber
}

fn device_id(user_id: Str) -> Str { roles.device_of(user_id) else panic("only a key has a team") }

// The household of the subscriber with this name.
pub fn for_support(all: Members, staff: http.Staff<Text>, name: Str) -> Access {
  claim if succeeds { result.reader.owner != staff.id }

  Access { reader: private_rows.read_as(someone_else(all, staff.id, name)) }
}

// The same, for the member of staff that a change is made for.
pub fn for_supports_change(tx: Tx, _: http.Staff<Text>, name: Str) -> Access {
  claim if succeeds { result.reader.owner != tx.user_id }

  Access { reader: private_rows.read_as(someone_else(tx.members, tx.user_id, name)) }
}

// Staff can't be their own support.
fn someone_else(all: Members, staff_id: Str, name: Str) -> Text {
  subscriber = all.any_by_name(name) else fail error.not_found("There's no such subscriber.")
  if subscriber.id == staff_id {
    fail error.forbidden("Ask a colleague about your own household.")
  }

  subscriber.id
}

pub fn Access.subscriber(self) -> Str { @reader.owner }

pub fn Access.household(self, state: State) -> Household {
  stored = state.households.get(@reader.owner) else return Household.new()
  stored.read(@reader) else panic("a household is stored under its subscriber's id")
}

// Marks the passes that devices have needed in order to go on watching, and then calls `make_edit`.
// Saves both and returns its result, or saves neither if it's refused.
pub fn Access.change<T: Owned>(
  self,
  edit state: State,
  now: Moment,
  make_edit: fn(edit Household) -> T fails Refusal,
) -> T {
  var household = @household(state)
  spec stored = household
  mark_passes_in_use(edit household, state.on_air, now)
  spec marked = household
  outcome = make_edit(edit household) catch refusal { fail refusals.to_error(refusal) }
  proof marking_hides_no_change(stored, marked, household)
  state.households.put(@reader.owner, Private(@reader.owner, household))
  outcome
}

// This is here for its claims. The proofs of the store's rules get lost among those of the method.
fn mark_passes_in_use(edit household: Household, on_air: Schedule, now: Moment) {
  spec before = old household
  claim household.differs_only_in_pass_use(before)
  claim household.home == before.home and household.places == before.places
  claim household.passes.uses == before.passes.uses
  claim household.corrections.uses == before.corrections.uses
  claim household.place_changes.uses == before.place_changes.uses

  household.mark_passes_in_use(on_air, now)
}

// An edit starts from the marked household, and the store's rules compare it with the stored one.
proof fn marking_hides_no_change(stored: Household, marked: Household, edited: Household) {
  require marked.differs_only_in_pass_use(stored)
  claim edited.has_same_devices(marked) == edited.has_same_devices(stored)
  claim edited.has_same_playback(marked) == edited.has_same_playback(stored)
  claim edited.has_same_exceptions(marked) == edited.has_same_exceptions(stored)
  claim edited.new_passes(marked) == edited.new_passes(stored)
  claim if edited.has_one_pass_less(marked) { edited.has_one_pass_less(stored) }
  claim every id: Text {
    marked.devices.has(id) == stored.devices.has(id)
      and marked.playback_of(id) == stored.playback_of(id)
      and marked.exception_of(id) == stored.exception_of(id)
  }
}

const changes_per_caller = rate.Rate { name: "changes", n: 60, per: 1m }

// A change rewrites the household's whole row while other changes wait, so call this in any route
// that could succeed over and over. Each device has its own count, and can't use up another's.
pub fn limit_changes(caller: http.SignedIn<Text>) { rate.enforce(changes_per_caller, caller.id) }
