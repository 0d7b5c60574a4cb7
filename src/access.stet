// Who may reach which household. Handlers get at one only through these functions.
import server/private_rows { Private, Reader }
import server/saved_state { Tx }
import ./household { Household }
import ./state { State }

// The right to work with one household.
pub check Access { reader: Reader }

// The household of the subscriber that a change is made for.
pub fn for_owners_change(tx: Tx) -> Access {
  claim result.reader.owner == tx.user_id

  Access { reader: private_rows.read_as(tx.user_id) }
}

pub fn Access.household(self, state: State) -> Household {
  stored = state.households.get(@reader.owner) else return Household.new()
  stored.read(@reader) else panic("a household is stored under its subscriber's id")
}

pub fn Access.save(self, edit state: State, take household: Household) {
  state.households.put(@reader.owner, Private(@reader.owner, household))
}
