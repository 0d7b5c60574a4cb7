// The stored data, and the rules that every change to it has to follow.
import server/api_keys
import server/private_rows { Private }
import server/saved_state { Tx }
import server/store
import ./change_rules { Change }
import ./household { Household }
import ./roles
import ./schedule { Schedule }

pub type State {
  // By the subscriber's member id. There's no row until the first change.
  pub households: store.Table<Text, Private<Household>> = store.Table(),
  pub on_air: Schedule = store.Table(),
}

pub State is store.Tables

pub const database = saved_state.Database<State>.new()

// Deletes a removed member's household. The library calls it as that member.
pub fn State.remove_member(edit self, edit tx: Tx, member_id: Str) {
  State { households: _, on_air: _ } = self  // A new table won't compile until it's listed here.
  @households.remove(tx.user_id)
  api_keys.revoke_team_keys(edit tx, member_id)
}

pub State is saved_state.Stored {
  keeps_members = true

  // This runs after every change, whichever route made it. If a rule is broken, nothing is saved.
  fn rules(before: State, after: State, edit tx: Tx) {
    State { households, on_air } = after  // A new table won't compile until it's listed here.

    true_owner =
      households.all_changes(before.households, (id, _, row) => row is none or row?.owner == id)
    kept_true_owner = tx.keeps_rule("a household belongs to its subscriber", true_owner)
    proved require kept_true_owner

    by_insider = each_change(before, after, tx, change => change.is_by_insider())
    kept_by_insider =
      tx.keeps_rule("only its subscriber, its devices and staff can change a household", by_insider)
    proved require kept_by_insider

    by_owner = each_change(before, after, tx, change => change.only_owner_adds_and_removes())
    kept_by_owner = tx.keeps_rule("only its subscriber can add or remove a device", by_owner)
    proved require kept_by_owner

    uninterrupted =
      each_change(before, after, tx, change => change.only_a_device_changes_its_playback())
    kept_uninterrupted = tx.keeps_rule("only a device can change what it's watching", uninterrupted)
    proved require kept_uninterrupted

    counted = each_change(
      before,
      after,
      tx,
      change => change.each_new_pass_is_counted() or change.owner_takes_back_one_pass(),
    )
    kept_counted =
      tx.keeps_rule("each pass is counted, unless its subscriber takes it back unused", counted)
    proved require kept_counted

    for_a_reason = each_change(before, after, tx, change => change.home_changes_for_a_reason())
    kept_for_a_reason =
      tx.keeps_rule("only a report, a correction or support can change the home", for_a_reason)
    proved require kept_for_a_reason

    spent = each_change(before, after, tx, change => change.corrections_stay_spent())
    kept_spent =
      tx.keeps_rule("only its subscriber can use a correction, and none is given back", spent)
    proved require kept_spent

    by_people = each_change(before, after, tx, change => change.only_people_change_places())
    kept_by_people = tx.keeps_rule("only its subscriber and staff can change a place", by_people)
    proved require kept_by_people

    paid_for = each_change(before, after, tx, change => change.each_place_change_is_counted())
    kept_paid_for = tx.keeps_rule("each place change is counted, and none is given back", paid_for)
    proved require kept_paid_for

    by_support = each_change(before, after, tx, change => change.only_support_changes_exceptions())
    kept_by_support =
      tx.keeps_rule("only staff can change an exception, and not their own", by_support)
    proved require kept_by_support

    by_staff = on_air.all_changes(before.on_air, (_, _, _) => tx.role >= roles.support)
    kept_by_staff = tx.keeps_rule("only staff can start or end a live event", by_staff)
    proved require kept_by_staff
  }
}

// Returns whether `rule` holds of every household that changed. A missing row is an empty
// household.
fn each_change(before: State, after: State, tx: Tx, rule: fn(Change) -> Bool) -> Bool {
  empty = Household.new()
  after.households.all_changes(before.households, (id, old_row, new_row) => {
    reader = private_rows.read_as(id)
    rule(Change {
      before: old_row?.read(reader) else empty,
      after: new_row?.read(reader) else empty,
      is_deletion: new_row is none,
      is_by_owner: tx.user_id == id,
      is_by_staff: tx.role >= roles.support,
      device: roles.device_of(tx.user_id),
    })
  })
}
