// Steps for src/comparison.tests that are written by hand.
import ./comparison { Step }
import ./model { Gadget }

// ## Beginnings

fn settled() -> List<Step> { [:stay([:tv, :phone], :house, 3)] }

// There's no pass left for the last one.
fn eleven_trips() -> List<Step> {
  var steps = settled()
  for _ in 0..11 {
    steps += [:watch(:phone, :house, none), :rest(3), :watch(:phone, :hotel, none), :rest(21)]
  }

  steps
}

// The phone moves the home to the flat, while the TV and the tablet stay at the house.
pub fn wrong_move() -> List<Step> { [:stay(Gadget.all, :house, 3), :stay([:phone], :flat, 21)] }

// The flat is a second place. The phone has been there, and the tablet, which has never been home,
// is kept there.
pub fn second_place() -> List<Step> {
  [
    :stay([:tv, :phone], :house, 3),
    :stay([:phone, :tablet], :flat, 1),
    :send(:name_place(:subscriber, 1, :flat, :tablet)),
  ]
}

// The tablet is watching at the second place, and has a new pass that it doesn't need there.
pub fn spare_pass() -> List<Step> { second_place() + [:wait(2), :send(:give_pass(:tablet))] }

// The phone and the TV are watching the final at the hotel, and their short trip has just ended.
pub fn late_final() -> List<Step> {
  [
    :stay([:tv, :phone], :house, 3),
    :rest(2),
    :wait(14),
    :watch(:phone, :hotel, :final),
    :watch(:tv, :hotel, :final),
    :wait(1),
  ]
}

// ## Whole stories

// Generated steps seldom reach a limit or land on a deadline, so these do.
pub type Story =
  | pass_ends_in_final
  | passes_run_out
  | corrections_run_out
  | trip_and_exception_end
  | report_runs_out
  | only_device_replaced
  | visit_becomes_move
  | move_during_final
  | move_taken_back_in_time
  | move_taken_back_too_late
  | two_moves
  | subscriber_confirms_move
  | support_confirms_move
  | refused_correction
  | nobody_stays_behind
  | new_tv_at_old_home
  | membership_ends
  | visit_runs_out
  | place_changes_run_out
  | move_to_second_place
  | old_home_named
  | pass_taken_back_at_deadline
  | pass_needed_while_not_kept
  | pass_spared_by_old_report
  | pass_spared_by_final
  | free_rejoin

pub fn Story.steps(self) -> List<Step> {
  match self {
    // A pass ends during the final, which then ends and is shown again.
    :pass_ends_in_final => settled() + [
      :rest(3),
      :watch(:phone, :hotel, :final),
      :rest(20),
      :wait(23),
      :wait(1),
      :watch(:phone, :flat, :final),
      :watch(:phone, :flat, :derby),
      :send(:toggle(:final)),
      :watch(:phone, :flat, :final),
      :send(:toggle(:final)),
      :watch(:phone, :flat, :final),
    ]
    // The passes run out, and the first comes back after exactly 365 days.
    :passes_run_out => eleven_trips() + [
      :send(:give_pass(:tablet)),
      :leave(3),
      :rest(10),
      :watch(:phone, :house, none),
      :rest(3),
      :wait(23),
      :watch(:phone, :hotel, none),
      :wait(1),
      :watch(:phone, :hotel, none),
    ]
    // The corrections run out, and support steps in.
    :corrections_run_out => settled() + [
      :watch(:tablet, :flat, none),
      :send(:correct(:flat)),
      :wait(5),
      :send(:correct(:house)),
      :send(:correct(:flat)),
      :send(:set_home(:flat)),
      :leave(12),
      :rest(4),
      :wait(18),
      :send(:correct(:house)),
      :wait(1),
      :send(:correct(:house)),
    ]
    // A short trip ends at midnight, and an exception to the hour.
    :trip_and_exception_end => settled() + [
      :send(:grant(:tablet, 2)),
      :watch(:tablet, :hotel, none),
      :watch(:phone, :hotel, none),
      :rest(1),
      :wait(23),
      :watch(:tablet, :hotel, none),
      :wait(1),
      :watch(:phone, :hotel, none),
      :send(:revoke(:tablet)),
      :wait(14),
      :wait(1),
    ]
    // A report lasts 24 hours, even one that was refused, and a live event needs none until it
    // ends.
    :report_runs_out => settled() + [
      :watch(:tv, :house, :final),
      :send(:grant(:tablet, 1)),
      :watch(:tablet, :hotel, none),
      :wait(23),
      :wait(2),
      :watch(:tablet, :hotel, none),
      :wait(23),
      :wait(2),
      :send(:toggle(:final)),
    ]
    // The only device at home is replaced, while another has long been away.
    :only_device_replaced => settled() + [
      :stay([:phone], :flat, 19),
      :watch(:tv, :house, none),
      :send(:replace(:tv)),
      :stay([:phone], :flat, 21),
    ]
    // The phone visits the tablet, which has never been home, and in the end stays there.
    :visit_becomes_move => settled() + [
      :stay([:phone, :tablet], :flat, 7),
      :stay([:tablet], :flat, 14),
      :stay([:phone, :tablet], :flat, 6),
      :stay([:phone], :flat, 1),
    ]
    // The family moves while the tablet watches the final at the old home.
    :move_during_final => settled()
      + [:watch(:tablet, :house, :final), :stay([:tv, :phone], :flat, 21), :send(:stop(:tablet))]
    // The TV takes the home back in the last hour, and the phone can't undo that.
    :move_taken_back_in_time => wrong_move() + [
      :leave(2),
      :rest(29),
      :wait(23),
      :watch(:phone, :flat, :final),
      :watch(:tv, :house, none),
      :watch(:phone, :flat, none),
    ]
    // It's an hour too late.
    :move_taken_back_too_late => wrong_move() + [:leave(3), :watch(:tv, :house, none)]
    // The home moves on, and only the latest move can be taken back.
    :two_moves => wrong_move() + [
      :watch(:tablet, :flat, none),
      :stay([:phone], :hotel, 21),
      :watch(:tv, :house, none),
      :watch(:tablet, :flat, none),
    ]
    // The subscriber confirms the move, or support does.
    :subscriber_confirms_move =>
      wrong_move() + [:wait(1), :send(:correct(:flat)), :watch(:tv, :house, none)]
    :support_confirms_move =>
      wrong_move() + [:wait(1), :send(:set_home(:flat)), :watch(:tv, :house, none)]
    // A correction that's refused confirms nothing.
    :refused_correction => wrong_move() + [:send(:correct(:hotel)), :watch(:tv, :house, none)]
    // The page shows the old home, though no device stayed there.
    :nobody_stays_behind =>
      settled() + [:stay([:tv, :phone], :flat, 21), :leave(2), :rest(29), :wait(23), :wait(1)]
    // A new TV hasn't stayed behind, and support's choice can't be taken back.
    :new_tv_at_old_home => wrong_move() + [
      :send(:replace(:tv)),
      :watch(:tv, :house, none),
      :watch(:phone, :hotel, none),
      :send(:set_home(:hotel)),
      :watch(:tablet, :house, none),
    ]
    // A membership ends at midnight, long after the evidence for it has been forgotten.
    :membership_ends =>
      settled() + [:leave(3), :watch(:tablet, :hotel, none), :rest(29), :wait(14), :wait(1)]
    // A member's visit runs out at midnight, and later so does the visitor's membership.
    :visit_runs_out => second_place() + [
      :stay([:tablet], :flat, 13),
      :wait(14),
      :wait(1),
      :leave(3),
      :stay([:phone, :tablet], :flat, 14),
      :wait(23),
      :wait(1),
    ]
    // The place changes run out, support steps in, and the first comes back after exactly 365 days.
    :place_changes_run_out => second_place() + [
      :wait(1),
      :watch(:tv, :hotel, none),
      :send(:name_place(:subscriber, 2, :hotel, :tablet)),
      :send(:delete_place(:support, 1)),
      :send(:name_place(:subscriber, 1, :flat, none)),
      :send(:delete_place(:subscriber, 1)),
      :send(:name_place(:support, 1, :flat, :tv)),
      :send(:name_place(:subscriber, 1, :flat, :phone)),
      :send(:replace(:phone)),
      :send(:delete_place(:subscriber, 2)),
      :leave(12),
      :rest(4),
      :wait(22),
      :send(:name_place(:subscriber, 2, :hotel, none)),
      :wait(1),
      :send(:name_place(:subscriber, 2, :hotel, none)),
    ]
    // The family moves to its second place, and support has to make it the home.
    :move_to_second_place =>
      second_place() + [:stay(Gadget.all, :flat, 30), :send(:set_home(:flat))]
    // Support names the old home, which confirms the move.
    :old_home_named =>
      wrong_move() + [:send(:name_place(:support, 2, :house, none)), :watch(:tv, :house, none)]
    // A pass is taken back in its last hour, and then one is an hour too late.
    :pass_taken_back_at_deadline => spare_pass() + [
      :wait(23),
      :send(:take_back_pass(:tablet)),
      :send(:give_pass(:tablet)),
      :wait(24),
      :send(:take_back_pass(:tablet)),
    ]
    // The tablet needs its pass while another device has a turn at being kept.
    :pass_needed_while_not_kept => spare_pass() + [
      :send(:name_place(:subscriber, 1, :flat, :tv)),
      :wait(5),
      :send(:name_place(:subscriber, 1, :flat, :tablet)),
      :send(:take_back_pass(:tablet)),
    ]
    // The tablet doesn't need its pass if its report has run out first.
    :pass_spared_by_old_report =>
      spare_pass() + [:wait(22), :send(:delete_place(:support, 1)), :send(:take_back_pass(:tablet))]
    // Nor does it during the final, which goes on, but it does once that's over.
    :pass_spared_by_final => spare_pass() + [
      :watch(:tablet, :flat, :final),
      :send(:delete_place(:subscriber, 1)),
      :send(:take_back_pass(:tablet)),
      :send(:give_pass(:tablet)),
      :send(:toggle(:final)),
      :send(:take_back_pass(:tablet)),
    ]
    // A rejoin is free, with a pass or without, but not after stopping, or for a new showing.
    :free_rejoin => late_final() + [
      :send(:give_pass(:tv)),
      :watch(:tv, :flat, :final),
      :watch(:phone, :flat, :final),
      :send(:take_back_pass(:tv)),
      :send(:stop(:tv)),
      :watch(:tv, :flat, :final),
      :send(:toggle(:final)),
      :send(:toggle(:final)),
      :watch(:phone, :flat, :final),
    ]
  }
}
