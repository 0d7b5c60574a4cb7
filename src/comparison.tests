// Takes the same steps in the plain model and in the real thing, and compares all that they say.
import json
import time
import ./model {
  Answer, Chosen, Days, DeviceRow, Gadget, Left, Model, NetworkRow, Page, Place, PlaceRow, Request,
  Show,
}

// One household that has a device for each `Gadget`, with every `Show` on air.
pub trait Subject {
  answer(edit self, request: Request) -> Answer
  page_json(edit self) -> Text
  pass_hours(edit self, hours: Int)
}

// A test's clock starts at 09:00 on 2027-03-01.
pub const first_hour = 501_081

pub type Hours = Int where 1 <= it <= 24
pub type Months = Int where 1 <= it <= 12

pub type Step =
  | watch(Gadget, Place, Show?)
  | send(Request)
  | stay(List<Gadget>, Place, Days)  // They all watch there on each of these days.
  | wait(Hours)
  | rest(Days)
  | leave(Months)

pub type Steps = List<Step> where it.size <= 24

pub fn compare<S: Subject>(edit real: S, steps: [Step]) {
  var model = Model.new(first_hour)
  for step in steps {
    match step {
      :watch(gadget, place, show) => send(edit real, edit model, :watch(gadget, place, show))
      :send(request) => send(edit real, edit model, request)
      :stay(gadgets, place, days) => for _ in 0..days {
        pass_hours(edit real, edit model, 24)
        for gadget in Gadget.all {
          if gadgets.has(gadget) { send(edit real, edit model, :watch(gadget, place, none)) }
        }
      }
      :wait(hours) => pass_hours(edit real, edit model, hours)
      :rest(days) => pass_hours(edit real, edit model, 24 * days)
      :leave(months) => pass_hours(edit real, edit model, 24 * 30 * months)
    }

    expect page_of(real.page_json()) == model.page()
    for gadget in Gadget.all { send(edit real, edit model, :check(gadget)) }
  }
}

fn send<S: Subject>(edit real: S, edit model: Model, request: Request) {
  expect real.answer(request) == model.answer(request)
}

fn pass_hours<S: Subject>(edit real: S, edit model: Model, hours: Int) {
  real.pass_hours(hours)
  model.pass_hours(hours)
}

fn page_of(text: Str) -> Page {
  doc = json.parse(text)
  var devices = List<DeviceRow>(), networks = List<NetworkRow>()
  for gadget in Gadget.all {
    for device in doc.at("devices").items() {
      if device.at("name").text() == gadget.name { devices.push(device_row_of(device)) }
    }
  }

  for it in doc.at("networks").items() {
    networks.push(NetworkRow {
      network: it.at("network").text(),
      days: it.at("days").int(),
      shared_days: it.at("shared_days").int(),
    })
  }

  var places = List<PlaceRow>()
  for it in doc.at("places").items() {
    var kept: Gadget? = none
    for device in doc.at("devices").items() {
      if it.at("device").opt_text() == device.at("id").text() {
        kept = Gadget.from_name(device.at("name").text())
      }
    }

    expect (kept is none) == (it.at("device").json() == "null")
    places.push(PlaceRow { number: it.at("number").int(), network: it.at("network").text(), kept })
  }

  home = doc.at("home")
  Page {
    home: if hour_of(home.at("since")) is some(since) {
      Chosen { network: home.at("network").text(), since, source: home.at("source").text() }
    } else {
      none
    },
    previous: if hour_of(home.at("previous").at("until")) is some(until) {
      (home.at("previous").at("network").text(), until)
    } else {
      none
    },
    devices,
    networks: networks.sorted_by(it => it.network[..]),
    passes: left_of(doc.at("passes")),
    corrections: left_of(doc.at("corrections")),
    places,
    place_changes: left_of(doc.at("place_changes")),
  }
}

fn device_row_of(device: json.Node) -> DeviceRow {
  DeviceRow {
    status: device.at("status").text(),
    reason: device.at("reason").text(),
    last_report: if hour_of(device.at("last_reported_at")) is some(at) {
      (device.at("last_network").text(), at)
    } else {
      none
    },
    pass_ends: hour_of(device.at("pass_ends_at")),
    exception_ends: hour_of(device.at("exception").at("ends_at")),
    is_live: device.at("live_event").opt_text() is not none,
    member_until: hour_of(device.at("member_until")),
  }
}

fn left_of(allowance: json.Node) -> Left {
  Left { left: allowance.at("left").int(), next_at: hour_of(allowance.at("next_at")) }
}

// A server's requests take a little time, so its times are just after the model's.
fn hour_of(moment: json.Node) -> Int? {
  text = try moment.as_text()
  (time.parse(text) else panic("that isn't a time")).seconds() / 3600
}

// The phone moves the home to the flat, while the TV and the tablet stay at the house.
pub fn wrong_move() -> List<Step> { [:stay(Gadget.all, :house, 3), :stay([:phone], :flat, 21)] }

// The flat is a second place. The phone has been there, and the tablet, which has never been home,
// is kept there.
pub fn second_place() -> List<Step> {
  [
    :stay([:tv, :phone], :house, 3),
    :stay([:phone, :tablet], :flat, 1),
    :send(:name_place(:subscriber, 1, :flat, :tablet)),
  ]
}

// The tablet is watching at the second place, and has a new pass that it doesn't need there.
pub fn spare_pass() -> List<Step> { second_place() + [:wait(2), :send(:give_pass(:tablet))] }

// The phone and the TV are watching the final at the hotel, and their short trip has just ended.
pub fn late_final() -> List<Step> {
  [
    :stay([:tv, :phone], :house, 3),
    :rest(2),
    :wait(14),
    :watch(:phone, :hotel, :final),
    :watch(:tv, :hotel, :final),
    :wait(1),
  ]
}

// Generated steps seldom reach a limit or land on a deadline, so these do.
pub fn long_stories() -> List<List<Step>> {
  settle: List<Step> = [:stay([:tv, :phone], :house, 3)]
  var ten_trips = copy settle
  for _ in 0..11 {
    ten_trips += [:watch(:phone, :house, none), :rest(3), :watch(:phone, :hotel, none), :rest(21)]
  }

  [
    // A pass ends during the final, which then ends and is shown again.
    settle + [
      :rest(3),
      :watch(:phone, :hotel, :final),
      :rest(20),
      :wait(23),
      :wait(1),
      :watch(:phone, :flat, :final),
      :watch(:phone, :flat, :derby),
      :send(:toggle(:final)),
      :watch(:phone, :flat, :final),
      :send(:toggle(:final)),
      :watch(:phone, :flat, :final),
    ],
    // The passes run out, and the first comes back after exactly 365 days.
    ten_trips + [
      :send(:give_pass(:tablet)),
      :leave(3),
      :rest(10),
      :watch(:phone, :house, none),
      :rest(3),
      :wait(23),
      :watch(:phone, :hotel, none),
      :wait(1),
      :watch(:phone, :hotel, none),
    ],
    // So do the corrections, and support steps in.
    settle + [
      :watch(:tablet, :flat, none),
      :send(:correct(:flat)),
      :wait(5),
      :send(:correct(:house)),
      :send(:correct(:flat)),
      :send(:set_home(:flat)),
      :leave(12),
      :rest(4),
      :wait(18),
      :send(:correct(:house)),
      :wait(1),
      :send(:correct(:house)),
    ],
    // A short trip ends at midnight, and an exception to the hour.
    settle + [
      :send(:grant(:tablet, 2)),
      :watch(:tablet, :hotel, none),
      :watch(:phone, :hotel, none),
      :rest(1),
      :wait(23),
      :watch(:tablet, :hotel, none),
      :wait(1),
      :watch(:phone, :hotel, none),
      :send(:revoke(:tablet)),
      :wait(14),
      :wait(1),
    ],
    // A report lasts 24 hours, even one that was refused, and a live event needs none until it
    // ends.
    settle + [
      :watch(:tv, :house, :final),
      :send(:grant(:tablet, 1)),
      :watch(:tablet, :hotel, none),
      :wait(23),
      :wait(2),
      :watch(:tablet, :hotel, none),
      :wait(23),
      :wait(2),
      :send(:toggle(:final)),
    ],
    // The only device at home is replaced, while another has long been away.
    settle + [
      :stay([:phone], :flat, 19),
      :watch(:tv, :house, none),
      :send(:replace(:tv)),
      :stay([:phone], :flat, 21),
    ],
    // The phone visits the tablet, which has never been home, and in the end stays there.
    settle + [
      :stay([:phone, :tablet], :flat, 7),
      :stay([:tablet], :flat, 14),
      :stay([:phone, :tablet], :flat, 6),
      :stay([:phone], :flat, 1),
    ],
    // The family moves while the tablet watches the final at the old home.
    settle
      + [:watch(:tablet, :house, :final), :stay([:tv, :phone], :flat, 21), :send(:stop(:tablet))],
    // The TV takes the home back in the last hour, and the phone can't undo that.
    wrong_move() + [
      :leave(2),
      :rest(29),
      :wait(23),
      :watch(:phone, :flat, :final),
      :watch(:tv, :house, none),
      :watch(:phone, :flat, none),
    ],
    // It's an hour too late.
    wrong_move() + [:leave(3), :watch(:tv, :house, none)],
    // The home moves on, and only the latest move can be taken back.
    wrong_move() + [
      :watch(:tablet, :flat, none),
      :stay([:phone], :hotel, 21),
      :watch(:tv, :house, none),
      :watch(:tablet, :flat, none),
    ],
    // The subscriber confirms the move, or support does.
    wrong_move() + [:wait(1), :send(:correct(:flat)), :watch(:tv, :house, none)],
    wrong_move() + [:wait(1), :send(:set_home(:flat)), :watch(:tv, :house, none)],
    // A correction that's refused confirms nothing.
    wrong_move() + [:send(:correct(:hotel)), :watch(:tv, :house, none)],
    // The page shows the old home, though no device stayed there.
    settle + [:stay([:tv, :phone], :flat, 21), :leave(2), :rest(29), :wait(23), :wait(1)],
    // A new TV hasn't stayed behind, and support's choice can't be taken back.
    wrong_move() + [
      :send(:replace(:tv)),
      :watch(:tv, :house, none),
      :watch(:phone, :hotel, none),
      :send(:set_home(:hotel)),
      :watch(:tablet, :house, none),
    ],
    // A membership ends at midnight, long after the evidence for it has been forgotten.
    settle + [:leave(3), :watch(:tablet, :hotel, none), :rest(29), :wait(14), :wait(1)],
    // A member's visit runs out at midnight, and later so does the visitor's membership.
    second_place() + [
      :stay([:tablet], :flat, 13),
      :wait(14),
      :wait(1),
      :leave(3),
      :stay([:phone, :tablet], :flat, 14),
      :wait(23),
      :wait(1),
    ],
    // The place changes run out, support steps in, and the first comes back after exactly 365 days.
    second_place() + [
      :wait(1),
      :watch(:tv, :hotel, none),
      :send(:name_place(:subscriber, 2, :hotel, :tablet)),
      :send(:delete_place(:support, 1)),
      :send(:name_place(:subscriber, 1, :flat, none)),
      :send(:delete_place(:subscriber, 1)),
      :send(:name_place(:support, 1, :flat, :tv)),
      :send(:name_place(:subscriber, 1, :flat, :phone)),
      :send(:replace(:phone)),
      :send(:delete_place(:subscriber, 2)),
      :leave(12),
      :rest(4),
      :wait(22),
      :send(:name_place(:subscriber, 2, :hotel, none)),
      :wait(1),
      :send(:name_place(:subscriber, 2, :hotel, none)),
    ],
    // The family moves to its second place, and support has to make it the home.
    second_place() + [:stay(Gadget.all, :flat, 30), :send(:set_home(:flat))],
    // Support names the old home, which confirms the move.
    wrong_move() + [:send(:name_place(:support, 2, :house, none)), :watch(:tv, :house, none)],
    // A pass is taken back in its last hour, and then one is an hour too late.
    spare_pass() + [
      :wait(23),
      :send(:take_back_pass(:tablet)),
      :send(:give_pass(:tablet)),
      :wait(24),
      :send(:take_back_pass(:tablet)),
    ],
    // The tablet needs its pass while another device has a turn at being kept.
    spare_pass() + [
      :send(:name_place(:subscriber, 1, :flat, :tv)),
      :wait(5),
      :send(:name_place(:subscriber, 1, :flat, :tablet)),
      :send(:take_back_pass(:tablet)),
    ],
    // It doesn't if its report has run out first.
    spare_pass() + [:wait(22), :send(:delete_place(:support, 1)), :send(:take_back_pass(:tablet))],
    // Nor does it during the final, which goes on, but it does once that's over.
    spare_pass() + [
      :watch(:tablet, :flat, :final),
      :send(:delete_place(:subscriber, 1)),
      :send(:take_back_pass(:tablet)),
      :send(:give_pass(:tablet)),
      :send(:toggle(:final)),
      :send(:take_back_pass(:tablet)),
    ],
    // A rejoin is free, with a pass or without, but not after stopping, or for a new showing.
    late_final() + [
      :send(:give_pass(:tv)),
      :watch(:tv, :flat, :final),
      :watch(:phone, :flat, :final),
      :send(:take_back_pass(:tv)),
      :send(:stop(:tv)),
      :watch(:tv, :flat, :final),
      :send(:toggle(:final)),
      :send(:toggle(:final)),
      :watch(:phone, :flat, :final),
    ],
  ]
}
