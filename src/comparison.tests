// Takes the same steps in the plain model and in the real thing, and compares all that they say.
import json
import time
import ./model {
  Answer, Chosen, Days, DeviceRow, Gadget, Left, Model, NetworkRow, Page, Place, PlaceRow, Request,
  Show,
}

// One household that has a device for each `Gadget`, with every `Show` on air.
pub trait Subject {
  answer(edit self, request: Request) -> Answer
  page_json(edit self) -> Text
  pass_hours(edit self, hours: Int)
}

// A test's clock starts at 09:00 on 2027-03-01.
pub const first_hour = 501_081

pub type Hours = Int where 1 <= it <= 24
pub type Months = Int where 1 <= it <= 12

pub type Step =
  | watch(Gadget, Place, Show?)
  | send(Request)
  | stay(List<Gadget>, Place, Days)  // They all watch there on each of these days.
  | wait(Hours)
  | rest(Days)
  | leave(Months)

pub type Steps = List<Step> where it.size <= 24

pub fn compare<S: Subject>(edit real: S, steps: [Step]) {
  var model = Model.new(first_hour)
  for step in steps {
    match step {
      :watch(gadget, place, show) => send(edit real, edit model, :watch(gadget, place, show))
      :send(request) => send(edit real, edit model, request)
      :stay(gadgets, place, days) => for _ in 0..days {
        pass_hours(edit real, edit model, 24)
        for gadget in Gadget.all {
          if gadgets.has(gadget) { send(edit real, edit model, :watch(gadget, place, none)) }
        }
      }
      :wait(hours) => pass_hours(edit real, edit model, hours)
      :rest(days) => pass_hours(edit real, edit model, 24 * days)
      :leave(months) => pass_hours(edit real, edit model, 24 * 30 * months)
    }

    expect page_of(real.page_json()) == model.page()
    for gadget in Gadget.all { send(edit real, edit model, :check(gadget)) }
  }
}

fn send<S: Subject>(edit real: S, edit model: Model, request: Request) {
  expect real.answer(request) == model.answer(request)
}

fn pass_hours<S: Subject>(edit real: S, edit model: Model, hours: Int) {
  real.pass_hours(hours)
  model.pass_hours(hours)
}

fn page_of(text: Str) -> Page {
  doc = json.parse(text)
  var devices = List<DeviceRow>(), networks = List<NetworkRow>()
  for gadget in Gadget.all {
    for device in doc.at("devices").items() {
      if device.at("name").text() == gadget.name { devices.push(device_row_of(device)) }
    }
  }

  for it in doc.at("networks").items() {
    networks.push(NetworkRow {
      network: it.at("network").text(),
      days: it.at("days").int(),
      shared_days: it.at("shared_days").int(),
    })
  }

  var places = List<PlaceRow>()
  for it in doc.at("places").items() {
    var kept: Gadget? = none
    for device in doc.at("devices").items() {
      if it.at("device").opt_text() == device.at("id").text() {
        kept = Gadget.from_name(device.at("name").text())
      }
    }

    expect (kept is none) == (it.at("device").json() == "null")
    places.push(PlaceRow { number: it.at("number").int(), network: it.at("network").text(), kept })
  }

  home = doc.at("home")
  Page {
    home: if hour_of(home.at("since")) is some(since) {
      Chosen { network: home.at("network").text(), since, source: home.at("source").text() }
    } else {
      none
    },
    previous: if hour_of(home.at("previous").at("until")) is some(until) {
      (home.at("previous").at("network").text(), until)
    } else {
      none
    },
    devices,
    networks: networks.sorted_by(it => it.network[..]),
    passes: left_of(doc.at("passes")),
    corrections: left_of(doc.at("corrections")),
    places,
    place_changes: left_of(doc.at("place_changes")),
  }
}

fn device_row_of(device: json.Node) -> DeviceRow {
  DeviceRow {
    status: device.at("status").text(),
    reason: device.at("reason").text(),
    last_report: if hour_of(device.at("last_reported_at")) is some(at) {
      (device.at("last_network").text(), at)
    } else {
      none
    },
    pass_ends: hour_of(device.at("pass_ends_at")),
    exception_ends: hour_of(device.at("exception").at("ends_at")),
    is_live: device.at("live_event").opt_text() is not none,
    member_until: hour_of(device.at("member_until")),
  }
}

fn left_of(allowance: json.Node) -> Left {
  Left { left: allowance.at("left").int(), next_at: hour_of(allowance.at("next_at")) }
}

// A server's requests take a little time, so its times are just after the model's.
fn hour_of(moment: json.Node) -> Int? {
  text = try moment.as_text()
  (time.parse(text) else panic("that isn't a time")).seconds() / 3600
}
