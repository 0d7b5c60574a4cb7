// Compares a Household with the plain model. It needs no server, so it can try many steps.
import json
import ./comparison { Step, Steps, Subject }
import ./device { Exception, Playback }
import ./household { Decision, Household }
import ./model { Answer, Gadget, Request, Show, Told }
import ./places { SecondPlace }
import ./schedule { LiveEvent, Schedule }
import ./stories { Story }
import ./views

data Real {
  household: Household = Household.new(),
  on_air: Schedule = Schedule(),
  editions: List<Int> = [0, 0],  // how many times each `Show` has been put on air
  now: Moment = Moment.from_seconds(comparison.first_hour * 3600),
}

fn Real.new() -> Real {
  var real = Real {}
  for gadget in Gadget.all { real.household.add_device(gadget.name, gadget.name) }
  for show in Show.all { real.toggle(show) }
  real
}

fn Real.event_of(self, show: Show) -> Text { "{show.name} {@editions[Int(show)]}" }

fn Real.toggle(edit self, show: Show) {
  if @on_air.has(@event_of(show)) { return @on_air.remove(@event_of(show)) }
  @editions[Int(show)] += 1
  @on_air.put(@event_of(show), LiveEvent { title: show.name, started_at: @now })
}

fn told(decision: Decision) -> Answer {
  Decision { is_allowed, is_protected, reason } = decision
  :told(Told {
    allowed: is_allowed,
    protected: is_protected,
    status: reason.status.name,
    reason: reason.name,
  })
}

fn Real.send(edit self, request: Request) -> Answer {
  match request {
    :watch(gadget, place, show) => {
      wanted: Playback = if show is some(live) { :live(@event_of(live)) } else { :on_demand }
      if wanted is :live(event) and not @on_air.has(event) { return :refused("not_on_air") }
      return told(@household.start_watching(gadget.name, place.name, wanted, @on_air, @now))
    }
    :check(gadget) => return told(@household.check_playback(gadget.name, @on_air, @now))
    :stop(gadget) => @household.stop_watching(gadget.name)
    :replace(gadget) => {
      @household.remove_device(gadget.name)
      @household.add_device(gadget.name, gadget.name)
    }
    :give_pass(gadget) => @household.issue_pass(gadget.name, @now)
    :take_back_pass(gadget) => @household.take_back_pass(gadget.name, @now)
    :correct(place) => @household.correct_home(place.name, @now)
    :set_home(place) => @household.set_home_by_support(place.name, @now)
    :name_place(caller, number, place, kept) => {
      named = SecondPlace { network: place.name, device: kept.map(it => copy it.name) }
      match caller {
        :subscriber => @household.set_place(number, named, @now)
        :support => @household.set_place_by_support(number, named, @now)
      }
    }
    :delete_place(_, number) => @household.remove_place(number)
    :grant(gadget, days) => @household.grant_exception(gadget.name, Exception {
      ends: @now + 24h * days,
      note: "Abroad",
      granted_by: "sam",
    })
    :revoke(gadget) => @household.revoke_exception(gadget.name, @now)
    :toggle(show) => @toggle(show)
  }

  :done
}

Real is Subject {
  fn answer(edit self, request: Request) -> Answer {
    // As in `Access.change`, the marks are saved only if the change is.
    saved = copy @household
    if request.is_change() { @household.mark_passes_in_use(@on_air, @now) }
    marked = copy @household
    @send(request) catch refusal {
      expect @household == marked
      @household = saved
      :refused(if refusal is :no_such_place { "not_found" } else { refusal.name })
    }
  }

  fn page_json(edit self) -> Text { json.encode(views.of_household(@household, @now)) }
  fn pass_hours(edit self, hours: Int) { @now += 1h * hours }
}

test "a household agrees with the plain model" (steps: Steps) {
  var real = Real.new()
  comparison.compare(edit real, steps)
}

test "a household agrees with the plain model after a wrong move" (steps: Steps) {
  var real = Real.new()
  comparison.compare(edit real, stories.wrong_move() + steps)
}

test "a household agrees with the plain model once it has a second place" (steps: Steps) {
  var real = Real.new()
  comparison.compare(edit real, stories.second_place() + steps)
}

test "a household agrees with the plain model after rejoining a live event" (steps: Steps) {
  var real = Real.new()
  rejoin: List<Step> = [:watch(:phone, :hotel, :final)]
  comparison.compare(edit real, stories.late_final() + rejoin + steps)
}

type Pause = Int where 0 <= it <= 8
type BusyDay = List<(Pause, Request)> where it.size <= 8

test "a household agrees with the plain model on which passes can be taken back" (day: BusyDay) {
  var real = Real.new(), steps = stories.spare_pass() + [Step.send(:give_pass(:phone))]
  for (pause, request) in day {
    if pause > 0 { steps.push(:wait(pause)) }
    steps.push(:send(request))
  }

  for gadget in Gadget.all { steps.push(:send(:take_back_pass(gadget))) }
  comparison.compare(edit real, steps)
}

test "a household agrees with the plain model at its limits and deadlines" {
  var real = Real.new()
  story = each(Story.all)
  comparison.compare(edit real, story.steps())
}
