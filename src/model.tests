// Compares a Household with a slow, plain model of the rules in README.md. The model keeps every
// report, and uses none of the program's code or numbers.
import ./household { Household }

type Gadget = tv | phone | tablet
type Place = house | flat | hotel
type Days = Int where 1 <= it <= 30

type Step =
  | watch(Gadget, Place)
  | stay(List<Gadget>, Place, Days)  // They all watch there on each of these days.
  | rest(Days)
  | replace(Gadget)
  | give_pass(Gadget)
  | correct(Place)

type Steps = List<Step> where it.size <= 16

data Seen { gadget: Gadget, place: Place, day: Int }
data Issued { gadget: Gadget?, day: Int }  // The gadget is none once it's been replaced.

data Model {
  today: Int = 0,
  seen: List<Seen> = [],
  home: Place? = none,
  home_since: Int = 0,
  passes: List<Issued> = [],
  corrections: List<Int> = [],
}

fn Model.recent(self, place: Place) -> List<Seen> {
  @seen.filter(it => it.place == place and @today - it.day < 60)
}

fn day_count(seen: [Seen]) -> Int { Set.of(seen.map(it => it.day)).size }

fn shared_day_count(seen: [Seen]) -> Int {
  day_count(
    seen.filter(one => seen.any(other => other.day == one.day and other.gadget != one.gadget))
  )
}

fn Model.becomes_home(self, place: Place) -> Bool {
  here = @recent(place)
  home = @home else return shared_day_count(here) >= 3 or day_count(here) >= 7

  at_home = @recent(home)
  since = here.filter(it => it.day > @home_since and at_home.all(earlier => earlier.day < it.day))
  (shared_day_count(since) >= 7 or day_count(since) >= 14)
    and since.any(it => @today - it.day >= 20)
    and (at_home.is_empty() or since.any(it => at_home.any(earlier => earlier.gadget == it.gadget)))
}

fn Model.last_pass_day(self, gadget: Gadget) -> Int? {
  @passes.last_where(it => it.gadget == gadget)?.day
}

fn Model.has_pass(self, gadget: Gadget) -> Bool {
  @last_pass_day(gadget) is some(day) and @today - day < 21
}

fn Model.give_pass(edit self, gadget: Gadget) -> Bool {
  if @has_pass(gadget) or @passes.count(it => @today - it.day < 365) == 10 { return false }
  @passes.push(Issued { gadget, day: @today })
  true
}

// Returns the name of the device's status.
fn Model.watch(edit self, gadget: Gadget, place: Place) -> Text {
  @seen.push_unique(Seen { gadget, place, day: @today })
  if @becomes_home(place) {
    @home = place
    @home_since = @today
  }

  home = @home else return "home"
  if place == home { return "home" }
  if @has_pass(gadget) { return "traveling" }

  last_day_home = @recent(home).last_where(it => it.gadget == gadget)?.day else return "outside"
  if @today - last_day_home <= 2 { return "traveling" }
  if @last_pass_day(gadget) is some(day) and last_day_home < day { return "outside" }
  if @give_pass(gadget) { "traveling" } else { "outside" }
}

fn Model.correct(edit self, place: Place) -> Bool {
  if @home == place { return true }
  is_used = not @recent(place).is_empty()
    or Gadget.all.any(gadget => @seen.last_where(it => it.gadget == gadget)?.place == place)
  if not is_used or @corrections.count(day => @today - day < 365) == 2 { return false }
  @corrections.push(@today)
  @home = place
  @home_since = @today
  true
}

fn Model.now(self) -> Moment { Moment.from_seconds(1_800_014_400) + 24h * @today }

fn watch_in_both(edit real: Household, edit model: Model, gadget: Gadget, place: Place) {
  decision = real.start_watching(gadget.name, place.name, :on_demand, model.now())
  expected = model.watch(gadget, place)
  expect decision.reason.status.name == expected and decision.is_allowed == (expected != "outside")
  expect real.home?.network == model.home?.name
}

fn step_in_both(edit real: Household, edit model: Model, step: Step) {
  match step {
    :watch(gadget, place) => watch_in_both(edit real, edit model, gadget, place)
    :stay(gadgets, place, days) => for _ in 0..days {
      model.today += 1
      for gadget in Gadget.all {
        if gadgets.has(gadget) { watch_in_both(edit real, edit model, gadget, place) }
      }
    }
    :rest(days) => model.today += days
    :replace(gadget) => {
      real.remove_device(gadget.name)
      real.add_device(gadget.name, "Device")
      model.seen.retain(it => it.gadget != gadget)
      for edit pass in model.passes {
        if pass.gadget == gadget { pass.gadget = none }
      }
    }
    :give_pass(gadget) => {
      is_given = {
        real.issue_pass(gadget.name, model.now())
        true
      } catch _ {
        false
      }

      expect is_given == model.give_pass(gadget)
    }
    :correct(place) => {
      is_corrected = {
        real.correct_home(place.name, model.now())
        true
      } catch _ {
        false
      }

      expect is_corrected == model.correct(place)
    }
  }
}

test "a household agrees with the plain model" (steps: Steps) {
  var real = Household.new(), model = Model {}
  for gadget in Gadget.all { real.add_device(gadget.name, "Device") }
  for step in steps {
    step_in_both(edit real, edit model, step)
    expect real.passes.uses.size == model.passes.size
  }
}
