// A slow, plain model of the rules in README.md. It keeps every report, and uses none of the
// program's code or numbers. Times are in hours since a midnight.

pub type Gadget = tv | phone | tablet
pub type Place = house | flat | hotel
pub type Show = final | derby
pub type Number = Int where 1 <= it <= 2
pub type Caller = subscriber | support
pub type Days = Int where 1 <= it <= 30

pub type Request =
  | watch(Gadget, Place, Show?)
  | check(Gadget)
  | stop(Gadget)
  | replace(Gadget)  // The subscriber removes it, and adds a new one.
  | give_pass(Gadget)
  | take_back_pass(Gadget)
  | correct(Place)
  | set_home(Place)
  | name_place(Caller, Number, Place, Gadget?)
  | delete_place(Caller, Number)
  | grant(Gadget, Days)
  | revoke(Gadget)
  | toggle(Show)  // Staff end it, or put it on air again as a new event.

pub data Told { allowed: Bool, protected: Bool, status: Text, reason: Text }
pub type Answer = done | told(Told) | refused(code: Text)

// What the household's page says.
pub data Page {
  home: Chosen?,
  previous: (Text, Int)?,  // the old home, and when it can no longer be taken back
  devices: List<DeviceRow>,
  networks: List<NetworkRow>,
  passes: Left,
  corrections: Left,
  places: List<PlaceRow>,
  place_changes: Left,
}

pub data PlaceRow { number: Int, network: Text, kept: Gadget? }
pub data Chosen { network: Text, since: Int, source: Text }
pub data NetworkRow { network: Text, days: Int, shared_days: Int }
pub data Left { left: Int, next_at: Int? }

pub data DeviceRow {
  status: Text,
  reason: Text,
  last_report: (Text, Int)?,
  pass_ends: Int?,
  exception_ends: Int?,
  is_live: Bool,
  member_until: Int?,
}

data Seen { gadget: Gadget, place: Place, day: Int }

// `ended` is a live event that's over.
type Watching = on_demand | live(Show) | ended

data Given {
  starts: Int,
  was_needed: Bool = false,

  // Since the household last changed, it would have been needed but for a live event.
  was_spared: Bool = false,
}

data Owned {
  last_report: (Place, Int)? = none,
  watching: Watching? = none,
  passes: List<Given> = [],
  exception_ends: Int? = none,
}

fn Owned.pass_starts(self) -> Int? { @passes.last()?.starts }

// A change of home that the model made by itself.
data Move { from: Text, at: Int, stayed_behind: List<Gadget> }

pub type Model {
  pub now: Int,
  seen: List<Seen> = [],
  seen_by_removed: List<Seen> = [],
  seen_at_home: List<Seen> = [],                        // what has ever counted toward a membership
  owned: List<Owned> = [Owned {}, Owned {}, Owned {}],  // in the order of `Gadget`
  home: Chosen? = none,
  move: Move? = none,  // only if it's the latest change of home
  passes: List<Int> = [],
  corrections: List<Int> = [],
  places: List<PlaceRow> = [],
  place_changes: List<Int> = [],
  on_air: Set<Show> = Set.of(Show.all),
}

pub fn Model.new(now: Int) -> Model { Model { now } }

const day = 24
const year = 365 * day

fn Model.today(self) -> Int { @now / day }

fn Model.recent(self, network: Str) -> List<Seen> {
  @seen.filter(it => it.place.name == network and @today() - it.day < 60)
}

fn day_count(seen: [Seen]) -> Int { Set.of(seen.map(it => it.day)).size }

fn shared_day_count(seen: [Seen]) -> Int {
  day_count(
    seen.filter(one => seen.any(other => other.day == one.day and other.gadget != one.gadget))
  )
}

fn Model.becomes_home(self, gadget: Gadget, place: Place) -> Bool {
  if @places.any(it => it.network == place.name) { return false }
  here = @recent(place.name)
  home = @home else return shared_day_count(here) >= 3 or day_count(here) >= 7

  at_home = @recent(home.network)
  counted = Gadget.all.filter(one => at_home.is_empty() or at_home.any(it => it.gadget == one))
  ever_at_home = (@seen + @seen_by_removed).filter(it => it.place.name == home.network)
  since = here.filter(
    it => counted.has(it.gadget)
      and it.day > home.since / day
      and ever_at_home.all(earlier => earlier.day < it.day)
  )
  (shared_day_count(since) >= 7 or day_count(since) >= 14)
    and since.any(it => @today() - it.day >= 20)
    and counted.has(gadget)
}

fn Model.last_seen_on(self, network: Str) -> List<Gadget> {
  Gadget.all.filter(it => @owned[Int(it)].last_report is some((last, _)) and last.name == network)
}

fn Model.open_move(self) -> Move? {
  move = try @move
  if @now - move.at < 90 * day { move } else { none }
}

fn Model.no_longer_behind(edit self, gadget: Gadget) {
  if edit @move is some(move) { move.stayed_behind.retain(it => it != gadget) }
}

fn Model.left(self, uses: [Int], limit: Int) -> Left {
  this_year = uses.filter(at => @now - at < year)
  Left {
    left: limit - this_year.size,
    next_at: if this_year.size == limit { this_year[0] + year } else { none },
  }
}

fn Model.has_pass(self, gadget: Gadget) -> Bool {
  @owned[Int(gadget)].pass_starts() is some(starts) and @now - starts < 21 * day
}

fn Model.has_exception(self, gadget: Gadget) -> Bool {
  @owned[Int(gadget)].exception_ends is some(ends) and @now < ends
}

fn Model.member_until(self, gadget: Gadget) -> Int? {
  days = @seen_at_home.filter(it => it.gadget == gadget and @today() - it.day < 120)
  days.map(it => (it.day + 120) * day).max()
}

fn Model.count_evidence_at_home(edit self) {
  home = @home else return
  for seen in @recent(home.network) { _ = @seen_at_home.push_unique(seen) }
}

// The second place that the device last reported.
fn Model.second_place_of(self, gadget: Gadget) -> PlaceRow? {
  (last, _) = try @owned[Int(gadget)].last_report
  @places.first_where(it => it.network == last.name)
}

// Returns the device's status and its reason.
fn Model.standing(self, gadget: Gadget) -> (Text, Text) {
  owned = @owned[Int(gadget)]
  home = @home else return ("home", "learning")
  if owned.last_report is some((place, _)) and place.name == home.network {
    return ("home", "on_home_network")
  }

  if @second_place_of(gadget) is some(place) {
    visitors = @recent(place.network).filter(it => @today() - it.day < 14).map(it => it.gadget)
    if @member_until(gadget) is not none
        or (place.kept == gadget and visitors.any(it => @member_until(it) is not none)) {
      return ("traveling", "second_place")
    }
  }

  if @has_exception(gadget) { return ("traveling", "support_exception") }
  if @has_pass(gadget) { return ("traveling", "travel_pass") }

  at_home = @recent(home.network).filter(it => it.gadget == gadget)
  if at_home.any(it => @today() - it.day <= 2) { return ("traveling", "short_trip") }
  if at_home.is_empty() {
    is_kept = @second_place_of(gadget)?.kept == gadget
    return ("outside", if is_kept { "needs_member" } else { "not_seen_at_home" })
  }

  if owned.pass_starts() is some(starts) and at_home.all(it => it.day < starts / day) {
    return ("outside", "pass_expired")
  }

  if @left(@passes, 10).left == 0 { return ("outside", "no_passes_left") }
  ("traveling", "pass_available")
}

fn Model.give_pass(edit self, gadget: Gadget) -> Answer {
  if @has_pass(gadget) { return :refused("has_pass") }
  if @left(@passes, 10).left == 0 { return :refused("no_passes_left") }
  @passes.push(@now)
  @owned[Int(gadget)].passes.push(Given { starts: @now })
  :done
}

fn Model.take_back_pass(edit self, gadget: Gadget) -> Answer {
  if not @has_pass(gadget) { return :refused("no_pass") }
  if not @has_new_pass(gadget) { return :refused("too_late") }
  if @last_pass(gadget).was_needed { return :refused("pass_used") }
  self = @without_pass(gadget)
  :done
}

fn Model.has_new_pass(self, gadget: Gadget) -> Bool {
  @owned[Int(gadget)].pass_starts() is some(starts) and @now - starts < day
}

fn Model.last_pass(self, gadget: Gadget) -> edit Given {
  @owned[Int(gadget)].passes.last() else panic("it has had no pass")
}

// The household as if the device had never had its last pass.
fn Model.without_pass(self, gadget: Gadget) -> Model {
  var other = copy self
  _ = other.owned[Int(gadget)].passes.pop()
  other.passes.remove(@passes.find(@last_pass(gadget).starts) else panic("it wasn't counted"))
  other
}

// Asks what each device would be told now, if it had never had its new pass.
fn Model.ask_without_passes(edit self) {
  for gadget in Gadget.all {
    if not @has_new_pass(gadget) { continue }
    :told(told) = @without_pass(gadget).check(gadget) else continue
    if not told.allowed { @last_pass(gadget).was_needed = true }
    if told.protected and told.status == "outside" { @last_pass(gadget).was_spared = true }
  }
}

// A start needs a new pass if, without it, it would be refused or would spend one.
fn Model.start_without_pass(edit self, gadget: Gadget, place: Place, show: Show?) {
  if not @has_new_pass(gadget) { return }
  var other = @without_pass(gadget)
  :told(told) = other.watch(gadget, place, show) else return
  if not told.allowed or other.has_pass(gadget) { @last_pass(gadget).was_needed = true }
}

fn Model.watch(edit self, gadget: Gadget, place: Place, show: Show?) -> Answer {
  wanted: Watching = if show is some(live) { :live(live) } else { :on_demand }
  if wanted is :live(live) and not @on_air.has(live) { return :refused("not_on_air") }

  @seen.push_unique(Seen { gadget, place, day: @today() })
  @owned[Int(gadget)].last_report = (place, @now)
  if @open_move() is some(move) and move.from == place.name and move.stayed_behind.has(gadget) {
    @home = Chosen { network: place.name, since: @now, source: "returned" }
    @move = none
  } else if @becomes_home(gadget, place) {
    source = if @home is none { "learned" } else { "moved" }
    if @home?.network is some(from) {
      @move = Move { from, at: @now, stayed_behind: @last_seen_on(from) }
    }

    @home = Chosen { network: place.name, since: @now, source }
  }

  @no_longer_behind(gadget)
  @count_evidence_at_home()

  is_rejoining = show is not none and @owned[Int(gadget)].watching == wanted
  if @standing(gadget).1 == "pass_available" and not is_rejoining {
    _ = @give_pass(gadget)
    @last_pass(gadget).was_needed = true
  }

  (status, reason) = @standing(gadget)
  allowed = status != "outside" or is_rejoining
  if allowed {
    @owned[Int(gadget)].watching = wanted
  } else if @owned[Int(gadget)].watching is not some(:live(_)) {
    @owned[Int(gadget)].watching = none
  }

  :told(Told { allowed, protected: allowed and show is not none, status, reason })
}

fn Model.check(self, gadget: Gadget) -> Answer {
  watching = @owned[Int(gadget)].watching else return :refused("not_watching")
  (status, reason) = @standing(gadget)
  protected = watching is :live(_)
  (_, reported_at) = @owned[Int(gadget)].last_report else panic("it started without a report")
  if @now - reported_at >= day and not protected { return :refused("report_again") }
  :told(Told { allowed: protected or status != "outside", protected, status, reason })
}

fn Model.is_unused(self, place: Place) -> Bool {
  @recent(place.name).is_empty() and @last_seen_on(place.name).is_empty()
}

fn Model.choose_home(edit self, place: Place, source: Str) -> Answer {
  if @home?.network == place.name {
    @move = none
    return :done
  }

  if @is_unused(place) { return :refused("unused_network") }
  if source == "subscriber" {
    if @left(@corrections, 2).left == 0 { return :refused("no_corrections_left") }
    @corrections.push(@now)
  }

  @home = Chosen { network: place.name, since: @now, source }
  @move = none
  @count_evidence_at_home()
  @places.retain(it => it.network != place.name)
  :done
}

fn Model.name_place(edit self, caller: Caller, number: Int, place: Place, kept: Gadget?) -> Answer {
  if not @places.any(it => it.number == number and it.network == place.name) {
    home = @home else return :refused("no_home")
    if home.network == place.name { return :refused("is_home") }
    if @places.any(it => it.network == place.name) { return :refused("place_exists") }
    if @is_unused(place) { return :refused("unused_network") }
    if caller is :subscriber {
      if @left(@place_changes, 3).left == 0 { return :refused("no_place_changes_left") }
      @place_changes.push(@now)
    }
  }

  if @open_move()?.from == place.name { @move = none }
  @places.retain(it => it.number != number)
  @places.push(PlaceRow { number, network: place.name, kept })
  :done
}

fn Model.toggle(edit self, show: Show) {
  if @on_air.add(show) { return }
  @on_air.retain(it => it != show)
  for edit owned in @owned {
    if owned.watching == Watching.live(show) {
      owned.watching = :ended
      if edit owned.passes.last() is some(pass) and pass.was_spared { pass.was_needed = true }
    }
  }
}

pub fn Model.pass_hours(edit self, hours: Int) {
  for _ in 0..hours {
    @now += 1
    @ask_without_passes()
  }
}

pub fn Request.is_change(self) -> Bool { not (self is :check(_) | :toggle(_)) }

pub fn Model.answer(edit self, request: Request) -> Answer {
  if request is :watch(gadget, place, show) { @start_without_pass(gadget, place, show) }
  answer = @carry_out(request)
  if request.is_change() and answer is not :refused(_) {
    for edit owned in @owned {
      for edit pass in owned.passes { pass.was_spared = false }
    }
  }

  @ask_without_passes()
  answer
}

fn Model.carry_out(edit self, request: Request) -> Answer {
  match request {
    :watch(gadget, place, show) => return @watch(gadget, place, show)
    :check(gadget) => return @check(gadget)
    :stop(gadget) => @owned[Int(gadget)].watching = none
    :replace(gadget) => {
      @seen_by_removed += @seen.filter(it => it.gadget == gadget)
      @seen.retain(it => it.gadget != gadget)
      @seen_at_home.retain(it => it.gadget != gadget)
      @owned[Int(gadget)] = Owned {}
      for edit place in @places {
        if place.kept == gadget { place.kept = none }
      }

      @no_longer_behind(gadget)
    }
    :give_pass(gadget) => return @give_pass(gadget)
    :take_back_pass(gadget) => return @take_back_pass(gadget)
    :correct(place) => return @choose_home(place, "subscriber")
    :set_home(place) => return @choose_home(place, "support")
    :name_place(caller, number, place, kept) => return @name_place(caller, number, place, kept)
    :delete_place(_, number) => {
      if not @places.any(it => it.number == number) { return :refused("not_found") }
      @places.retain(it => it.number != number)
    }
    :grant(gadget, days) => @owned[Int(gadget)].exception_ends = @now + days * day
    :revoke(gadget) => {
      if not @has_exception(gadget) { return :refused("no_exception") }
      @owned[Int(gadget)].exception_ends = none
    }
    :toggle(show) => @toggle(show)
  }

  :done
}

fn Model.row_of(self, gadget: Gadget) -> DeviceRow {
  owned = @owned[Int(gadget)]
  (status, reason) = @standing(gadget)
  DeviceRow {
    status,
    reason,
    last_report: if owned.last_report is some((place, at)) { (place.name, at) } else { none },
    pass_ends: owned.pass_starts().map(starts => starts + 21 * day),
    exception_ends: owned.exception_ends,
    is_live: owned.watching is some(:live(_) | :ended),
    member_until: @member_until(gadget),
  }
}

// The devices are in the order of `Gadget`, and the networks in that of their labels.
pub fn Model.page(self) -> Page {
  networks = Place.all.map(place => {
    seen = @recent(place.name)
    NetworkRow { network: place.name, days: day_count(seen), shared_days: shared_day_count(seen) }
  })

  Page {
    home: @home,
    previous: @open_move().map(move => (move.from, move.at + 90 * day)),
    devices: Gadget.all.map(gadget => @row_of(gadget)),
    networks: networks.filter(it => it.days > 0).sorted_by(it => it.network[..]),
    passes: @left(@passes, 10),
    corrections: @left(@corrections, 2),
    places: @places.sorted_by(it => it.number),
    place_changes: @left(@place_changes, 3),
  }
}
