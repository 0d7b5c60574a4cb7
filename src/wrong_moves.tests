// Taking back a move that the household never made.
import tasks
import server/scenarios { kill, start }
import ./days { noon }
import ./scenes {
  Family, is_allowed_as, is_noon, is_protected_as, is_refused_as, log_in, new_support_agent,
  put_on_air, settled_family, skip_to, watch_at_noon, with_server,
}

with scenarios

// The phones spend a night at the cottage, and six days there three weeks later.
fn after_cottage_trips() -> Family {
  ann = settled_family("ann")
  for day in [1, 22, 23, 24, 25, 26, 27] { watch_at_noon([ann.a, ann.b], "cottage", day) }
  ann.expect_home("cottage", "moved", 27)
  ann
}

// Each phone spends a pass on its first long stay away.
fn Family.expect_home(self, network: Str, source: Str, since_day: Int) {
  page = @page()
  expect page.text_at("home.network") == network and page.text_at("home.source") == source
  expect is_noon(page, "home.since", since_day)
  expect page.int_at("passes.left") == 8 and page.int_at("corrections.left") == 2
}

test "the TV that never left takes the home back from the cottage, even after a restart" {
  with_server(() => {
    ann = after_cottage_trips()
    page = ann.page()
    expect page.text_at("home.previous.network") == "house"
    expect is_noon(page, "home.previous.until", 117)
    kill()
    start([])

    skip_to(noon(28))
    expect is_allowed_as(ann.tv.watch("house"), "on_home_network")
    ann.expect_home("house", "returned", 28)
    expect ann.page().json_at("home.previous") == "null"
  })
}

test "the TV plays after a month's holiday" {
  with_server(() => {
    ann = settled_family("ann")
    for day in 1..=30 { watch_at_noon([ann.a, ann.b], "villa", day) }
    ann.expect_home("villa", "moved", 21)

    skip_to(noon(31))
    expect is_allowed_as(ann.tv.watch("house"), "on_home_network")
    expect is_allowed_as(ann.a.watch("house"), "on_home_network")
    ann.expect_home("house", "returned", 31)
  })
}

test "only the next report of a device that stayed behind can take the home back" {
  with_server(() => {
    ann = after_cottage_trips()
    skip_to(noon(28))
    expect is_allowed_as(ann.a.watch("house"), "travel_pass")
    ann.expect_home("cottage", "moved", 27)

    for (day, network) in [(29, "garage"), (30, "house"), (31, "house")] {
      skip_to(noon(day))
      expect is_refused_as(ann.tv.watch(network), "not_seen_at_home")
      ann.expect_home("cottage", "moved", 27)
    }
  })
}

test "a move can be taken back one second before its 90 days end" {
  with_server(() => {
    ann = after_cottage_trips()
    skip_to(noon(117) - 1s)
    expect is_allowed_as(ann.tv.watch("house"), "on_home_network")
    expect ann.page().text_at("home.source") == "returned"
  })
}

test "a move can't be taken back after 90 days" {
  with_server(() => {
    ann = after_cottage_trips()
    skip_to(noon(117) + 1s)  // src/household.tests tries the very moment.
    expect is_refused_as(ann.tv.watch("house"), "not_seen_at_home")
    ann.expect_home("cottage", "moved", 27)
    expect ann.page().json_at("home.previous") == "null"
  })
}

test "a move that the subscriber or support has confirmed can't be taken back" {
  (name, path) = each(("ann", "/household/home"), ("admin", "/support/ann/home"))
  with_server(() => {
    ann = after_cottage_trips()
    skip_to(noon(27) + 1h)
    expect log_in(name).put(path, `{"network":"cottage"}`).status() == 204
    ann.expect_home("cottage", "moved", 27)
    expect ann.page().json_at("home.previous") == "null"

    skip_to(noon(28))
    expect is_refused_as(ann.tv.watch("house"), "not_seen_at_home")
  })
}

test "taking the home back doesn't interrupt a live event at the new one, but stops anything else" {
  with_server(() => {
    ann = after_cottage_trips()
    for day in 28..=50 { watch_at_noon([ann.a, ann.b], "cottage", day) }
    skip_to(noon(51))
    final = put_on_air(new_support_agent("sam"))
    _ = (ann.a.watch_live("cottage", final), ann.b.watch("cottage"), ann.tv.watch("house"))
    ann.expect_home("house", "returned", 51)

    answer = ann.a.check()
    expect is_protected_as(answer, "pass_expired") and answer.text_at("status") == "outside"
    expect is_refused_as(ann.b.check(), "pass_expired")
  })
}

test "the TV takes the home back while the phones are starting at the cottage" {
  with_server(() => {
    ann = after_cottage_trips()
    skip_to(noon(28))
    replies = simulate(
      only: [],
      () => tasks.map(
        [(ann.tv, "house"), (ann.a, "cottage"), (ann.b, "cottage")],
        ((it, at)) => it.watch(at),
      ),
    )
    expect is_allowed_as(replies[0], "on_home_network")
    ann.expect_home("house", "returned", 28)
  })
}
