// Taking back a move that the household never made.
import time
import server/scenarios { Reply, kill, start }
import ./scenes {
  Players, anns_page, is_allowed_as, noon, settled_by_day_0, skip_to, watch_at_noon, with_server,
}

with scenarios

// The phones spend a night at the cottage, and six days there three weeks later.
fn after_cottage_trips() -> Players {
  players = settled_by_day_0()
  for day in [1, 22, 23, 24, 25, 26, 27] { watch_at_noon([players.a, players.b], "cottage", day) }
  expect_home("cottage", "moved", 27)
  players
}

// Nothing in these scenes spends a correction, or any pass but those of the cottage trips.
fn expect_home(network: Str, source: Str, since_day: Int) {
  page = anns_page()
  expect page.text_at("home.network") == network and page.text_at("home.source") == source
  expect is_noon(page, "home.since", since_day)
  expect page.int_at("passes.left") == 8 and page.int_at("corrections.left") == 2
}

// The server's clock is a few milliseconds from the scene's, either way.
fn is_noon(page: Reply, path: Str, day: Int) -> Bool {
  time.parse(page.text_at(path)) is some(moment) and noon(day) - 1s < moment < noon(day) + 1s
}

test "the TV that never left takes the home back from the cottage, even after a restart" {
  with_server(() => {
    Players { tv, .. } = after_cottage_trips()
    kill()
    start([])

    skip_to(noon(28))
    expect is_allowed_as(tv.watch("house"), "on_home_network")
    expect_home("house", "returned", 28)
  })
}

test "the TV plays after a month's holiday" {
  with_server(() => {
    Players { tv, a, b } = settled_by_day_0()
    for day in 1..=30 { watch_at_noon([a, b], "villa", day) }
    expect_home("villa", "moved", 21)

    skip_to(noon(31))
    expect is_allowed_as(tv.watch("house"), "on_home_network")
    expect is_allowed_as(a.watch("house"), "on_home_network")
    expect_home("house", "returned", 31)
  })
}
