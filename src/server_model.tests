// Compares the server's routes with the plain model, on a simulated network, disk and clock.
import json
import server/scenarios { Reply, TestClient, day, kill, move_clock, start, wait }
import ./comparison { Steps, Subject }
import ./model { Answer, Caller, Gadget, Place, Request, Show, Told }
import ./scenes {
  Player, home_body, log_in, new_player, new_support_agent, place_body, put_on_air, sign_up,
  with_server,
}
import ./stories { Story }

with scenarios

data Server {
  ann: TestClient,
  sam: TestClient,
  players: List<Player>,  // in the order of `Gadget`
  events: List<Text>,     // the latest id of each `Show`
  since_login: Duration = 0s,
}

fn Server.new() -> Server {
  (ann, sam) = (sign_up("ann"), new_support_agent("sam"))
  players = Gadget.all.map(gadget => new_player(ann, gadget.name))
  events = Show.all.map(_ => put_on_air(sam))
  Server { ann, sam, players, events }
}

fn Server.player(self, gadget: Gadget) -> read Player { @players[Int(gadget)] }

fn Server.exception_path(self, gadget: Gadget) -> Text {
  "/support/ann/devices/{@player(gadget).id}/exception"
}

fn Server.client(self, caller: Caller) -> read TestClient {
  if caller is :subscriber { @ann } else { @sam }
}

fn place_path(caller: Caller, number: Int) -> Text {
  if caller is :subscriber { "/household/places/{number}" } else { "/support/ann/places/{number}" }
}

fn Server.send(edit self, request: Request) -> Reply {
  match request {
    :watch(gadget, place, none) => @player(gadget).watch(place.name)
    :watch(gadget, place, some(show)) => @player(gadget).watch_live(place.name, @events[Int(show)])
    :check(gadget) => @player(gadget).check()
    :stop(gadget) => @player(gadget).client.delete("/playback")
    :replace(gadget) => {
      removed = @ann.delete("/devices/{@player(gadget).id}")
      expect @player(gadget).check().status() == 401
      @players[Int(gadget)] = new_player(@ann, gadget.name)
      removed
    }
    :give_pass(gadget) => @ann.post("/devices/{@player(gadget).id}/pass", "")
    :take_back_pass(gadget) => @ann.delete("/devices/{@player(gadget).id}/pass")
    :correct(place) => @ann.put("/household/home", home_body(place.name))
    :set_home(place) => @sam.put("/support/ann/home", home_body(place.name))
    :name_place(caller, number, place, kept) => @client(caller)
      .put(place_path(caller, number), place_body(place.name, kept.map(it => copy @player(it).id)))
    :delete_place(caller, number) => @client(caller).delete(place_path(caller, number))
    :grant(gadget, days) => @sam.put(
      @exception_path(gadget),
      json.object().put("days", days).put("note", "Abroad").finish(),
    )
    :revoke(gadget) => @sam.delete(@exception_path(gadget))
    :toggle(show) => {
      ended = @sam.delete("/events/{@events[Int(show)]}")
      if ended.status() == 404 { @events[Int(show)] = put_on_air(@sam) }
      ended
    }
  }
}

Server is Subject {
  fn answer(edit self, request: Request) -> Answer {
    reply = @send(request)
    match reply.status() {
      200 => :told(Told {
        allowed: reply.json_at("allowed") == "true",
        protected: reply.json_at("protected") == "true",
        status: reply.text_at("status"),
        reason: reply.text_at("reason"),
      })
      204 => :done
      404 if request is :toggle(_) => :done
      else => :refused(reply.text_at("error"))
    }
  }

  fn page_json(edit self) -> Text {
    page = @ann.get("/household").body
    expect @sam.get("/support/ann").body == page
    page
  }

  fn pass_hours(edit self, hours: Int) {
    // Only time that really passes refills a caller's rate limit.
    wait(2s)
    move_clock(1h * hours - 2s)

    // A session lasts 30 days.
    @since_login += 1h * hours
    if @since_login >= day * 29 {
      @ann = log_in("ann")
      @sam = log_in("sam")
      @since_login = 0s
    }
  }
}

// A restart at the end shows that all of it was saved.
fn compare_with_server(steps: [comparison.Step]) {
  with_server(() => {
    var server = Server.new()
    comparison.compare(edit server, steps)

    page = server.page_json()
    kill()
    start([])
    expect server.page_json() == page
  })
}

test "the server agrees with the plain model" (steps: Steps) {
  set_time_limit(5m)
  compare_with_server(steps)
}

test "the server agrees with the plain model at its limits and deadlines" {
  story = each(Story.all)
  compare_with_server(story.steps())
}
