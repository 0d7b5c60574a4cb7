// However one caller loads the server, every other caller is still served.
import tasks
import server/scenarios { TestClient, fill_in_path, served_routes, wait }
import ./scenes {
  Family, Player, is_protected_as, log_in, new_family, new_support_agent, put_on_air, settle,
  settled_family, with_server,
}

with scenarios

type Hog = own_device | subscriber | other_households_device
type Load = slow_writes | quick_writes | reads

// It's more than any one caller's limit.
const calls = 100

const new_password = `{"password":"ann password","new_password":"a better one"}`

fn two_settled_families() -> (Family, Family) {
  (ann, bo) = (new_family("ann"), new_family("bo"))
  settle([ann.tv, ann.a, bo.tv, bo.a])
  (ann, bo)
}

fn Hog.client(self, ann: Family, bo: Family) -> TestClient {
  match self {
    :own_device => ann.a.client
    :subscriber => ann.log_in()
    :other_households_device => bo.a.client
  }
}

// Returns the reply's status.
fn Hog.send(self, client: TestClient, load: Load) -> Int {
  is_person = self is :subscriber
  if load is :reads {
    return client.get(if is_person { "/household" } else { "/playback" }).status()
  }

  (method, path) = if is_person { ("PUT", "/household/home") } else { ("POST", "/playback") }
  client.with_slow_body(if load is :slow_writes { 20s } else { 0s })
    .call(method, path, `{"network":"house"}`)
    .status()
}

test "no caller can crowd out another" {
  (hog, load) = (each(Hog.all), each(Load.all))
  with_server(() => {
    (ann, bo) = two_settled_families()
    sam = new_support_agent("sam")
    final = put_on_air(sam)
    (client, owner) = (hog.client(ann, bo), ann.log_in())

    (statuses, _) = tasks.all(
      () => tasks.map_index(calls, _ => hog.send(client, load)),
      () => {
        wait(10s)
        for tv in [ann.tv, bo.tv] {
          expect tv.watch("house").status() == 200
          expect tv.watch_live("house", final).status() == 200
          expect tv.check().status() == 200
          expect tv.client.delete("/playback").status() == 204
        }

        expect sam.get("/support/ann").status() == 200
        if hog is not :subscriber { expect owner.get("/household").status() == 200 }
      },
    )

    // The hog itself is still limited.
    if load is not :reads { expect statuses.has(429) }
  })
}

test "a device or a session may have 8 requests open at once" {
  (hog, limit) = (each(Hog.own_device, Hog.subscriber), 8)
  with_server(() => {
    ann = settled_family("ann")
    client = hog.client(ann, ann)
    for open in [limit - 1, limit] {
      (_, status) = tasks.all(
        () => tasks.map_index(open, _ => hog.send(client, :slow_writes)),
        () => {
          wait(10s)
          hog.send(client, :reads)
        },
      )
      expect status == if open < limit { 200 } else { 429 }
    }
  })
}

test "a subscriber can remove a device while their other sessions hold requests open" {
  with_server(() => {
    (ann, bo) = two_settled_families()
    final = put_on_air(log_in("admin"))
    expect is_protected_as(ann.tv.watch_live("house", final), "on_home_network")
    (others, bos_session) = (List.filled_by(3, _ => ann.log_in()), bo.log_in())

    _ = tasks.all(
      () => tasks.map_index(3 * 70, i => Hog.subscriber.send(others[i % 3], :slow_writes)),
      () => {
        wait(10s)
        owner = ann.log_in()
        expect owner.get("/household").status() == 200
        expect owner.delete("/devices/{ann.tv.id}").status() == 204
        expect ann.tv.check().status() == 401
        expect owner.post("/password", new_password).status() == 200
      },
      () => for _ in 0..5 {
        wait(4s)
        expect bo.tv.watch("house").status() == 200
          and bos_session.get("/household").status() == 200
      },
    )
  })
}

// What a subscriber needs in order to get their account back.
type Remedy = see_household | remove_device | change_password | delete_account

fn Remedy.works(self, owner: TestClient, device: Player) -> Bool {
  match self {
    :see_household => owner.get("/household").status() == 200
    :remove_device => owner.delete("/devices/{device.id}").status() == 204
    :change_password => owner.post("/password", new_password).status() == 200
    :delete_account => owner.delete("/me").status() == 204
  }
}

// An account keeps 20 sessions, but one that has ended can still have requests open.
type Sessions = Int where 1 <= it <= 25

// Each is a position among all of the server's routes.
type Routes = List<u8> where 1 <= it.size <= 4

test "whatever other sessions hold open, the subscriber and other households are served" (
  sessions: Sessions,
  held: Routes,
  remedy: Remedy,
) {
  set_time_limit(5m)
  with_server(() => {
    (ann, bo) = two_settled_families()
    routes = served_routes()
    _ = tasks.all(
      () => tasks.map_index(sessions, session => {
        wait(200ms * session)
        other = ann.log_in().with_slow_body(20s)
        tasks.map_index(70, i => {
          (method, pattern) = routes[Int(held[i % held.size]) % routes.size]
          other.call(method, fill_in_path(pattern, ["1"])[0], `{"network":"house"}`).end
        })
      }),
      () => {
        wait(10s)
        expect bo.page().status() == 200
        expect bo.tv.watch("house").status() == 200
        expect remedy.works(ann.log_in(), ann.tv)
      },
    )
  })
}
