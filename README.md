# Household and travel passes

A streaming subscription covers one household, including its members when they travel. This HTTP service, written in Stet, decides which devices may watch on it. Each time a device starts watching, it reports a label for the network that it's on. The service answers whether it's at home, traveling or outside, and says why. Only an outside device is refused, and a change of status never cuts off a live event.

- **The home** is the one network where the household lives. The service learns it from a few days of use, and notices a lasting move. Any of the household's devices may watch there, and for two days after leaving.
- **A pass** lets one device watch anywhere for 21 days. A device from home gets one by itself on a longer trip, and a household has 10 a year.
- **A second place** is a network that people go back to, such as a dorm or a cottage. The subscriber can name two, and devices from home need no pass there.

## Running it

    stet build
    ADMIN_NAME=admin ADMIN_PASSWORD='the admin password' tmp/main

It listens on 127.0.0.1:8080 and keeps its data in data/. HOST, PORT and DATA change those, and HOSTS lists the names that it answers to.

In another shell, sign up and add two devices. The subscriber gets a token, and each device gets a key of its own.

    call() { curl -s -w '\n' -X "$2" "127.0.0.1:8080$3" -H "Authorization: Bearer $1" "${@:4}"; }
    field() { python3 -c "import json, sys; print(json.load(sys.stdin)['$1'])"; }
    ANN=$(curl -s 127.0.0.1:8080/join --json '{"name": "ann", "password": "a long password"}' | field token)
    TV=$(call "$ANN" POST /devices --json '{"name": "TV"}' | field key)
    ADDED=$(call "$ANN" POST /devices --json '{"name": "Tablet"}')
    TABLET=$(echo "$ADDED" | field key)

Start watching on the TV. Learning the home takes days, so Ann then says that this network is the home.

    call "$TV" POST /playback --json '{"network": "house"}'
    # {"allowed":true,"protected":false,"status":"home","reason":"learning","explanation":"We're still learning where home is, so every device can watch."}
    call "$ANN" PUT /household/home --json '{"network": "house"}'

The tablet has never been home, so it's refused at a hotel until Ann gives it a pass.

    call "$TABLET" POST /playback --json '{"network": "hotel"}'
    # {"allowed":false,"protected":false,"status":"outside","reason":"not_seen_at_home","explanation":"This device hasn't watched on the home network lately."}
    call "$ANN" POST "/devices/$(echo "$ADDED" | field id)/pass"
    call "$TABLET" POST /playback --json '{"network": "hotel"}'
    # {"allowed":true,"protected":false,"status":"traveling","reason":"travel_pass","explanation":"This device has a travel pass."}

The household's page shows the home, each device's status and reason, and what's left to spend.

    call "$ANN" GET /household | field passes
    # {'left': 9, 'next_at': None}

## What's proved and what's tested

**These are proved of the functions that decide,** for any household and any time:
- A device that's watching a live event which is on air is always told to go on, and may rejoin it at no cost. A removed device is refused, even then.
- A device's status, and whether it may start or go on, follow the rules under [Watching](#watching).
- Every pass lasts 21 days, and a start spends one only when it's due. A pass that a device needed to start is marked as used. So is one that it needed to go on, unless a wrong clock has dated evidence in the future.
- A pass can be taken back only while it's new and unmarked, and that returns just the one.
- No 365 days have more than 10 passes that stay spent, 2 corrections or 3 place changes, even if the clock is reset. Within those limits, each is refused only as the rules below say.
- Many reports on one day are one day's evidence, and no report loses evidence that still counts.
- One trip of under 21 days never moves the home. Nor does any report within 21 days of a start at home, unless it takes a move back. It does that exactly when the rules under [The home](#the-home) say so.
- A second place is never the home. It lets in only members and its kept device, and watching there can't keep that going.

**For every route, it's proved** that a household is changed only by its subscriber, its devices or staff, and that each pass, correction and place change is counted. The home changes only by a report, a correction or support. Only the subscriber adds or removes a device or gets a pass back, and only a device changes its playback. Only staff start or end an event, or change an exception, which is never their own. These are also checked on every write (src/state.stet).

**Of privacy, it's proved** that no other household makes any difference to a household's page, to `GET /playback` or to the household that a write starts from (src/privacy.stet). That says nothing of timing.

**These are only tested:**
- The routes reach the right household, first mark the passes in use, pass those functions the right values, and save and send their answers. The functions and the running routes are both compared with a plain model (src/model.tests).
- A home is learned, and a move is recognized, exactly when it should be. A pass that wasn't needed stays unmarked, and a refused place gets the right error.
- The household's page is right, and replies to writes give away nothing about another household.
- Memberships and passes that an older version saved are read correctly.
- The limits on devices, lengths and requests hold, no caller can crowd out another, and only people's idempotency keys are stored.
- Races, crashes and a full disk lose nothing that was granted, and spend nothing twice.

The proofs are about calls that return, and any request can still get 429, or fail to save on a full disk. They trust the server library to store rows, and to say who is calling and whose device a key is. `stet prove --list-claims` lists every claim, and `stet test --scripts` runs the tests.

## The rules

The rest of this page is for reference. NOTES.md has the smaller rules and the known limits, and AGENTS.md is a guide to the code.

### Watching

Every start, allowed or refused, is a *report*. It's *evidence* that the device watched on that network that day, which counts for 60 days. Only a start counts as watching there. Days of evidence, membership and trips are dates in UTC, and "the last 60 days" includes today.

**A device's status** comes from the network that it last reported. The first row that fits applies.

| Status | Reason | When |
|-|-|-|
| home | `learning` | There's no home yet |
| home | `on_home_network` | It's on the home network |
| traveling | `second_place` | It's at a [second place](#second-places), and may watch there |
| traveling | `support_exception` | Support has made an exception for it |
| traveling | `travel_pass` | It has a pass |
| traveling | `short_trip` | It watched at home today, or in the two days before |
| outside | `needs_member` | It hasn't watched at home in 60 days, and is at a second place where it's kept |
| outside | `not_seen_at_home` | It hasn't watched at home in 60 days |
| outside | `pass_expired` | It hasn't watched at home on or after the day that its last pass began |
| outside | `no_passes_left` | The household has used up its passes |
| traveling | `pass_available` | Otherwise. It's due a pass, and its next start away from home spends one |

**A live event** that a device was allowed to start is *protected* until staff end the event, the device stops or is allowed to start something else, or the subscriber removes the device. Until then it may go on whatever its status, and can *rejoin* by starting the same event again. A rejoin never spends a pass or makes one used. It's still a report, and the table gives its reason.

**Anything that isn't protected** follows these rules when its device asks to go on:
- A refused start has ended it. The answer is then 404 `not_watching` until a start is allowed, even if the device's status recovers.
- Otherwise, once the device's last report is 24 hours old, the answer is 409 `report_again`, whatever its status.
- Until then it's told to stop if the device is outside, and only then. That doesn't end it, so it may go on if the status recovers in time.

### The home

A day is *shared* on a network if two or more of the household's devices watched there. **The first home** is the first network with 3 shared days, or 7 days of any use.

**The home moves** to a network that has 7 shared days, or 14 of any use, since the old home was chosen or was last used, even by a device that has been removed. That use has to span 21 days, and it takes a resident's report to make the move. Only *residents* count, which are the devices that have watched at the old home in the last 60 days. If there are none, as when they've all been removed, every device counts as one.

**The subscriber can correct the home** twice in any 365 days, and support can set it without using a correction. Either has to name a network that's *in use*, which is one that a device last reported, or has used in the last 60 days.

**A wrong move can be taken back,** since reports can't tell a long holiday from a move. When the home moves by itself, each device whose last report was from the old home has *stayed behind*, until it next reports. If that report is from the old home, less than 90 times 24 hours after the move, the old home is the home again at once, whoever is watching at the new one. Its `source` is then `returned`. That spends no pass or correction, and gives none back. Only the latest change of home can be taken back, and only if it was such a move.

The subscriber or support can *confirm* a move by naming the current home, and it then can't be taken back. That costs nothing, and leaves `since` and `source` alone.

### Passes

A household may spend 10 passes in any 365 days. Besides those that starts spend, the subscriber can give one to any device that has none.

**The subscriber has a day in which to take a pass back.** The household gets it back at once, and the device is treated as if it had never had it. Its `pass_ends_at` is what it was before, and it can get another pass in the usual ways. This isn't a report, and leaves the evidence, the home, the second places and any exception alone. It's refused, changing nothing, for the first of these that fits:

| Error | When |
|-|-|
| 404 | The household has no such device |
| 409 `no_pass` | The device has no pass, or its pass has ended |
| 409 `too_late` | The pass began 24 hours ago or more |
| 409 `pass_used` | The pass is marked as used |

**A used pass stays spent,** or one could be taken back and given again every day, and would never run out. A pass is *marked* as used once, without it, the device:
- would have been refused a start, or would have spent a pass on one. So a pass that a start spends is used at once.
- would have been told to stop what it was watching. This counts whether or not it asked, so a device is taken to be watching until it sends `DELETE /playback`, a refused start ends that, or its last report is 24 hours old.

So a pass isn't used by watching at home, on a short trip, under an exception or at a second place that lets the device in, or by going on with a protected event.

### Second places

The two places are numbered 1 and 2. Each is a network, and can have one *kept device*, such as the cottage's TV.

**A device is a member** if it watched at home on one of the last 120 days. When a network becomes the home, its last 60 days of evidence count for this, and a change of home never shortens a membership.

**A device may watch at a second place,** and spends no pass, if:
- it's a member, or
- it's that place's kept device, and a device that's a member now has evidence there from one of the last 14 days.

Watching at a second place is evidence, but isn't watching at home. It earns no short trip, new pass or membership, and doesn't hold the home in place.

**Setting a place** replaces the whole of it, so leaving out `device` leaves it with none. Keeping its network is always allowed, and free. Anything else uses one of 3 *place changes* in any 365 days, and nothing gives one back, not even deleting the place. Support needs and uses none. A request is refused, changing nothing, for the first of these that fits:

| Error | When |
|-|-|
| 404 | It names another number or an unknown device, or deletes a place that isn't set |
| 409 `no_home` | There's no home yet |
| 409 `is_home` | The new network is the home |
| 409 `place_exists` | The new network is the other place |
| 409 `unused_network` | The new network isn't in use |
| 409 `no_place_changes_left` | It needs a place change, and the subscriber has used all 3 |

**Places and the home** affect each other in these ways:
- No report moves the home to a network while that's a second place. It can still move elsewhere, and the places stay.
- If the subscriber or support makes a second place the home, it stops being a place.
- Naming the old home as a place confirms a move that could still be taken back.

## Routes

Bodies are JSON, and callers send a bearer token. An error is `{"error": CODE, "message": …}`.

| Caller | Route | Body | |
|-|-|-|-|
| Anyone | `POST /join`, `POST /login` | `name`, `password` | Returns a `token` |
| | `GET /events?from=` | | The live events that are on air, 100 at a time. `from` is the last page's `next` |
| | `GET /healthz` | | |
| Subscriber | `GET /household` | | The home, each device's status and reason, the evidence, the second places, and the passes, corrections and place changes left |
| | `PUT /household/home` | `network` | Corrects the home, or confirms a move |
| | `PUT /household/places/:number` | `network`, and an optional `device` id | Sets a second place. `DELETE` removes it |
| | `POST /devices` | `name` | Returns the device's `id`, and its `key`, which is shown only once |
| | `DELETE /devices/:id` | | Removes it, and stops it at once. A place where it was kept is left with no device |
| | `POST /devices/:id/pass` | | Gives it a pass |
| | `DELETE /devices/:id/pass` | | Takes back its pass, and answers 204 |
| | `POST /password` | `password`, `new_password` | Ends every session, and returns a new `token` |
| | `POST /logout`, `DELETE /me` | | |
| Device | `POST /playback` | `network`, and an optional `live_event` id | Asks to start watching |
| | `GET /playback` | | Asks whether it may go on. This saves nothing |
| | `DELETE /playback` | | Stops watching |
| Support | `GET /support/:subscriber` | | The household of the subscriber with that name |
| | `PUT /support/:subscriber/home` | `network` | Sets the home or confirms a move |
| | `PUT /support/:subscriber/places/:number` | `network`, and an optional `device` id | Sets a second place. `DELETE` removes it |
| | `PUT /support/:subscriber/devices/:id/exception` | `days` (1 to 365), `note` | `DELETE` revokes it |
| | `POST /events`, `DELETE /events/:id` | `title` | Puts a live event on air, and ends it |
| Admin | `PUT /staff/:name`, `DELETE /staff/:name` | | Appoints an account to support, and dismisses them |

On a household's page, `home` has `network`, `since`, `source` and `previous`. For the 90 days after a move, unless it's been confirmed, `previous` is `{"network": the old home, "until": when they end}`, whether or not a device stayed behind. Otherwise it's null.

`places` is a list of `{"number", "network", "device"}` in order of number, with null for no device. `place_changes` has `left` and `next_at`, as `corrections` does. Each device has `member_until`, the midnight (UTC) at which its membership ends, or null if it isn't a member.

Ten minutes after logging in, `POST /devices` and `DELETE /me` also need `password`.

A person's write may have an `idempotency-key` header. For a day, a repeat of one that succeeded isn't done again, and gets the first answer, or 409 `already_done` if that held a secret. A different request with that key gets 409 `key_reused`. Each person may use 100,000 keys a day, and more get 429. They're kept in memory, at 300 to 500 bytes each, and logins fail if that fills up, so allow for them in STET_MEMORY.

## For makers of players

A start, and asking to go on, both get 200 with `allowed`, `protected`, `status`, `reason` and `explanation`. The player is what stops the picture, so it should ask regularly.

| Answer | What the player does |
|-|-|
| `"allowed": false` | It stops. But if a new start was refused during a protected event, that event goes on |
| 401 | It stops, since the device has been removed |
| 404 `not_watching` | It stops, and sends a new start to resume |
| 409 `report_again` | It keeps playing, sends a start with the network that it's on now, and stops only if that's refused |
| 429, a 5xx or a lost connection | It keeps playing |

**Reporting again is an ordinary start,** so it's evidence and may spend a pass. After `report_again`, leave out `live_event`, since any event that it was watching has ended and would get 404. A player may report sooner, but during a live event it then has to send `live_event` again, or it has started something else and is no longer protected.

**A repeat is just another start or stop,** since a device's `idempotency-key` is ignored, however many it sends. It's safe to retry, and a retry spends no second pass. But it's judged afresh, so don't retry an old request after sending a newer one. A device may start or stop 60 times a minute, and more get 429.
