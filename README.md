# Household and travel passes

An HTTP service, written in Stet, that decides which devices may watch on a streaming subscription. It learns each household's home network, classifies every device as home, traveling or outside, issues travel passes, lets a household name second places, and never cuts off a live event because a status changed.

## Running it

    stet build
    ADMIN_NAME=admin ADMIN_PASSWORD='the admin password' tmp/main

It listens on 127.0.0.1:8080 and keeps its data in data/. HOST, PORT and DATA change those, and HOSTS lists the names that it answers to. In another shell, sign up, add a device, start watching on it, and look at the household:

    field() { python3 -c "import json, sys; print(json.load(sys.stdin)['$1'])"; }
    TOKEN=$(curl -s 127.0.0.1:8080/join --json '{"name": "ann", "password": "a long password"}' | field token)
    KEY=$(curl -s 127.0.0.1:8080/devices --json '{"name": "TV"}' -H "Authorization: Bearer $TOKEN" | field key)
    curl -s 127.0.0.1:8080/playback --json '{"network": "7f3a"}' -H "Authorization: Bearer $KEY"
    curl -s 127.0.0.1:8080/household -H "Authorization: Bearer $TOKEN"

## How it decides

**Evidence** is that a device watched on a network on a given day, and it counts for 60 days. Only a start counts as watching there, so a player that plays on has to start again every 24 hours. A day is *shared* if two or more of the household's devices watched there.

**The first home** is the first network with 3 shared days, or 7 days of any use.

**The home moves** to a network that has 7 shared days, or 14 of any use, since the old home was chosen or was last used, even by a device that has been removed. That use has to span 21 days. Only *residents* count, which are the household's devices that have watched at the old home in the last 60 days. If there are none, as when they've all been removed, every device counts. It never moves to a second place.

**A wrong move can be taken back,** since reports can't tell a long holiday from a move. When the home moves by itself, each device whose last report was from the old home has *stayed behind*, until it next reports. If that report is from the old home, less than 90 times 24 hours after the move, the old home is the home again at once, whoever is watching at the new one. Its `source` is then `returned`. That spends no pass or correction, and gives none back. Only the latest change of home can be taken back, and only if it was such a move. The subscriber or support can *confirm* a move by naming the current home, and it then can't be taken back. That costs nothing, and leaves `since` and `source` alone.

It doesn't help if no device stayed behind. And after a real move, a device that was left there can take the home back, unless the subscriber confirms the move or removes the device.

**A device's status** comes from the network that it last reported. The first row that fits applies, and only an outside device is refused.

| Status | Reason | When |
|-|-|-|
| home | `learning` | There's no home yet |
| home | `on_home_network` | It's on the home network |
| traveling | `second_place` | It's at a second place, and may watch there (below) |
| traveling | `support_exception` | Support has made an exception for it |
| traveling | `travel_pass` | It has a pass |
| traveling | `short_trip` | It watched at home today, or in the two days before |
| outside | `needs_member` | It hasn't watched at home in 60 days, and is at a second place where it's kept |
| outside | `not_seen_at_home` | It hasn't watched at home in 60 days |
| outside | `pass_expired` | It hasn't watched at home on or after the day that its last pass began |
| outside | `no_passes_left` | The household has used up its passes |
| traveling | `pass_available` | Otherwise. It gets a pass when it next starts watching away from home, unless it's rejoining a live event |

**A pass** covers one device anywhere for 21 days, and a household gets 10 in any 365 days. The subscriber can spend one on any device, and can correct the home twice in 365 days.

**A live event** that a device was allowed to start is protected until staff end the event, the device stops or starts something else, or the subscriber removes the device. Until then it can *rejoin*, by starting the same event again, which never spends a pass or makes one used. That's still a report, and the table gives its reason.

## Taking back a pass

The subscriber has a day in which to change their mind, by `DELETE /devices/:id/pass`, which answers 204. The household gets that pass back at once, and the device is treated as if it had never had it. Its `pass_ends_at` is what it was before, the table gives its status, and it can get another pass in the usual ways. It isn't a report, and leaves the evidence, the home, the second places and any exception alone. Support has no such route.

It's refused, changing nothing, for the first of these that fits:

| Error | When |
|-|-|
| 404 | The household has no such device |
| 409 `no_pass` | The device has no pass, or its pass has ended |
| 409 `too_late` | The pass began 24 hours ago or more |
| 409 `pass_used` | The pass has already let the device watch |

**A used pass stays spent,** or one could be taken back and given again every day, and would never run out. A pass is used once, without it, the device:
- would have been refused a start, or would have spent a pass on one. So a pass that a start spends is used at once.
- would have been told to stop what it was watching. Asking saves nothing, so this counts whether or not it asked: a device is watching until it sends `DELETE /playback`, or its last report is 24 hours old.

So a pass isn't used by watching at home, on a short trip, under an exception or at a second place that lets the device in, or by rejoining or going on with a live event that's still on air.

## Second places

Passes suit holidays. For somewhere that people go back to, such as a dorm or a cottage, a household can name up to two *second places*, numbered 1 and 2. Each is a network, and can have one *kept device*, such as the cottage's TV.

**A device is a member** if it watched at home on one of the last 120 days, including today. When a network becomes the home, its last 60 days of evidence count for this, and a change of home never shortens a membership. Devices from before there were memberships go by the evidence that they have.

**A device may watch at a second place,** and spends no pass, if:
- it's a member, or
- it's that place's kept device, and a device that's a member now has evidence there from one of the last 14 days, including today.

Otherwise the rest of the table applies. A kept device that's refused as `needs_member` can watch once a device from home has watched there. Watching at a second place is evidence, but isn't watching at home. It earns no short trip, new pass or membership, and doesn't hold the home in place.

**Setting a place** replaces the whole of it, so leaving out `device` leaves it with none. Keeping its network and changing only its device is always allowed, and free. Anything else uses one of 3 *place changes* in any 365 days, and nothing gives one back, not even deleting the place. Support needs and uses none. Any other number, an unknown device, or deleting a place that isn't set gets 404. A new network is refused with 409, changing nothing, for the first of these that fits:

| Error | When |
|-|-|
| `no_home` | There's no home yet |
| `is_home` | It's the home |
| `place_exists` | It's the other place |
| `unused_network` | No device last reported it, or has used it in the last 60 days |
| `no_place_changes_left` | The subscriber has used all 3 |

**Places and the home:**
- No report moves the home to a network while that's a second place. It can still move elsewhere, and the places stay.
- If the subscriber or support makes a second place the home, it stops being a place.
- Naming the old home as a place confirms a move that could still be taken back.
- Removing a kept device leaves its place with none.

**It has limits.** We can't tell a student from a friend who visits every four months. And a household that moves to its second place has to correct its home, or it's refused there once its memberships end.

## Routes

Bodies are JSON, and callers send a bearer token. An error is `{"error": CODE, "message": …}`.

| Caller | Route | Body | |
|-|-|-|-|
| Anyone | `POST /join`, `POST /login` | `name`, `password` | Returns a `token` |
| | `GET /events?from=` | | The live events that are on air, 100 at a time. `from` is the last page's `next` |
| | `GET /healthz` | | |
| Subscriber | `GET /household` | | The home, each device's status and reason, the evidence, the second places, and the passes, corrections and place changes left |
| | `PUT /household/home` | `network` | Corrects the home, or confirms a move |
| | `PUT /household/places/:number` | `network`, and an optional `device` id | Sets a second place. `DELETE` removes it |
| | `POST /devices` | `name` | Returns the device's `id`, and its `key`, which is shown only once |
| | `DELETE /devices/:id` | | Stops it at once |
| | `POST /devices/:id/pass` | | Gives it a pass |
| | `DELETE /devices/:id/pass` | | Takes back its pass, if that's under 24 hours old and unused |
| | `POST /password` | `password`, `new_password` | Ends every session, and returns a new `token` |
| | `POST /logout`, `DELETE /me` | | |
| Device | `POST /playback` | `network`, and an optional `live_event` id | Asks to start watching |
| | `GET /playback` | | Asks whether it may go on |
| | `DELETE /playback` | | Stops watching |
| Support | `GET /support/:subscriber` | | The household of the subscriber with that name |
| | `PUT /support/:subscriber/home` | `network` | Sets the home or confirms a move, and uses no correction |
| | `PUT /support/:subscriber/places/:number` | `network`, and an optional `device` id | Sets a second place, and uses no place change. `DELETE` removes it |
| | `PUT /support/:subscriber/devices/:id/exception` | `days` (1 to 365), `note` | `DELETE` revokes it |
| | `POST /events`, `DELETE /events/:id` | `title` | Puts a live event on air, and ends it |
| Admin | `PUT /staff/:name`, `DELETE /staff/:name` | | Appoints a member to support, and dismisses them |

On a household's page, `home` has `network`, `since`, `source` and `previous`. For the 90 days after a move, unless it's been confirmed, `previous` is `{"network": the old home, "until": when they end}`, whether or not a device stayed behind. Otherwise it's null.

`places` is a list of `{"number", "network", "device"}` in order of number, with null for no device. `place_changes` has `left` and `next_at`, as `corrections` does. Each device has `member_until`, the midnight (UTC) at which its membership ends, or null if it isn't a member.

Ten minutes after logging in, `POST /devices` and `DELETE /me` also need `password`.

A person's write may have an `idempotency-key` header. For a day, a repeat of one that succeeded isn't done again, and gets the first answer, or 409 `already_done` if that held a secret. A different request with that key gets 409 `key_reused`. Each person may use 100,000 keys a day, and more get 429. They're kept in memory, at 300 to 500 bytes each, and logins fail if that fills up, so allow for them in STET_MEMORY.

## For makers of players

Both questions from a device get 200 with `allowed`, `protected`, `status`, `reason` and `explanation`. The player is what stops the picture, so it should ask regularly. It stops on `"allowed": false`, or on a 401, which means that it's been removed. It should keep playing through a 429, a 5xx or a lost connection.

**A refused start ends what the device was watching.** After `POST /playback` answers `"allowed": false`, `GET /playback` answers 404 `not_watching` until a start is allowed, even if the device's status recovers. So stop the picture, and send a new start to resume.
- A live event that's playing, and is still on air, is the exception. Only the new start is refused, and the event goes on.
- A device that's only told to stop when it asks keeps its playback, and may go on if its status recovers within 24 hours of its last report.

**A player has to report every day.** Once 24 hours have passed since a device's last report, allowed or refused, `GET /playback` answers 409 `report_again`, whatever the device's status. Keep playing, send `POST /playback` with the network that the device is on now, and stop only if that's refused. It's an ordinary start, so it's evidence and may spend a pass.
- A device that's watching a live event which is still on air never gets this answer. So leave `live_event` out of that start, since an event that has ended gets 404.
- A player may report sooner. During a live event it has to send `live_event` again, or it has started something else and is no longer protected.
- A removed device still gets 401, and one that isn't watching 404. Asking saves nothing.

**A repeat is just another start or stop,** since a device's `idempotency-key` is ignored. It's safe to retry, and a retry spends no second pass. But it's judged afresh, so don't retry an old request after sending a newer one. There's no limit on keys, but a device may start or stop only 60 times a minute.

## What's proved and what's tested

**Proved of the functions that decide,** for any household and any time. Days of evidence, membership and trips are dates in UTC, and "the last 21 days" includes today. So a trip of just over 19 times 24 hours can count as 21 days.

*Watching*
- A device that's watching a live event which is still on air is always told to go on, and may always rejoin it. Nothing else is protected.
- A rejoin spends no pass, and marks none as used.
- Only a device's own start or stop, or its removal, changes what it's watching.
- A refused start ends what the device was watching, unless that's a live event which is still on air. It then gets `not_watching` until a start is allowed.
- A removed device is refused, even during a live event.
- A device's status and reason are those in the table of statuses.
- Playback that isn't protected gets `report_again` if and only if the device's last report is 24 hours old or more. Until then it's told to stop when the device is outside, and only then. Every start, allowed or refused, is a report.
- Any device may start at home, on a network that its report makes the home, or anywhere until there's a home. Otherwise it may start if and only if it's rejoining its live event, a second place lets it in, it has a pass or an exception, it watched at home in the last three days, or it's due a pass.

*Passes and corrections*
- A start spends a pass if and only if the device is due one (`pass_available`), and isn't rejoining its live event. A device that has never been home gets none that way.
- Whatever a start leaves playing needs no pass, or uses or spends one, unless it's the live event that was already playing.
- Every pass lasts 21 days and is counted, unless it's taken back. No 365 days have more than 10 counted passes or 2 corrections, even if the clock is reset.
- Within those limits, the subscriber can always give a pass to a device that has none, or correct the home to a network that's in use.
- Taking back a pass returns that one pass and no more, gives the device the pass that it had before, and leaves every other device as it was.
- Taking one back is refused exactly as its table says, where `pass_used` means that the pass is *marked* as used. A marked pass stays marked.
- A pass is marked if the device needed it to start, other than to rejoin a live event. It's also marked if the device needed it to go on, unless a wrong clock has dated evidence in the future.
- If a refused start leaves a device watching nothing, and it's then given a pass, waiting doesn't mark that pass (src/refused_starts.stet).

*Evidence and the home*
- A report can add only one fact to the evidence: this device, this network, today. It does add that for the home, or if the device has used fewer than 8 networks that day.
- Evidence from the last 60 days is kept, unless its device is removed. A network's tally counts each day once, and counts it as shared only if two devices were there.
- Only a report, a correction or support changes the home, though naming a place can confirm it. There's only ever one home, since a household has one field for it.
- Unless it takes a move back, a report never moves a home that was chosen in the last 21 days, or where anyone started watching in them, even on a device that has been removed.
- One trip of under 21 days never moves the home, though two short trips to one network can. A move takes a resident's report from there, and any resident's evidence there from 20 or more days earlier. If there are no residents, any device will do.
- A report takes a move back if and only if it's from the old home, by a device that stayed behind, within the 90 days, and the move hasn't been confirmed. That start is allowed, and spends no pass or correction.
- The devices that stay behind are exactly those that last reported the old home. Each is behind until it reports or is removed, or the home moves again. Other devices' reports can't lock it out of the old home, unless they change the home again (src/wrong_moves.stet).
- Only a move leaves an old home to go back to. Naming the current home forgets that old home, and changes nothing else about the home or the corrections.

*Second places*
- A device is let in as `second_place` if and only if it last reported one, and is a member, or is that place's kept device and a member has evidence there from the last 14 days.
- Starts at second places can't keep that going by themselves. They leave the home alone, and 120 days after anyone last watched at home, nobody is let in that way (src/second_homes.stet).
- A membership begins or is extended only by the device's start at home, or by its last 60 days of evidence from a network that becomes the home, even a second place. Both always count, and only the device's removal shortens one.
- The home is never also a second place, and nor is an old home that could be taken back. No report changes a place, or makes one the home.
- Making a place the home removes just that place. Removing a device clears it from its places, and leaves the rest alone.
- Setting a place succeeds if and only if none of its refusals fits. It changes only that place, and confirms a move if and only if it names the old home.
- Setting a place uses a place change if and only if the subscriber gave it a new network. None is given back, and no 365 days have more than 3, even if the clock is reset.

**Proved for every route,** and also checked on each write (src/state.stet):
- Only the subscriber, their devices and staff change a household. Only the subscriber adds or removes a device, and only a device changes its playback.
- The home changes only to a network that the calling device has reported, or by the subscriber's using up a correction, or by staff in someone else's household. A move records the old home, and only the subscriber or staff can confirm it.
- Every new pass is counted. Only the subscriber can get one back: one at a time, not marked as used, and with no other device's pass changed.
- Only the subscriber and staff change a place. Each new network that the subscriber names uses a place change.
- Apart from a pass that's taken back, the numbers of passes, corrections and place changes ever used never fall, unless the whole household is deleted.
- Only staff start or end a live event. Only staff grant or revoke an exception, and never in their own household.

**Proved of privacy** (src/privacy.stet): nothing in another household makes any difference to a household's page, to the answer to `GET /playback` or its refusal, or to the household that a write starts from. That says nothing of timing, or of the replies to writes.

The proofs are about calls that return. Every change has to be saved, so even a start, a rejoin or a removal can fail if the disk is full, and any request can get 429. The proofs trust the server library to store rows, and to say who is calling and whose device a key is.

**Only tested:**
- That the routes pass those functions the right values, and save and send their answers, including the household's page with its `previous`, `places` and `member_until`. And that a home is learned and a move is recognized exactly when they should be. The household's functions and the running routes are both compared with a plain model (src/model.tests), which has live events, moves and passes that are taken back, daily reports, second places, exceptions, corrections, support's changes, reasons and times to the hour.
- Which error a refused place gets, and the memberships that existing devices start with (src/old_rows.stet).
- That every change first marks the passes that devices needed to go on. Also the usual cases in which a pass isn't marked, and how a pass from before there were marks is judged.
- That each caller reaches the right household, and that no reply to another subscriber, their device or a stranger depends on a household's devices, labels, playback, home, places, passes or support's notes.
- The limits on devices, labels and requests, and that one device or session can't use up another's open requests. So whatever an account's other sessions hold open, a subscriber can see the household, remove a device, change the password or delete the account, and other households are served.
- That a device's idempotency keys aren't stored, and a person's are. slow/key_flood.stet tries 600 devices for five minutes.
- Races, crashes and a full disk.

Start reading at src/household.stet. src/policy.stet has the numbers, and NOTES.md has the smaller rules and the known limits.
