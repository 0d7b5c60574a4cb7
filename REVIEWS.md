# Reviews

## 2027-01-07, of 6658ae0

Two bugs, both in taking back a pass. In each case the TV and phones A and B start at `house` on days -2, -1 and 0, which makes it the home. Nobody sends `DELETE /playback`, and times are noon UTC unless one is given.

### Bug 1: taking back other devices' passes lets a phone watch away for eight weeks, and spend none
**Input.** The subscriber adds 10 spare devices, which never watch. On each of days 3 to 59:
1. The TV starts at `house`.
2. The subscriber gives each spare a pass, which leaves none.
3. A starts at `flat`, and is refused as `no_passes_left`.
4. The subscriber takes back the 10 passes.
5. A asks `GET /playback`, and asks again 23 hours later.

**Right answer.** A is told to stop, or its watching costs a pass and ends on day 24, as it does without steps 2 and 4. Rule 6 of NOTES.md says that passes run out, and `pass_used` is there so that giving and taking back every day buys no watching.

**What it did.** Every take-back got 204. A was told `"allowed": true`, as `pass_available`, every time from day 3 to day 59, and 10 passes were still left. B did the same at `dorm` on the same days. A household with one pass left needs no spares: giving it to B and taking it back worked too. The player has to go on asking after its start is refused, but sends its true label.

### Bug 2: a pass is `pass_used` by a phone that hasn't watched for 70 days
**Input.** On day 70 A starts at `hotel`, and is refused as `not_seen_at_home`. It sends nothing more. At 17:00 the subscriber gives A a pass, and at once takes it back.

**Right answer.** 204, with 10 passes left. This is the ticket's pass for the wrong phone. A made no start on it, and had nothing to go on with: by README.md, what it watched on day 0 ended when that report was 24 hours old.

**What it did.** 409 `pass_used`, with 9 left. It answers 204 if A hadn't been refused, or had sent `DELETE /playback` on day 0.

### For the owner to decide
These follow from limits that README.md or NOTES.md gives. I saw each, and each could hurt someone.
- **A full disk stops a removal.** The removal got 507, and the device was told to go on. Logging in, ending an event, starting at home, rejoining a live event and taking back a pass got 507 too.
- **A pass that nobody watched on can be lost.** A device was told to stop, was given a pass, and never asked again: `pass_used`. The same came of a pass given during a live event, though the event ended after the device's 24 hours, so the pass could never have let it go on. Removing a device also loses its unused pass.
- **Two homes can share a subscription for eight months, without meeting.** Correct the home to `flat` on day 1 and name `house` as a place, then swap them back on day 120. Each one's TV was allowed until day 239, with no pass spent. Is that within rule 11?
- **Several non-members can watch a final at a second place.** Make each the kept device just while it starts. Two did, and both stayed protected.
- **A device that was never home can take the home** from a family that's at its second place. Nobody watched at `house` after day 0, and C watched at `flat` from day 40. On day 60 that became the home, and A was then refused at `house`.
- **Two long stays in a row lock out the TV.** After 21 days at one network and 21 at another, the TV that never left was refused at `house`.
- **A stay of 19 days and 3 minutes moved the home,** since it touched 21 dates in UTC. Back at `house`, each phone that started before the TV spent another pass.
- **A pass given on the day of leaving** was followed by a second, with no visit home.
- **A live event that staff forgot** could be rejoined from anywhere 400 days later.
- **A member's ninth network of the day** left the kept device refused as `needs_member`, just after the member watched there.
- **One report with the clock a year ahead** erased the evidence for good. A phone that was home the day before was then `not_seen_at_home`.

### What else I tried, and found sound
Cases that span days, and the full disk, ran through the real routes on a simulated clock and disk. The rest ran on the built server.
- A stranger, another subscriber and a device on ten routes. Staff on their own household, dismissed staff, a new password, a deleted account whose name is used again, and a member who takes the old admin's name.
- Empty, longest, too long and odd names and labels, odd place numbers and exception lengths, and paging through 251 events.
- 40 requests for passes and 28 take-backs, 20 at a time, which spent and returned exactly 10. Repeats with an idempotency key, also after a removal.
- A kill during a live event, a power loss, and data from the builds before second places and before take-backs.
- Taking back a pass just before and just after an exception ends.
- The largest household: 20 devices with 8 new 64-byte labels a day for 61 days, and then a restart. I didn't time that on the built server.

## 2027-01-07, of 74e5713

A second look at the same code, in places that the review above left out. I found no new bug. Its two bugs haven't been fixed, and I didn't try them again.

### For the owner to decide
These follow from rules or limits in README.md or NOTES.md, or from the server library's. I saw each, and each could hurt someone. The home is `house` from day 0, unless a case says otherwise.
- **Someone who knows the password can block their own removal.** A second session held 64 unfinished requests open, sending a byte on each every 20 seconds. The owner, freshly logged in, got 429 from `DELETE /devices/:id`, `POST /password` and `DELETE /me`, and the device played on. That lasted until I closed them, after 200 seconds. Support has no route to remove a device or end a session. Is that within rule 2?
- **A weekend away can become a new subscriber's first home.** With no home yet, the TV watched alone at `house` on days 0 to 5, and two phones at `hotel` on days 6 to 8. The hotel became the home, with no `previous`. The TV was refused at `house` every day from 9 to 67, since nobody corrected it.
- **A light viewer's move is never recognized.** One TV moved to `flat` and started there every fifth day, or once a week. It was refused from the end of its pass, and after 400 days the home was still `house`. NOTES.md mentions only the delay for someone who watches every third day.
- **A new router can use up the year's passes in a day.** Eleven devices reported the new label daily. On day 3, ten spent a pass and the last was refused as `no_passes_left`. After a correction that same day, none were left, and taking one back got `pass_used`.
- **One start at the old home locks out a family that has moved.** A and B watched at `flat` daily from day 1, and nobody confirmed the move. The TV that they'd left started once at `house` on day 110. A was then refused as `not_seen_at_home` until day 170.
- **Reconnecting to a final costs a pass.** A and B started it at `hotel` at 23:00 on day 2. At 00:05 A rejoined, which spent a pass that couldn't be taken back, though a rejoin is allowed without one. B stayed connected, and spent none.
- **Two homes can share a subscription with true labels, and spend no pass.**
  - With one device's key in both homes, a start at `house` each day kept `flat` allowed as `short_trip` for all 130 days that I tried.
  - With one TV in each and no home yet, removing and adding them every six days kept the household `learning` for all 120 days.
- **Deleting the account resets the passes.** A household with none left joined again under the same name, and was `learning` with 10. Billing would have to catch that.
- **Devices' idempotency keys can fill the memory, within their rate limits.** With `STET_MEMORY=64M`, 600 devices that each sent a new key every second filled it in three minutes, after about 100,000 starts. Another subscriber's login then got 503, and so did a sign-up, though that subscriber's TV could still start at home. I didn't try a larger limit.
- **The page goes on showing what has ended.** On day 100 a device still showed an `exception` that ended on day 1, with its note, and a `live_event` that ended on day 0. Revoking the exception got `no_exception`.

### What else I tried, and found sound
Cases that span days or move the clock ran through the real routes on a simulated clock. The rest ran on the built server.
- Requests whose body was still arriving when the device was removed, the member of staff dismissed, the password changed or the account deleted. Each was refused. A dismissal left that person's own live event playing.
- Eight strangers' households holding 1,792 unfinished requests. Another household's calls still took under 0.1 s.
- The largest household on the built server, with its 60 days of data written by a scratch copy that backdates reports. The page, a start and a removal each took about 20 ms. With all 20 devices starting or asking flat out, another household's start took at most 0.31 s.
- A data file that was cut short, emptied, deleted or partly overwritten, a second server on the same data, and an old build on new data. Each refused to start, and said why. Data reached through a link worked, and so did data from the first saved layout (18fa2d5).
- Support's lookup of names with spaces, `%2F`, `?`, `#`, `key:`, accents or another case. Public routes with a device's key or an ended session. Misspelled and repeated fields, broken UTF-8 and odd cursors.
- The clock set back an hour across midnight, and then a kill. A live event stayed protected, and an unused pass could be taken back.
