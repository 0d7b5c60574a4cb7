# Notes

## Open questions
None.

## Rules that must always hold
1. A live event that I'm already watching is never cut off because my status changed.
2. When I remove a device, it stops at once, even during a live event. Nobody else can remove it.
3. However often a device reports a network in one day, that's one day's evidence.
4. My household has one home at a time, and it doesn't move because of a short trip, or while we still watch there. The one exception is that a device which stayed behind can take a move back, whoever is watching at the new home.
5. A device on my home network can always watch.
6. Travel passes run out, and a household never gets more than its yearly share. Only support can make an exception.
7. No other subscriber can see or change my household.
8. While a move can be taken back, a device that stayed behind can always start at our old home.
9. No other report moves our home, unless it shows a lasting move.
10. Only a live event that's on air is told to go on 24 hours or more after the device's last report.
11. A second place never becomes a second home. It lets a device watch only there, and only if it's a member, or is the one kept device and a member has been there in the last 14 days.
12. Our home is never also a second place, and no report makes a second place the home.
13. I never make more than 3 place changes in any 365 days.
14. Taking back a pass returns that one pass and no more, and leaves every other device's pass as it was.
15. Only I can take back my household's passes.
16. Requests that my other sessions hold open can't stop me removing a device.
17. After a refused start, a device isn't told to go on until a start is allowed, unless it was watching a live event that was then on air.
18. Once I'm watching a live event, rejoining it costs nothing, and a refused start doesn't interrupt it.

## Other rules
- The spec gives no numbers, so ours are in src/policy.stet. The claims and the model repeat them on purpose, so change those too.
- A day is a day in UTC, so in some time zones one evening can count as two.
- One account is one subscription and one household. Billing, and how many may watch at once, are someone else's job. Someone who deletes their account and joins again has a new household, with 10 passes.
- A household has at most 20 devices. A label has 1 to 64 bytes, a device's name 100, an event's title 200 and an exception's note 500.
- We take a device's word for its label, so labels should be made where a subscriber can't forge them. A tampered player that sends the home's label from elsewhere counts as home. One that never repeats a label keeps its household learning, as does removing and adding the devices every two days.
- Two homes can share a subscription with true labels, and spend no pass:
  - for ever, by using one device's key in both, or by removing and adding their TVs every six days before there's a home
  - for eight months, by making one the home and the other a second place, and swapping them with the year's two corrections.
- The first home can be a wrong one, such as a hotel where two phones watched on three days. It can't be taken back, so the TV at the real home is refused for about 60 days, unless the subscriber corrects it.
- A refused report is still evidence. A start for an event that isn't on air gets 404, isn't a report at all, and ends nothing.
- Only a device's first 8 networks of a day are evidence, but the home always is, even in the report that makes it the home. A second place isn't, so a member's ninth network of the day does nothing for a kept device. A correction doesn't bring back a report that wasn't kept.
- Removing a device deletes its evidence, its membership, its pass and its exception. The pass stays spent, and the date on which it last watched at home is kept. Removing every device before there's a home starts the learning again.
- A removed device's last day at home delays a move for 21 days, or replacing the only TV could hand the home to a phone that's away. So removing someone who stayed on at the old home doesn't move it at once, though a correction does.
- A device can't be given a pass while it has one, and coming home doesn't end or refund it.
- A pass can count as used though nobody watched on it, as when a device was told to stop, was given one and never asked again.
- We don't keep when a live event ended. So in judging whether a pass was used, one that has ended is taken to have ended just after the household last changed.
- A pass from before passes could be taken back also counts as used if its device has reported since it began, and has evidence from away on or after that day. The pass before it wasn't kept, so taking it back leaves `pass_ends_at` null.
- Evidence has no time of day. So a device that's given a pass on the day that it leaves counts as having been home since, and spends a second pass 21 days later.
- A move gives no passes back. So a move or a new router can cost each device a pass, unless the subscriber corrects the home within two days. In a large household that can be all 10 in one day, and a correction gives none back.
- A household that moves with all new devices is refused until the move is recognized, unless the subscriber corrects the home or gives them passes. That takes 21 days if the old devices are removed, and 60 if they aren't. If just one old phone comes along, it has to watch there on 14 days, since new devices don't count.
- Someone who moves alone and watches every third day is refused from day 24, when their pass ends, until day 42, unless they correct the home. If they watch only every fifth day, or less often, their move is never recognized.
- A move needn't be confirmed. If nobody starts watching at home for 21 days, each of these moves it, unless it's at a second place:
  - a month's holiday, or two trips to one cottage, such as a night and then six days three weeks later
  - daily use elsewhere of a relative's tablet that has visited once, or after 60 such days, of one that never has
  - a student's phone on campus, even if the TV at home plays one live event all that time.
- A family that's at its second place doesn't hold its home, so after 60 days a device that was never there can move it.
- A device stays behind however long ago it last reported the old home. One start of its own can take back a real move that wasn't confirmed, and the family is then refused at its new home for up to 60 days, unless the subscriber corrects it.
- After a wrong move, a phone that starts at the old home before a device that stayed behind does can spend a pass there.
- Two long stays in a row move the home twice, and a TV that never left is then refused.
- The home can be set only to a network that a device last reported, or has used in the last 60 days.
- A move that was made before moves could be taken back can't be.
- A request for a place gets its 404s before any 409. Sending a place again just as it is costs nothing.
- One device may be kept at both places. Changing a place's device takes effect at once, so devices can take turns at being the kept one. Each can start a live event in its turn, and stays protected.
- A member's visit counts for a kept device even if it was refused, or came before the place was named or before the visitor was a member.
- Evidence from a second place counts toward a move once the place is deleted or replaced. So if nobody has watched at home for 21 days, the next report from there can move the home.
- A device that was there before memberships were kept goes by its evidence from the home, and from the old home before a move that hasn't been confirmed. Nothing says which other networks were once the home, and evidence that had been forgotten is gone.
- A change of home or of a place by the subscriber or by support, a revoked exception, or a pass that's taken back, doesn't interrupt a live event either. Deleting the account does.
- A live event has no longest length. It's protected until staff end it, so one that they forget lets its viewers watch it anywhere for ever. An outside device that stops at half time can't come back.
- A live event that has ended is ordinary playback, so going on with it can use a pass. Its 24 hours run from the device's last report, even if that was a rejoin or a refused start.
- We don't keep whether a report was refused. So playback that outlasted a refusal, before refusals ended it, may go on or use a pass until that report is 24 hours old.
- On a full disk every start gets 507, even at home, despite rules 5 and 8, and so does a rejoin. So do removing a device, despite rule 2, logging in, ending an event and taking back a pass. Whatever is playing goes on, since a player that's asked to report again keeps playing through a 507.
- Staff can't act as support for their own household, or add or remove anyone's devices. An exception outlasts the dismissal of whoever granted it, and the subscriber can read its note.
- The last admin can delete their account, and it then takes a restart with a new ADMIN_NAME to get another.
- A new password leaves devices signed in.
- A device may start or stop 60 times a minute, and a subscriber may add a device, correct the home, set a place or take back a pass as often. More get 429.
- Each device and each session may have 8 requests open at once. More get 429, and none can use up another's share.
- An account keeps 20 sessions, and a further login ends the one that was used least recently. Its sessions share one limit on wrong passwords, so one that keeps guessing can hold up a change of password, though not the removal of a device.
- A household's page lists its 50 busiest networks of the last 60 days. It goes on showing a device's exception, with its note, and its live event after they've ended. Revoking such an exception gets `no_exception`.
- If the clock jumps ahead, a household's next report forgets the evidence that then looks too old, and putting the clock right doesn't restore it. A report, a pass, a move or a day at home that was dated ahead keeps that date, and its 24 hours, 90 days or 120 days of membership run from then.
