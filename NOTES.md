# Notes

## Rules that must always hold
1. A live event that I'm already watching is never cut off because my status changed, whoever changed it, or because another start was refused. Rejoining it costs nothing.
2. When I remove a device, it stops at once, even during a live event. Nobody else can remove it, and requests that my other sessions hold open can't stop me.
3. However often a device reports a network in one day, that's one day's evidence.
4. My household has one home at a time. A report moves it only if it shows a lasting move, and never because of a short trip or while we still watch there. The one exception is that while a move can be taken back, a device that stayed behind can always start at our old home and take it back, whoever is watching at the new one.
5. A device on my home network can always watch.
6. Travel passes run out, and a household never gets more than its yearly share. Only support can make an exception. Only I can take a pass back, which returns that one and no more, and leaves every other device's as it was.
7. No other subscriber can see or change my household.
8. Only a live event that's on air is told to go on 24 hours or more after the device's last report, or outlasts a refused start. Anything else needs a new start.
9. A second place never becomes a second home. It's never also our home, and no report makes it the home. It lets a device watch only there, and only if it's a member, or is the one kept device and a member has been there in the last 14 days.
10. I never make more than 3 place changes in any 365 days.

## Other rules and limits

### Accounts and staff
- One account is one subscription and one household. Billing, and how many may watch at once, are someone else's job.
- Deleting an account stops its devices, even during a live event. Someone who then joins again has a new household, with 10 passes.
- A new password leaves devices signed in.
- An account keeps 20 sessions, and a further login ends the one that was used least recently. Its sessions share one limit on wrong passwords, so one that keeps guessing can hold up a change of password, though not the removal of a device.
- Staff can't act as support for their own household, add anyone's devices or end their sessions. An exception outlasts the dismissal of whoever granted it, and the subscriber can read its note.
- The last admin can delete their account, and it then takes a restart with a new ADMIN_NAME to get another.

### Devices, requests and the page
- A household has at most 20 devices. A label has 1 to 64 bytes, a device's name 100, an event's title 200 and an exception's note 500.
- Removing a device deletes its evidence, its membership, its pass and its exception. The pass stays spent, even if it wasn't used. Removing every device before there's a home starts the learning again.
- A subscriber may add a device, correct the home, set a place or take back a pass 60 times a minute. More get 429.
- Each device and each session may have 8 requests open at once. More get 429, and none can use up another's share.
- A household's page lists its 50 busiest networks of the last 60 days. It goes on showing a device's exception, with its note, and its live event after they've ended. Revoking such an exception gets `no_exception`.

### Evidence
- Since days are in UTC, in some time zones one evening can count as two, and a trip of just over 19 times 24 hours can count as 21 days.
- Only a device's first 8 networks of a day are evidence, but the home always is, even in the report that makes it the home. A second place isn't, so a member's ninth network of the day does nothing for a kept device. A correction doesn't bring back a report that wasn't kept.
- We take a device's word for its label, so labels should be made where a subscriber can't forge them. A tampered player that sends the home's label from elsewhere counts as home. One that never repeats a label keeps its household learning, as does removing and adding the devices every two days.
- Two homes can share a subscription with true labels, and spend no pass:
  - for ever, by using one device's key in both, or by removing and adding their TVs every six days before there's a home
  - for eight months, by making one the home and the other a second place, and swapping them with the year's two corrections.

### Moving
- A move gives no passes back. So a move or a new router can cost each device a pass, unless the subscriber corrects the home within two days. In a large household that can be all 10 in one day, and a correction gives none back.
- Removing someone who stayed on at the old home doesn't move it for 21 days, though a correction does. Otherwise replacing the only TV could hand the home to a phone that's away.
- A household that moves with all new devices is refused until the move is recognized, unless the subscriber corrects the home or gives them passes. That takes 21 days if the old devices are removed, and 60 if they aren't. If just one old phone comes along, it has to watch there on 14 days, since new devices don't count.
- Someone who moves alone and watches every third day is refused from day 24, when their pass ends, until day 42, unless they correct the home. If they watch only every fifth day, or less often, their move is never recognized.

### A wrong home
- The first home can be a wrong one, such as a hotel where two phones watched on three days. It can't be taken back, so the TV at the real home is refused for about 60 days, unless the subscriber corrects it.
- A move needn't be confirmed. If nobody starts watching at home for 21 days, each of these moves it, unless it's at a second place:
  - a month's holiday, or two trips to one cottage, such as a night and then six days three weeks later
  - daily use elsewhere of a relative's tablet that has visited once, or after 60 such days, of one that never has, even while the family is at its second place
  - a student's phone on campus, even if the TV at home plays one live event all that time.
- After a wrong move, a phone that starts at the old home before a device that stayed behind does can spend a pass there. If none stayed behind, no report takes the move back.
- Two long stays in a row move the home twice, and a TV that never left is then refused.
- A device stays behind however long ago it last reported the old home. One start of its own can take back a real move, unless that was confirmed or the device removed. The family is then refused at its new home for up to 60 days, unless the subscriber corrects it.

### Passes
- Coming home doesn't end or refund a pass.
- A pass can count as used though nobody watched on it, as when a device was told to stop, was given one and never asked again.
- We don't keep when a live event ended. So in judging whether a pass was used, one that has ended is taken to have ended just after the household last changed.
- Evidence has no time of day. So a device that's given a pass on the day that it leaves counts as having been home since, and spends a second pass 21 days later.

### Second places
- We can't tell a student from a friend who visits every four months.
- A household that moves to its second place has to correct its home, or it's refused there once its memberships end.
- One device may be kept at both places. Changing a place's device takes effect at once, so devices can take turns at being the kept one. Each can start a live event in its turn, and stays protected.
- A member's visit counts for a kept device even if it was refused, or came before the place was named or before the visitor was a member.
- Evidence from a second place counts toward a move once the place is deleted or replaced. So if nobody has watched at home for 21 days, the next report from there can move the home.

### Live events
- A start for an event that isn't on air gets 404, isn't a report at all, and ends nothing.
- A live event has no longest length, so one that staff forget to end lets its viewers watch it anywhere for ever. An outside device that stops at half time can't come back.
- A live event that has ended is ordinary playback, so going on with it can use a pass. Its 24 hours run from the device's last report, even if that was a rejoin or a refused start.

### A full disk or a wrong clock
- On a full disk every start gets 507, even a rejoin or one at home, despite rules 1, 4 and 5. So do removing a device, despite rule 2, logging in, ending an event and taking back a pass. Whatever is playing goes on, since a player that's asked to report again keeps playing through a 507.
- If the clock jumps ahead, a household's next report forgets the evidence that then looks too old, and putting the clock right doesn't restore it. A report, a pass, a move or a day at home that was dated ahead keeps that date, and its 24 hours, 90 days or 120 days of membership run from then.

### Data from older versions
- A move that was made before moves could be taken back can't be.
- A device that was there before memberships were kept goes by its evidence from the home, and from the old home before a move that hasn't been confirmed. Nothing says which other networks were once the home, and evidence that had been forgotten is gone.
- A pass from before passes could be taken back also counts as used if its device has reported since it began, and has evidence from away on or after that day. The pass before it wasn't kept, so taking it back leaves `pass_ends_at` null.
- We don't keep whether a report was refused. So playback that outlasted a refusal, before refusals ended it, may go on or use a pass until that report is 24 hours old.
