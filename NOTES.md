# Notes

## Open questions
- **The spec gives no numbers.** Every length of time and every allowance is our own guess at a fair policy. They're in src/policy.stet. The claims and the model repeat them on purpose, so change those too.
- **Who vouches for a network label?** We take a device's word for it. A tampered player that sends the home's label from elsewhere counts as home, and one that never repeats a label keeps its household learning. So labels should be made where a subscriber can't forge them.
- **Whose day is a day?** We use UTC, so in some time zones one evening can count as two days.
- **Should a move give passes back?** Today it doesn't, so a move or a new router can cost each device a pass, unless the subscriber corrects the home within two days.
- **Should a move with all new devices be let in sooner?** They're refused until the move is recognized, unless the subscriber corrects the home or gives them passes.
- **Should a removed device's last day at home still delay a move?** Today it does, for 21 days, or replacing the only TV could hand the home to a phone that's away. So removing someone who stayed on at the old home doesn't move it at once, though a correction does.

## Rules that must always hold
1. A live event that I'm already watching is never cut off because my status changed.
2. When I remove a device, it stops at once, even during a live event. Nobody else can remove it.
3. However often a device reports a network in one day, that's one day's evidence.
4. My household has one home at a time, and it doesn't move because of a short trip, or while we still watch there.
5. A device on my home network can always watch.
6. Travel passes run out, and a household never gets more than its yearly share. Only support can make an exception.
7. No other subscriber can see or change my household.

## Other rules
- One account is one subscription and one household. Billing, and how many may watch at once, are someone else's job.
- A household has at most 20 devices. A label has 1 to 64 bytes, a device's name 100, an event's title 200 and an exception's note 500.
- A refused report is still evidence. A report for an event that isn't on air gets 404, and isn't.
- Only a device's first 8 networks of a day are evidence, but the home always is, even in the report that makes it the home.
- Removing a device deletes its evidence, its pass and its exception. The pass stays spent, and the date on which it last watched at home is kept. Removing every device before there's a home starts the learning again.
- A device can't be given a pass while it has one, and coming home doesn't end or refund it.
- The home can be set only to a network that a device last reported, or has used in the last 60 days. Naming the current home costs nothing.
- A change of home by the subscriber or by support, or a revoked exception, doesn't interrupt a live event either. Deleting the account does.
- A live event has no planned end. It's protected until staff end it, and its viewers then go by their status.
- A device that's told to stop keeps its playback, and may go on if its status recovers.
- Staff can't act as support for their own household, or add or remove anyone's devices. An exception outlasts the dismissal of whoever granted it, and the subscriber can read its note.
- A new password leaves devices signed in.
- A device may start or stop 60 times a minute, and a subscriber may add a device or correct the home as often. Each device may have 8 requests open at once, and each person 64. More get 429, and no caller can use up another's share.
- A household's page lists its 50 busiest networks of the last 60 days.
- Evidence has no time of day. So a device that watched at home on the day that its pass began counts as having been home since.
- Only a start spends a pass. A device that's already watching when its short trip ends goes on as `pass_available`.
