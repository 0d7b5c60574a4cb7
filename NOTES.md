# Notes

## Open questions
- **The spec gives no numbers.** Every length of time and every allowance is our own guess at a fair policy. They're all in src/policy.stet.
- **Who vouches for a network label?** We take a device's word for it. A tampered player that sends the home's label from elsewhere counts as home, so labels should be made where a subscriber can't forge them.
- **Whose day is a day?** We use UTC, so in some time zones one evening can count as two days.

## Rules that must always hold
1. A live event that I'm already watching is never cut off because my status changed.
2. When I remove a device, it stops at once, even during a live event. Nobody else can remove it.
3. However often a device reports a network in one day, that's one day's evidence.
4. My household has one home at a time, and it doesn't move because of a short trip, or while we still watch there.
5. A device on my home network can always watch.
6. Travel passes run out, and a household never gets more than its yearly share. Only support can make an exception.
7. No other subscriber can see or change my household.
