# Notes

## Open questions
SPEC.md is a brief, and leaves these to us. Each has the answer that the library gives today.

1. **Is unknown time driving?** SPEC.md only says that it isn't rest. A stop has to be reachable
   whatever the driver was doing, so unknown time counts against every limit, as driving does. All
   time before the first report is unknown, so a new driver is told to stop until the daemon fills
   in their history or they have rested.
2. **What does a split break give back?** All of the limit, at the end of its last part, as in the
   EU's 15 + 30 minutes. The US sleeper-berth split, which recounts from the end of the *first*
   part, can't be expressed. Supplying it as a split would allow too much driving.
3. **Does a duty limit forbid other work, or only driving?** Every limit is a limit on driving. A
   working driver who has no driving left is told to stop, and the daemon can see from the binding
   limit whether other work may go on.
4. **May a driver resume with nowhere to stop?** No. A rested driver for whom no stop ahead is in
   reach is told that, and isn't told to resume.

## Rules that must always hold
1. Every minute of my day is exactly one activity, and a report or a correction changes only the
   minutes that it names.
2. Time that nobody can account for never counts as my rest.
3. My split break counts only when its parts are long enough and come in the company's order.
4. A stop that I'm sent to is the last one that I can reach within every limit. If there's none,
   I'm told so.
5. I'm never told to resume unless I can reach a stop ahead within every limit.
6. A daemon that sleeps until the wake-up time never gives me a prompt late.
7. Bad data from my truck is refused, and neither changes my record nor crashes the daemon.
