# Reviews

## 2027-01-08, at 2a28161
One bug, in how a daemon is told to handle refused reports. The library's own answers followed
README.md and NOTES.md in every case that was tried.

**Tried,** on the released C library and the sample daemon:
- 50,000 drawn reports, corrections and plans under both of the sample's sets of limits, with lengths
  at the edge of each rule, tied stops and both ends of the clock. The driving left, the binding limit
  and the stop matched a new minute-by-minute model. Each wake-up time matched asking every minute,
  for up to 700 minutes. A shorter run was clean under the address and undefined-behavior sanitizers.
- Extreme numbers in every call on a driver, a million stops, ten years of history, eight threads
  asking at once, and handles that are made in one thread and dropped in another.
- Lost links, garbled, resent and late reports, plans that are too early, and README.md's examples.

Each input below is lines for `dist/dispatch`, separated by `;`, after `0 correct resting -10080 0`.

### Bugs
1. **Driving that's reported just after a lost link or a garbled report is dropped, and counts as a
   break.**
   - Input: `0 driving; 250 resting; 296 unknown; 297 driving 280; 297 stops 1:3 2:240`. The driver
     set off at 280, and the truck's report of that arrives a minute after the daemon has found the
     link lost. It's the same with `296 7`, a garbled report that the truck then sends again.
   - Right: "Stop soon. 3 min left (stint). Last stop: 1, 3 min away." They've driven 267 minutes,
     and rested only 30. That's what is printed without the line at 296. SPEC.md says that a suggested
     stop is within every limit, and rule 2 that time nobody can account for is never rest.
   - Seen: "refused  It's before the last report.", and then "Carry on. 269 min left (stint). Last
     stop: 2, 240 min away." That's 237 minutes past the limit, and only the log shows anything wrong.
   - Any daemon that follows README.md does this. The owner did decide that a report which is out of
     order is only logged, but that was for stale resends. This one is new, and is the truck's latest.
   - It can also cost a night's rest. With `0 driving; 250 resting; 300 unknown; 305 resting 250;
     1000 stops 1:0 2:100`, the link is back after five minutes and says that the rest goes on. The
     sleeping driver is told "Stop now" at 570, and has 0 left at 1000, where 270 is right.

### For the owner to decide
These follow the written rules, but could hurt a driver. The worst is first.
1. **A resend can turn driving into rest, with no refusal,** if two reports began in the same minute.
   `0 driving; 100 resting; 100 driving; 255 stops 1:10 2:260; 255 resting 100` goes from "Stop soon.
   15 min left" to "You may resume. 270 min left", for a driver who has driven 255 minutes without a
   break. NOTES.md lets the latest report hold, and README.md tells the daemon to pass resends on.
2. **Late reports can undo a corrected night's rest, even when they agree with the correction.**
   `0 unknown; 900 correct driving 0 200; 900 correct resting 200 900; 900 driving 0; 900 resting 200`
   leaves all 900 minutes as driving: "Rest until 1560. 0 min left". Without the two reports, 270 are
   left. Rules 9 and 10 ask for this, and only another correction gives the rest back.
3. **A driver who can reach a near stop may be told to rest 11 hours,** since the library doesn't
   know where the trip ends. `0 driving; 270 resting; 315 driving; 500 resting; 500 stops 1:0 2:20
   3:200` gives "Rest until 1160. 85 min left", even if stop 2 is the depot.
4. **A plan can name a minute at which the driver can't leave** (the open questions in NOTES.md).
   `0 driving; 250 resting; 250 stops 1:0 2:10 3:100; 250 depart 280; 400 wait` says to resume at
   280, and at 281 to rest until 295. With `0 driving; 150 resting; 150 stops 1:0 2:100; 150 depart
   700; 900 wait`, a driver who could have left until 680 is held until 700, and then until 810.
5. **Other work can go past a duty cap with no new prompt.** `0 stops 1:0 2:100; 0 working; 5000 wait`
   says "Stop now" for the shift at 780, and never mentions the weekly 60 hours.
6. **A correction that adds rest can take time away.** After `0 driving; 10 working; 25 driving;
   100 resting; 130 driving; 330 resting; 360 driving`, the line `400 correct resting 10 25` cuts the
   driving left from 215 to 30, though the rests at 100 and 330 still make a split break.

### Times
README.md's 9 ms, for ten years under a pairing without a full break, isn't the worst case. At 48
changes a day, with 1,000 stops and a busy machine, advice took 40 to 50 ms if the rests paired, and
0.8 s if none did. With a change every minute and no pair, it took 38 s. No real driver has such a
record. Filling in ten years newest first, which README.md advises against, took 36 s.
