# Reviews

## 2027-01-08, at 2a28161
One bug, in how a daemon is told to handle refused reports. The library's own answers followed
README.md and NOTES.md in every case that was tried.

**Tried,** on the released C library and the sample daemon:
- 50,000 drawn reports, corrections and plans under both of the sample's sets of limits, with lengths
  at the edge of each rule, tied stops and both ends of the clock. The driving left, the binding limit
  and the stop matched a new minute-by-minute model. Each wake-up time matched asking every minute,
  for up to 700 minutes. A shorter run was clean under the address and undefined-behavior sanitizers.
- Extreme numbers in every call on a driver, a million stops, ten years of history, eight threads
  asking at once, and handles that are made in one thread and dropped in another.
- Lost links, garbled, resent and late reports, plans that are too early, and README.md's examples.

Each input below is lines for `dist/dispatch`, separated by `;`, after `0 correct resting -10080 0`.

### Bugs
1. **Driving that's reported just after a lost link or a garbled report is dropped, and counts as a
   break.**
   - Input: `0 driving; 250 resting; 296 unknown; 297 driving 280; 297 stops 1:3 2:240`. The driver
     set off at 280, and the truck's report of that arrives a minute after the daemon has found the
     link lost. It's the same with `296 7`, a garbled report that the truck then sends again.
   - Right: "Stop soon. 3 min left (stint). Last stop: 1, 3 min away." They've driven 267 minutes,
     and rested only 30. That's what is printed without the line at 296. SPEC.md says that a suggested
     stop is within every limit, and rule 2 that time nobody can account for is never rest.
   - Seen: "refused  It's before the last report.", and then "Carry on. 269 min left (stint). Last
     stop: 2, 240 min away." That's 237 minutes past the limit, and only the log shows anything wrong.
   - Any daemon that follows README.md does this. The owner did decide that a report which is out of
     order is only logged, but that was for stale resends. This one is new, and is the truck's latest.
   - It can also cost a night's rest. With `0 driving; 250 resting; 300 unknown; 305 resting 250;
     1000 stops 1:0 2:100`, the link is back after five minutes and says that the rest goes on. The
     sleeping driver is told "Stop now" at 570, and has 0 left at 1000, where 270 is right.

### For the owner to decide
These follow the written rules, but could hurt a driver. The worst is first.
1. **A resend can turn driving into rest, with no refusal,** if two reports began in the same minute.
   `0 driving; 100 resting; 100 driving; 255 stops 1:10 2:260; 255 resting 100` goes from "Stop soon.
   15 min left" to "You may resume. 270 min left", for a driver who has driven 255 minutes without a
   break. NOTES.md lets the latest report hold, and README.md tells the daemon to pass resends on.
2. **Late reports can undo a corrected night's rest, even when they agree with the correction.**
   `0 unknown; 900 correct driving 0 200; 900 correct resting 200 900; 900 driving 0; 900 resting 200`
   leaves all 900 minutes as driving: "Rest until 1560. 0 min left". Without the two reports, 270 are
   left. Rules 9 and 10 ask for this, and only another correction gives the rest back.
3. **A driver who can reach a near stop may be told to rest 11 hours,** since the library doesn't
   know where the trip ends. `0 driving; 270 resting; 315 driving; 500 resting; 500 stops 1:0 2:20
   3:200` gives "Rest until 1160. 85 min left", even if stop 2 is the depot.
4. **A plan can name a minute at which the driver can't leave** (the open questions in NOTES.md).
   `0 driving; 250 resting; 250 stops 1:0 2:10 3:100; 250 depart 280; 400 wait` says to resume at
   280, and at 281 to rest until 295. With `0 driving; 150 resting; 150 stops 1:0 2:100; 150 depart
   700; 900 wait`, a driver who could have left until 680 is held until 700, and then until 810.
5. **Other work can go past a duty cap with no new prompt.** `0 stops 1:0 2:100; 0 working; 5000 wait`
   says "Stop now" for the shift at 780, and never mentions the weekly 60 hours.
6. **A correction that adds rest can take time away.** After `0 driving; 10 working; 25 driving;
   100 resting; 130 driving; 330 resting; 360 driving`, the line `400 correct resting 10 25` cuts the
   driving left from 215 to 30, though the rests at 100 and 330 still make a split break.

### Times
README.md's 9 ms, for ten years under a pairing without a full break, isn't the worst case. At 48
changes a day, with 1,000 stops and a busy machine, advice took 40 to 50 ms if the rests paired, and
0.8 s if none did. With a change every minute and no pair, it took 38 s. No real driver has such a
record. Filling in ten years newest first, which README.md advises against, took 36 s.

## 2027-01-08, a second look, at a2a300d
This looked where the review above didn't. It found another way into that review's bug, which is
still there, and two new bugs, in the C header's wording and the sample's reading of stops. The
library's own answers again followed NOTES.md in every case that was tried.

**Tried,** on the released C library and the sample daemon:
- 5,000 drawn setups that aren't the sample's: up to four limits, several splits of up to four
  parts, windows with breaks, work that counts, and pairings on each kind of limit. Each was accepted,
  and its memory was then overwritten and freed. In 200,000 calls, the record and all of the advice,
  prompts and ends of rests included, matched a new model. A shorter run was clean under sanitizers.
- README.md's instructions to the daemon, in the same calls. A handle with only the history that it
  asks for gave the same driving left, kind of prompt and wake-up time. For its stops, see 5 below.
- 5,000 drivers for a year, trimmed daily, which stayed at 17 MB. A new thread for each of 60,000
  calls, and four million refused setups, neither of which grew memory. Forks while threads are busy.
- README.md's first example as C99, static, with link-time optimization and in a shared object.
- Swapped reports, refused routes and corrections, a clock that jumps, and odd lines for the sample.

Inputs are written as in the review above.

### Bugs
1. **A whole drive counts as rest if its report arrives after the next one.** This is bug 1 above,
   but with no lost link or garbled report, so a cure that only covers those would miss it.
   - Input: `0 driving; 100 resting; 260 resting; 261 driving 110; 261 stops 1:0 2:15 3:260`. The
     truck reports rest from 100, driving from 110 and rest from 260, and the last two are swapped.
   - Right: "Rest until 305. 20 min left (stint). Last stop: 2, 15 min away.", as it is when they
     come in order. The driver has driven 250 minutes, with only 10 minutes' rest in between.
   - Seen: "refused  It's before the last report.", and then "You may resume. 270 min left (stint).
     Last stop: 3, 260 min away." That's 240 minutes past the limit.
   - The owner's decision to only log such a report was for resends, and this one was never accepted.
2. **The C header tells the daemon to do what README.md forbids, and that erases driving.** Of
   `out_of_order`, prompter.h says "Send it as a correction". README.md says to only log it, as the
   owner decided, but also sends its reader to the header for each call.
   - Input, in which the last line does as the header says: `0 driving; 200 resting; 250 driving;
     255 correct driving 210 250; 260 stops 1:5 2:250; 260 resting 200; 260 correct resting 200 250`.
   - Right: "Stop soon. 20 min left (stint). Last stop: 1, 5 min away.", as without that line. A
     stale resend mustn't undo the office's correction, which is what rule 9 is for.
   - Seen: "Carry on. 260 min left (stint). Last stop: 2, 250 min away." That's 230 minutes past the
     limit. A report has no end, so a daemon might also correct up to now, and erase all driving since.
3. **The sample makes up a stop from a line in which two travel times are missing.** This is minor.
   - Input: `0 driving; 0 stops 1: 2:300 3:`.
   - Right: the replay ends, as dispatch.c says it does at a line that it can't read.
   - Seen: "Stop soon. 270 min left (stint). Last stop: 300, 3 min away." There's no stop 300, and
     the only stop that has a travel time is out of reach.

### For the owner to decide
These follow the written rules, but could hurt a driver. The worst is first.
1. **One bad travel time can leave a driver heading for a stop that's out of reach.** The whole route
   is refused, and README.md says to log it and carry on. In `0 stops 1:100 2:250; 0 driving; 90 stops
   9:-1 1:60 2:210; 300 wait`, a jam has put stop 2 beyond the 180 minutes left, and a stop that's
   just been passed is given as -1. The sample keeps the old times and still suggests stop 2, so the
   driver passes stop 1 unwarned. Without the -1, they're told at 120 to stop there.
2. **Driving that a correction shows can still end in a break that wasn't taken.**
   - `0 driving; 100 resting; 200 stops 1:0 2:260; 200 correct driving 110 201` is refused, as it ends
     a minute ahead of the daemon's clock. The advice stays "You may resume. 270 min left", where 80
     is right. README.md has the daemon report `unknown` after a refused report, but not after this.
   - Ending it at 200 gives 80, but the driver is then resting again, and has 270 at 245 even if they
     never stopped. README.md leaves it to the daemon to report the right activity.
3. **A clock that was briefly ahead silences the library,** with no prompt or wake-up time. These
   were tried from C, as the sample's clock can't go back.
   - After one report at 1540, when it's really 100, advice is refused until 1540. NOTES.md says so,
     but README.md doesn't tell the daemon to build the handle again, and a correction doesn't help.
   - A correction can do it too, which NOTES.md doesn't say. Drive from 0, rest from 100, and correct
     100 to 210 to rest while the clock wrongly says 210. With it put right, report driving at 150 and
     rest at 160. Both are accepted, but advice is refused until 210, and all 60 minutes are driving.
4. **A plan for tomorrow morning takes over today's break.** With `0 stops 1:250 2:500; 0 driving;
   10 depart 1260; 250 resting; 1300 wait`, a driver who could go on at 295 is told "Rest until 1260",
   and loses the rest of the day. So dispatch can't give a plan until the last break before it is over.
5. **Passing stops only "to beyond `driving_left`", as README.md says, can name the wrong end of a
   rest.** `0 driving; 200 resting; 245 driving; 515 resting; 515 stops 1:0 2:10` gives "Rest until
   560", with 0 left. At 560 there are 70 left, so the daemon adds `3:200`, and the woken driver is told
   "Rest until 1175". With that stop passed at 515, they're told 1175 at once.
6. **Under the US limits, one more minute in the berth can cost three hours,** since a full break is
   in no pair. `0 driving; 360 berth; 959 driving; 1259 resting; 1439 working; 1639 wait` leaves 340
   minutes (shift). With each time from 959 on a minute later, it leaves 160.
