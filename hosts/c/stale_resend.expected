   0 correct  No stop ahead is in reach. 270 min left (stint).
   0 stops    Carry on. 270 min left (stint). Last stop: 1, 250 min away.
   0 driving  Carry on. 270 min left (stint). Last stop: 1, 250 min away.
 220 wake     Stop soon. 50 min left (stint). Last stop: 1, 30 min away.
 250 resting  No stop ahead is in reach. 20 min left (stint). Last stop: 1, 0 min away.
 260 berth    No stop ahead is in reach. 20 min left (stint). Last stop: 1, 0 min away.
 260 stops    Rest until 295. 20 min left (stint). Last stop: 1, 0 min away.
 280 refused  It's before the last report.
 280 resting  Rest until 295. 20 min left (stint). Last stop: 1, 0 min away.
 295 wake     You may resume. 270 min left (stint). Last stop: 2, 260 min away.
 521 wake     Rest until 910. 259 min left (shift). Last stop: 1, 0 min away.
 600 refused  It's before the last report.
 600 driving  Rest until 910. 180 min left (shift). Last stop: 1, 0 min away.
 910 wait     You may resume. 270 min left (stint). Last stop: 2, 260 min away.
