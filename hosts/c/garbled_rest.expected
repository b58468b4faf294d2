   0 correct  No stop ahead is in reach. 270 min left (stint).
   0 stops    Carry on. 270 min left (stint). Last stop: 1, 250 min away.
   0 driving  Carry on. 270 min left (stint). Last stop: 1, 250 min away.
 220 wake     Stop soon. 50 min left (stint). Last stop: 1, 30 min away.
 250 resting  Rest until 295. 20 min left (stint). Last stop: 1, 0 min away.
 255 refused  There's no such activity.
 255 7        Stop soon. 20 min left (stint). Last stop: 1, 0 min away.
 256 wake     No stop ahead is in reach. 19 min left (stint).
 275 wake     Stop now. 0 min left (stint).
 300 resting  Rest until 345. 0 min left (stint).
 300 stops    Rest until 345. 0 min left (stint). Last stop: 1, 0 min away.
 305 correct  You may resume. 270 min left (stint). Last stop: 2, 150 min away.
