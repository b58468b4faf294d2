   0 correct  No stop ahead is in reach. 270 min left (stint).
   0 stops    Carry on. 270 min left (stint). Last stop: 1, 260 min away.
   0 driving  Carry on. 270 min left (stint). Last stop: 1, 260 min away.
 210 resting  You may resume. 70 min left (stint). Last stop: 1, 50 min away.
 255 correct  Rest until 295. 30 min left (stint).
 255 stops    Rest until 295. 30 min left (stint). Last stop: 1, 0 min away.
 260 resting  Rest until 295. 30 min left (stint). Last stop: 1, 0 min away.
 295 wake     You may resume. 270 min left (stint). Last stop: 3, 250 min away.
 310 driving  Carry on. 255 min left (stint). Last stop: 3, 250 min away.
 310 stops    Carry on. 255 min left (stint). Last stop: 3, 235 min away.
