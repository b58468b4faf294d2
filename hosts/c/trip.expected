   0 correct  No stop ahead is in reach. 270 min left (stint).
   0 stops    Carry on. 270 min left (stint). Last stop: 2, 250 min away.
   0 working  Carry on. 270 min left (stint). Last stop: 2, 250 min away.
  30 driving  Carry on. 270 min left (stint). Last stop: 2, 250 min away.
 130 resting  You may resume. 170 min left (stint). Last stop: 2, 150 min away.
 145 driving  Carry on. 170 min left (stint). Last stop: 2, 150 min away.
 265 wake     Stop soon. 50 min left (stint). Last stop: 2, 30 min away.
 295 resting  Rest until 325. 20 min left (stint). Last stop: 2, 0 min away.
 325 wake     You may resume. 270 min left (stint). Last stop: 5, 250 min away.
 330 driving  Carry on. 270 min left (stint). Last stop: 5, 250 min away.
 390 unknown  Carry on. 210 min left (stint). Last stop: 5, 190 min away.
 450 stops    Carry on. 150 min left (stint). Last stop: 4, 90 min away.
 450 driving  Carry on. 150 min left (stint). Last stop: 4, 90 min away.
 455 correct  Carry on. 225 min left (daily driving). Last stop: 5, 185 min away.
 480 stops    Carry on. 200 min left (daily driving). Last stop: 4, 60 min away.
 510 wake     Stop soon. 170 min left (daily driving). Last stop: 4, 30 min away.
 540 resting  Rest until 1200. 140 min left (daily driving). Last stop: 4, 0 min away.
1200 wake     You may resume. 270 min left (stint). Last stop: 6, 250 min away.
1300 wait     You may resume. 270 min left (stint). Last stop: 6, 250 min away.
