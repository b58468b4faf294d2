   0 correct  No stop ahead is in reach. 270 min left (stint).
   0 stops    Carry on. 270 min left (stint). Last stop: 2, 250 min away.
   0 driving  Carry on. 270 min left (stint). Last stop: 2, 250 min away.
 150 resting  You may resume. 120 min left (stint). Last stop: 2, 100 min away.
 150 depart   Rest until 195. 120 min left (stint). Last stop: 2, 100 min away.
 195 wake     You may resume. 270 min left (stint). Last stop: 2, 100 min away.
 200 wait     You may resume. 270 min left (stint). Last stop: 2, 100 min away.
 200 depart   Rest until 240. 270 min left (stint). Last stop: 2, 100 min away.
 210 refused  A time is out of range.
 210 depart   Rest until 240. 270 min left (stint). Last stop: 2, 100 min away.
 210 refused  A time is out of range.
 210 depart   Rest until 240. 270 min left (stint). Last stop: 2, 100 min away.
 220 depart   You may resume. 270 min left (stint). Last stop: 2, 100 min away.
 220 depart   Rest until 810. 270 min left (stint). Last stop: 2, 100 min away.
 681 wake     Rest until 810. 99 min left (shift). Last stop: 1, 0 min away.
 810 wake     You may resume. 270 min left (stint). Last stop: 2, 100 min away.
 900 wait     You may resume. 270 min left (stint). Last stop: 2, 100 min away.
