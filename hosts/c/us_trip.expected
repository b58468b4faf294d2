   0 correct  No stop ahead is in reach. 480 min left (stint).
   0 stops    Carry on. 480 min left (stint). Last stop: 2, 360 min away.
   0 driving  Carry on. 480 min left (stint). Last stop: 2, 360 min away.
 200 working  Carry on. 280 min left (stint). Last stop: 2, 160 min away.
 230 wake     Carry on. 460 min left (day). Last stop: 3, 460 min away.
 240 driving  Carry on. 460 min left (day). Last stop: 3, 460 min away.
 400 berth    You may resume. 300 min left (day). Last stop: 3, 300 min away.
 541 wake     Rest until 820. 299 min left (shift). Last stop: 2, 0 min away.
 820 wake     You may resume. 300 min left (day). Last stop: 3, 300 min away.
 880 driving  Carry on. 300 min left (day). Last stop: 3, 300 min away.
1150 wake     Stop soon. 30 min left (day). Last stop: 3, 30 min away.
1180 resting  Rest until 1300. 0 min left (day). Last stop: 3, 0 min away.
1300 driving  Carry on. 360 min left (day). Last stop: 5, 360 min away.
1630 wake     Stop soon. 30 min left (day). Last stop: 5, 30 min away.
1660 berth    Rest until 2140. 0 min left (day). Last stop: 5, 0 min away.
2140 wake     You may resume. 300 min left (day). Last stop: 6, 180 min away.
2200 wait     You may resume. 300 min left (day). Last stop: 6, 180 min away.
