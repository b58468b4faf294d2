   0 correct  No stop ahead is in reach. 270 min left (stint).
   0 stops    Carry on. 270 min left (stint). Last stop: 2, 250 min away.
   0 driving  Carry on. 270 min left (stint). Last stop: 2, 250 min away.
  50 refused  There's no such activity.
  50 7        Carry on. 220 min left (stint). Last stop: 2, 200 min away.
  60 refused  There's no such activity.
  60 259      Carry on. 210 min left (stint). Last stop: 2, 190 min away.
  70 refused  There's no such activity.
  70 correct  Carry on. 200 min left (stint). Last stop: 2, 180 min away.
  80 refused  It's in the future.
  80 correct  Carry on. 190 min left (stint). Last stop: 2, 170 min away.
  90 refused  It ends before it starts.
  90 correct  Carry on. 180 min left (stint). Last stop: 2, 160 min away.
 100 refused  A time is out of range.
 100 correct  Carry on. 170 min left (stint). Last stop: 2, 150 min away.
 110 refused  A travel time is bad.
 110 stops    Carry on. 160 min left (stint). Last stop: 2, 140 min away.
 220 refused  There's no such activity.
 220 -1       Stop soon. 50 min left (stint). Last stop: 2, 30 min away.
 250 3        No stop ahead is in reach. 20 min left (stint). Last stop: 2, 0 min away.
 300 wait     No stop ahead is in reach. 270 min left (stint). Last stop: 2, 0 min away.
