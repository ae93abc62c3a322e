# Reviews

## 2027-01-08, at 12db6e1

I played the built page in Chromium, in real time on a software GPU, by mouse, keys and touch, in eleven window sizes from 320 by 568 up. Places on the floor are in cells, as in TICKET.md.

- Skip: before Begin, twice, after Start over, with the list up, with a chair in hand, by Enter and with a capital S. Left alone, all six jobs gave the verdict that waiting does, and their spoonfuls added up. Stars survived a reload.
- Each job took 20 minutes of random gestures, outside the page. There was no panic, no stalled mop and no lost dirt. None of 1,800 jars got through a fence.

I found two bugs. Neither gives a wrong verdict or loses a saved star.

### Bugs

**1. On some phones, a second tap on Skip throws the job away.** TICKET.md says that a second press changes nothing.

- On a touch screen of 320 by 568, open First Morning, and tap the floor at (96, 120) and (344, 164). Scroll down to Skip and Start over, which is on a row of its own there. Tap Skip near its right edge, 228 pixels from the screen's left, and again at the same spot 0.2 s later. The cook should come and give three stars, as she does for two taps on Skip's middle. Instead the second tap hit Start over: both buckets were gone, the job waited at 1:00, and she never came.
- On a touch screen of 667 by 331, pause First Morning with 0:03 left. Scroll the panel until Skip's middle is 119 pixels from the top, and tap it twice, 0.3 s apart. Her verdict should stay up. Instead the second tap hit Free play, and the job and its verdict were gone. Skipping the whole job, with the taps 2.5 s apart, did the same.

**2. A press on a barrel can put away a chair.** Open Rolling Jars, press the floor at (340, 110), and drag the new chair to (285, 129), so that it carries on the line of barrels. Click the middle of the next barrel's lid, at (285, 132), where only the barrel is drawn. README.md says that a press on a barrel does nothing. Instead the chair vanished, and "Chair (1 left)" became "Chair (2 left)". The Midnight Feast does the same, with a chair at (285, 161) and a click at (285, 164).

### For the owner to decide

- **Is the longest skip quick enough?** You asked for a few seconds. All of The Midnight Feast took 6 s here, and 32 s with the processor slowed four times to stand in for a phone. The page then stalled for half a second at most. No real phone was tried.
- **Should a double click on a job set a piece down?** In a window of 1160 by 760, the first click closes the list and the second lands on the floor. That happened in each of the five jobs that I tried. In the first three it brings out a bucket, which only Start over can put back, and in two of those it's the last one.
- **May a crash cost a star?** Three stars were gone when the browser was killed 1 s after the verdict, and kept when it was killed after 10 s. README.md gave this gap only for Best.
- **Should Skip put away a chair that's been picked up and not moved?** It stays on the floor, as README.md says. TICKET.md says "as if I'd let go", and letting go would put it away. Keeping it seems the safer reading.
