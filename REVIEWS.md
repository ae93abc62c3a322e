# Reviews

## 2027-01-08, at 12db6e1

I played the built page in Chromium, in real time on a software GPU, by mouse, keys and touch, in eleven window sizes from 320 by 568 up. Places on the floor are in cells, as in TICKET.md.

- Skip: before Begin, twice, after Start over, with the list up, with a chair in hand, by Enter and with a capital S. Left alone, all six jobs gave the verdict that waiting does, and their spoonfuls added up. Stars survived a reload.
- Each job took 20 minutes of random gestures, outside the page. There was no panic, no stalled mop and no lost dirt. None of 1,800 jars got through a fence.

I found two bugs. Neither gives a wrong verdict or loses a saved star.

### Bugs

**1. On some phones, a second tap on Skip throws the job away.** TICKET.md says that a second press changes nothing.

- On a touch screen of 320 by 568, open First Morning, and tap the floor at (96, 120) and (344, 164). Scroll down to Skip and Start over, which is on a row of its own there. Tap Skip near its right edge, 228 pixels from the screen's left, and again at the same spot 0.2 s later. The cook should come and give three stars, as she does for two taps on Skip's middle. Instead the second tap hit Start over: both buckets were gone, the job waited at 1:00, and she never came.
- On a touch screen of 667 by 331, pause First Morning with 0:03 left. Scroll the panel until Skip's middle is 119 pixels from the top, and tap it twice, 0.3 s apart. Her verdict should stay up. Instead the second tap hit Free play, and the job and its verdict were gone. Skipping the whole job, with the taps 2.5 s apart, did the same.

**2. A press on a barrel can put away a chair.** Open Rolling Jars, press the floor at (340, 110), and drag the new chair to (285, 129), so that it carries on the line of barrels. Click the middle of the next barrel's lid, at (285, 132), where only the barrel is drawn. README.md says that a press on a barrel does nothing. Instead the chair vanished, and "Chair (1 left)" became "Chair (2 left)". The Midnight Feast does the same, with a chair at (285, 161) and a click at (285, 164).

### For the owner to decide

- **Is the longest skip quick enough?** You asked for a few seconds. All of The Midnight Feast took 6 s here, and 32 s with the processor slowed four times to stand in for a phone. The page then stalled for half a second at most. No real phone was tried.
- **Should a double click on a job set a piece down?** In a window of 1160 by 760, the first click closes the list and the second lands on the floor. That happened in each of the five jobs that I tried. In the first three it brings out a bucket, which only Start over can put back, and in two of those it's the last one.
- **May a crash cost a star?** Three stars were gone when the browser was killed 1 s after the verdict, and kept when it was killed after 10 s. README.md gave this gap only for Best.
- **Should Skip put away a chair that's been picked up and not moved?** It stays on the floor, as README.md says. TICKET.md says "as if I'd let go", and letting go would put it away. Keeping it seems the safer reading.

## 2027-01-08, at 639e231

The code is the same as above, so I left Skip alone and looked at the rest. Phones were Chromium's emulation, and the GPU was software.

- In the built page: Back and reload, crashes of the GPU, zoom, high contrast, held keys, two fingers, and the list opened in mid-drag. The scripted wins of jobs 3 to 5 earned three stars by mouse. The spoonfuls added up after each of 4,394 random moves by mouse and keys, and 60 Start overs in a row did no harm.
- Outside the page: four game-hours each of free play left alone, with the mop penned in, and with chairs around its bucket. None panicked. Penning the mop in earned no star in the first five jobs. In eight more games of 20 minutes, it never scrubbed one patch more than twice running.

I found two small bugs. Neither loses a saved star or Best.

### Bugs

**1. On a phone, a double tap on Jobs can throw away the game in play.** On a touch screen of 375 by 553, with no stars, open First Morning, set down a bucket at (96, 120) and press Begin. Tap the middle of Jobs twice, 0.2 s apart. The job should be kept, since README.md says that the kitchen waits for the list and then goes on, and the player chose nothing from it. Instead the second tap hit Free play, and the job was gone. With every job open, it started The Midnight Feast at 390 by 700, and Rolling Jars at 412 by 800, in both tries at each size. At 360 by 640 and at 320 by 568, one try in two lost the job.

**2. A new bucket can take over a rinse that the mop has set out for.** Begin Yesterday's Water, and pause at 1:11, as soon as the panel says "The mop is off to the nearest bucket." Tap a bucket down at (235, 99), which doesn't block its way, and go on. README.md says that "a nearer bucket waits for the next trip", so it should rinse in the foul one, and come out with 54 spoonfuls of soot, as it does without the tap. Instead it rinsed in the new one, and came out with none. That helps the player here, so the owner may prefer to change the sentence.

### For the owner to decide

- **Should a slow screen slop a bucket sooner?** In a page test, the same steady drag of 360 cells a second slopped at 20 frames a second, and not at 60. Outside the page, slopping began at about 425 cells a second for 60 frames, 350 for 30, 295 for 20 and 185 for 10. README.md says that a job goes the same way for the same moves.
- **Should a job open with the kitchen out of sight?** On a touch screen of 375 by 553 or 320 by 568, choose First Morning from free play. The page scrolls down to Begin, and none of the floor shows, though this is the time to arrange it. A window of 960 by 1000 loses over half of the floor. At 360 by 640 and on larger phones it stays in view.
- **Should the kitchen survive a high zoom?** In a window of 320 by 256, which is 1280 by 1024 at 400%, it's 0 pixels wide, and the game goes on unseen. At 426 by 240 it's 86.
- **Should the letter keys work on a Russian keyboard?** With the key events of that layout, the J key did nothing.

Whoever fixes the earlier review's bug 2 should try its converse too. In The Cider Delivery, set a chair at (235, 147), in front of the barrels. A click on its back, at (235, 112) or (235, 119), doesn't put it away.
