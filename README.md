# The Tireless Mop

An enchanted mop trades dirty water with a kitchen floor forever, while a cat knocks jam, soot and paint off the counter. Puddles run along the grout, the mop combs them into swirls, and at night the swirls shine.

You can't steer the mop. In free play you have three buckets and eight chairs, and the game is to keep 60 of the 91 tiles clean for as long as you can. Or take on one of six jobs, which the cook inspects. Or leave it be, and watch it paint.

- **Tap the floor** to set down a chair or a bucket, **drag** either to move it, and **tap a chair** to put it away.
- The mop rinses after every second patch, in the nearest bucket that it can reach, counting any detour. A bucket slowly settles and refills, and slops over if you hurry it. Chairs fence the mop in or out, and stop rolling jars.
- **Keys:** C and B choose a chair or a bucket, P pauses, H hurries, S skips to a job's inspection, J lists the jobs and D shows the dirt. While the kitchen has the focus, the arrows move your hand, and Enter picks up or sets down. Enter twice on a chair puts it away.
- **A stray second tap does nothing.** For half a second after the button that you last pressed is covered, moved or removed, a tap or click within 20 pixels of that press is ignored, unless it's on that same button. Each such change starts the half second again, as when the cook comes after Skip. Keys, and presses elsewhere, work at once.
- Where pieces overlap in the picture, a press or Enter goes to the one that's drawn on top there, to within three cells. The gaps in a chair's back count as the chair. A press that just misses them all takes the nearest.
- On any screen of 10 frames a second or more, a steady drag slops nothing at 400 cells in each of the game's seconds or slower, and slops at 450 or faster. A tile is 30 cells wide.
- A bucket that's let go before it has caught up with your hand goes on, and slops just as if you'd held still there. That takes a moment, unless you press again, when it goes the rest of its way at once. It ends on the nearest free spot as it arrives, or if there's none near, on the last one that it passed. A touch that's interrupted leaves a piece where it had got to.
- The mop keeps to its choice unless it's blocked or its bucket is moved, so a new spill or a nearer bucket waits for the next trip. But a bucket that's set down beside the spot that it's heading for may take over that rinse.
- A mop that can reach no bucket goes on smearing dirt about. Whenever it has all but dried out, it gains some clean water, and no dirt comes or goes with that.
- Furniture can be moved during a pause, and a hurried bucket slops then too.
- **Show dirt** frames the tiles that were dirty at the last count, which is made once in each of the game's seconds. It stays as you set it from one game to the next, and is off when the page opens.
- **Best** is the longest run of free play ever made in this browser, in the game's seconds. A run counts as it goes, in any tab, and the time survives Start over, a reload and closing the page. Nothing else is kept but your stars, and Start over doesn't ask first. If the browser won't store it, or what's stored can't be read, Best begins at 0:00 and lasts until the page is left.

It's written in Stet, and needs a browser that has WebGPU.

    stet run      # serves it at http://127.0.0.1:8080
    stet prove    # proves the claims
    stet test     # takes about half an hour, since the page's tests draw in software

## Jobs

The first job is open, and a star opens the next. Each has its own spills, furniture, supply and plan for the cat, and goes the same way every time for the same moves.

| Job | Time | Goals | Chairs | Buckets | It has |
|-|-|-|-|-|-|
| First Morning | 1:00 | 60, 65, 69 | 8 | 3 | Free play's opening kitchen |
| Yesterday's Water | 1:15 | 60, 63, 66 | 2 | 2 | A foul bucket |
| The Cider Delivery | 1:30 | 58, 65, 71 | 2 | 2 | Barrels |
| The Cook's Place | 1:30 | 59, 63, 67 | 5 | 3 | Guarded tiles in the mop's way |
| Rolling Jars | 2:00 | 66, 72, 77 | 2 | 2 | Barrels, and guarded tiles in the jars' way |
| The Midnight Feast | 3:00 | 60, 65, 70 | 3 | 3 | All of those hazards |

- The kitchen waits while the list is up, and then goes on at the pace that it had. Choosing a job or Free play begins it afresh, and Start over sets the same one up again.
- A job opens paused, so that you can arrange things. Begin starts the clock, and so does anything else that ends a pause, such as P or H. Jobs never count toward Best.
- In any window of 320 by 240 or more, the kitchen is at least 200 pixels wide, and a job opens with the whole floor in view, however it's opened. So is Begin, if the window is at least 553 high. Where the panel is under the kitchen, a job may shrink the kitchen for that, and puts the title at the foot of the page.
- Whenever one of the first three jobs opens, Bucket is chosen for you, and for the last three, Chair. Going to free play leaves your choice as it was.
- **Skip** is there from when a job opens until the cook has come, and works at any pace, even before Begin. It plays out the rest of the job in a few seconds, so she comes just when she would have, and gives the verdict that you'd have got by waiting. Then the mop goes on at the ordinary pace. S does nothing while the list is up.
- Skip first lets go of the piece in your hand, so a hurried bucket still slops. A chair that you've picked up and not moved stays where it is, and isn't put away. Until she comes, Pause, Hurry and a press on the floor do nothing. The skip waits while the list is up, and you can still leave the job.
- **Barrels** are fixed. They block the mop, the jars and your pieces as a chair does, and aren't part of your supply. A press on one does nothing.
- **Guarded tiles** have a gold border and a shield, and begin clean. If any is dirty at a count, even the last, the job is lost, and each that was dirty then stays pointed out. Your pieces may stand on them.
- **A foul bucket** is one of your supply, and begins on the floor with murky water. Its dirt is in the books as spilled, and settles as usual once the clock runs.
- When time is up, the cook gives a star for each goal that the clean tiles reach at that tick. She's pleased if she gives any. When a job is lost she comes at once, and gives none. The mop mops on, but nothing changes her verdict, and the panel keeps her count while Show dirt follows the floor. Next job is offered if it's open, even from an earlier try. A job that's left before she comes earns nothing.
- The cat sleeps once she has done all that she planned.
- **Stars** are kept as Best is: the most for each job, through reloads and across tabs. A job whose stars can't be read has none, and if the browser won't store them, they last until the page is left.

## Its rules

A tile is 30 *cells* wide, and the mop sees it as nine *patches*. The game moves in *ticks*, 60 to each of its seconds.

What's proved below holds in free play and in every job. The proofs don't rule out a crash or a hang, and they don't cover the page. So it's only tested that the page passes on your moves, plays the job that you chose, and shows what the kitchen worked out.

**Each kind of dirt is always accounted for.** It's proved that all that has been spilled is on the floor, in the strands, or in a bucket's water or silt. That total never falls during a game, and only a spill or a job's foul bucket adds to it. It's also proved that the panel's spoonfuls add up, and that each place's figure is within one of the true amount. Water isn't conserved, since the floor dries, the buckets refill and a stranded mop is kept damp.

**Dirt goes only where it should.** These are proved:

- Spilling, flowing, wiping, rinsing, slopping, drying, settling and refilling each change only the cells, strands and bucket that take part.
- A jar adds only its own kind of dirt. Jars and puddles change nothing but the floor.
- What a strand wipes up goes into no other strand, and no two buckets share their water.
- Keeping the mop damp adds water to its strands, and changes nothing else. It's done only when its search for a bucket has just failed.
- The mop leaves the floor alone from the start of its hop into a bucket until it lands again.
- Nothing slops but the bucket that's in your hand or that you've just let go, and only while it's moving fast.
- Every 15 ticks, a hundredth of the dirt in each bucket's water sinks as silt, rounded down. The bucket also gains a 350th of a bucketful, up to the brim.

Which cells a jar, a puddle, a strand or a slop reaches is only tested. So is that every strand does wipe, that a mop with no bucket keeps moving, that a hurried bucket does slop and a gentle one doesn't, at 10 to 240 frames a second, and that letting go of it slops as much as holding still.

**A strand soaks up from a wetter floor, and gives to a drier one.** It's proved that whenever they touch, neither water nor dirt goes the other way, and the drier never ends up the wetter. Some water moves unless they're nearly even, and it takes its share of each kind of dirt, apart from some that clings. A strand counts as wetter near its root, where it's squeezed. How much it's squeezed, and how hard each kind clings, are only tested.

**The mop picks the dirtiest patch that it can reach.** It picks as it sets out, and again if its way is blocked, so a new spill waits for its next trip. These are proved:

- It can reach the patch that it picks, and no other within reach has more dirt at that moment.
- A patch is within reach if a path of open patches leads to it. An open patch is one whose center is at least 23 cells from the center of every chair, bucket and barrel, as they stand now.
- It doesn't switch to another patch on the way unless it's blocked, and it scrubs only once it's there.

That it gets there at all, that its shortcuts keep to open patches, and just when it counts as blocked, are only tested.

**Rinsing never makes the mop cleaner than the bucket's water.** These are proved:

- After a rinse, the water in every strand is at least as murky, with each kind of dirt, as the water that's left in the bucket.
- The bucket's water keeps its own share of the dirt, apart from rounding.
- Every strand comes out wet, unless the bucket was down to its last 56 drops of 200 million. If the water is short, the strands share it equally.
- The mop changes no bucket but the one that it jumped into, and only if that's still there.

That a clean bucket helps, when the mop rinses, and which bucket it goes to are only tested.

**A rinsed mop looks as stained as the water.** Strands and water are colored alike, by how much dirt they hold for their water, so they come out of a rinse in one hue. With no more than a trace of dirt, the strands are cream and the water is blue. A strand's stain deepens as it dries, and fades once it's nearly dry. Silt shows as a smudge on the bucket's bottom, and doesn't stain the mop. None of this is proved. All but the smudge is tested, on generated mixtures and levels.

**You get just the stars that the floor earned.** These are proved:

- Until the cook comes, the floor is judged at the end of each second and at no other time, by the dirt that's on each tile then.
- She comes at the first of those counts at which time is up or a guarded tile is dirty.
- If any guarded tiles are dirty, she names them all and gives no star. Otherwise she gives one for each goal that the clean tiles reach.
- Nothing in a game changes her verdict, or the job's time, goals, guarded tiles or barrels.

**Your best time never goes down, and you never lose a star.** Only the counting is proved: Best keeps the longer time, a job keeps the most stars, and a verdict changes no other job's stars and closes no job. The rest is only tested: that every run is counted, that a verdict goes to the right job and opens just the next, that jobs stay out of Best, and that both are saved, read back and shared between tabs. A browser that's killed may lose the time and the stars from its last minute.

**A skip gets the verdict that waiting would.** This is only tested, with the first job and the last. It's proved that the way in which Skip lets go of a piece never puts it away, as a tap on a chair would. On four cores with a software GPU, skipping all of the first job took about 3 seconds, and all of the last 6 to 9. With the processor slowed four times, the last took about 30. The page hears you meanwhile, but the picture and the panel change only once in 20 of the game's seconds.

**Every job is fair.** This is only tested. Left alone, each job earns no star. A scripted player wins three in each, by pointing, pressing and letting go at a person's pace, and loses the last three jobs without its chairs. The first job gives the same count at 20 and 60 frames a second, hurried and with a pause.

How the puddles, the jars and the cat move, where the furniture may stand, which piece your hand takes, how many pieces you may set down, and how free play's run is timed are only tested.

Stray taps, and what's in view as a job opens, are only tested, in windows from 320 by 240 up. That a tap counts as stray though a busy page hears of it late has only been tried by hand.

The page's tests read the panel, and look in the picture for the mop, the furniture, the cat, the jars, each kind of dirt, the streaks, the night, the marks on tiles and the cook. The sparks, the ring under your hand and most of the scenery have only been looked at. The page has been run only on Chromium's software GPU.

In a tight cluster of chairs, a jar may overlap one a little. The tips of the strands may reach just past a fence.

The finest lines in the streaks are part of the picture, and not of the books. They follow the strands' paths, over faint whorls that the floor begins with. After a skip they catch up, by a second of mopping in each frame. If the browser loses its GPU those lines are forgotten, and the kitchen is kept.

## The code

It's in site/src.

- **rules/** has the water, the dirt, the routes and the cook's verdict, in whole numbers. Start with mess.stet.
- **world/** moves the mop, the puddles, the cat and the rest, and its claims tie those rules to the game. Start with kitchen.stet. The jobs are in jobs.stet.
- **picture/** draws them. Start with scene.stet. There are no images.
- **page/** has the loop and its timing, the input, the panel, the list of jobs, and the saving of the best time and the stars.

The panel uses Stet's look, icons, data table, dialog, tooltips and shortcuts. It leaves out toasts, because the news changes every second or two, and they'd pile up over the page. The list of jobs is six buttons in a fixed order, and so is a plain list and not a data table. The best time and the stars are kept with plain `Storage`, since a `storage.slot` would keep a copy of unreadable text too.
