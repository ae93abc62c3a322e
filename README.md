# The Tireless Mop

In this small game, an enchanted mop trades dirty water with a kitchen floor forever, while a cat knocks jam, soot and paint off the counter. You can't steer the mop, but you can place buckets for it to rinse in, and chairs to fence it in or out.

In free play, you keep 60 of the 91 tiles clean for as long as you can. In six jobs, the cook inspects your floor. Or you can just watch the mop comb puddles into swirls, which shine at night.

## Running it

You need Stet, and a browser that has WebGPU. Run these in this folder.

    stet run      # serves the game at http://127.0.0.1:8080
    stet prove    # proves the claims
    stet test     # takes about half an hour

## Playing it

The page opens in free play, where you have three buckets and eight chairs. Tap the floor to set down a chair or a bucket, drag either to move it, and tap a chair to put it away.

The mop heads for the dirtiest patch, and after every second one it rinses in the nearest bucket that it can reach. A bucket slowly settles and refills, and slops over if you hurry it. Chairs also stop rolling jars.

C and B choose a chair or a bucket, P pauses, H hurries, J lists the jobs, S skips to a job's inspection and D shows the dirt. While the kitchen has the focus, the arrows move your hand, and Enter picks up or sets down. Enter twice on a chair puts it away.

### A first try at First Morning

Open the page afresh, and keep the pointer off the kitchen, so that the keys place the buckets exactly.

1. Press J and then Enter. First Morning opens, with Bucket chosen.
2. Press Shift+Tab three times, which gives the kitchen the focus.
3. Press Left 10 times and Enter twice, to set down a bucket.
4. Press Right 20 times and Enter twice, to set down another.
5. Press S to skip to the inspection.

The panel shows three stars, and says "The cook is pleased. 69 of 91 tiles were clean, which meets every goal." Choose Try again and press S at once, and it says "The cook is cross. 55 of 91 tiles were clean, and she wanted 60."

### The jobs

The first job is open, and a star opens the next. The clean tiles are counted once a second, and when time is up the cook gives a star for each goal that they reach. She's pleased if she gives any.

| Job | Time | Goals | Chairs | Buckets | It has |
|-|-|-|-|-|-|
| First Morning | 1:00 | 60, 65, 69 | 8 | 3 | Free play's opening kitchen |
| Yesterday's Water | 1:15 | 60, 63, 66 | 2 | 2 | A foul bucket |
| The Cider Delivery | 1:30 | 58, 65, 71 | 2 | 2 | Barrels |
| The Cook's Place | 1:30 | 59, 63, 67 | 5 | 3 | Guarded tiles in the mop's way |
| Rolling Jars | 2:00 | 66, 72, 77 | 2 | 2 | Barrels, and guarded tiles in the jars' way |
| The Midnight Feast | 3:00 | 60, 65, 70 | 3 | 3 | All of those hazards |

- A **foul bucket** is one of your supply, and begins on the floor with murky water. Its dirt counts as spilled, and settles as usual once the clock runs.
- **Barrels** are fixed, and aren't part of your supply. A press on one does nothing. They block the mop, the jars and your pieces as a chair does.
- **Guarded tiles** have a gold border and a shield, and begin clean. Your pieces may stand on them. If one is dirty at a count, the job is lost.

## What is proved

A tile is 30 *cells* wide, and the mop sees it as nine *patches*. The game moves in *ticks*, 60 to each of its seconds.

These rules are proved for free play and for every job. The proofs don't rule out a crash or a hang, and they don't cover the page.

**Each kind of dirt is always accounted for.** All that has been spilled is on the floor, in the strands, or in a bucket's water or silt. That total never falls during a game, and only a spill or a job's foul bucket adds to it. The panel's spoonfuls add up, and each place's figure is within one of the true amount.

**Dirt goes only where it should.**

- Spilling, flowing, wiping, rinsing, slopping, drying, settling and refilling each change only the cells, strands and bucket that take part.
- A jar adds only its own kind of dirt. Jars and puddles change nothing but the floor.
- What a strand wipes up goes into no other strand, and no two buckets share their water.
- Keeping the mop damp adds water to its strands, and changes nothing else. It's done only when its search for a bucket has just failed.
- The mop leaves the floor alone from the start of its hop into a bucket until it lands again.
- Nothing slops but the bucket that's in your hand or that you've just let go, and only while it's moving fast.
- Every 15 ticks, a hundredth of the dirt in each bucket's water sinks as silt, rounded down. The bucket also gains a 350th of a bucketful, up to the brim.

**A strand soaks up from a wetter floor, and gives to a drier one.** Whenever they touch, neither water nor dirt goes the other way, and the drier never ends up the wetter. Some water moves unless they're nearly even, and it takes its share of each kind of dirt, apart from some that clings.

**The mop picks the dirtiest patch that it can reach.**

- It picks as it sets out, and again if its way is blocked. It can reach the patch that it picks, and no other within reach has more dirt at that moment.
- A patch is within reach if a path of open patches leads to it. An open patch is one whose center is at least 23 cells from the center of every chair, bucket and barrel, as they stand now.
- It doesn't switch to another patch on the way unless it's blocked, so a new spill waits for its next trip. It scrubs only once it's there.

**Rinsing never makes the mop cleaner than the bucket's water.**

- After a rinse, the water in every strand is at least as murky, with each kind of dirt, as the water that's left in the bucket.
- The bucket's water keeps its own share of the dirt, apart from rounding.
- Every strand comes out wet, unless the bucket was down to its last 56 drops of 200 million. If the water is short, the strands share it equally.
- The mop changes no bucket but the one that it jumped into, and only if that's still there.

**You get just the stars that the floor earned.**

- Until the cook comes, the floor is judged at the end of each second and at no other time, by the dirt that's on each tile then.
- She comes at the first of those counts at which time is up or a guarded tile is dirty.
- If any guarded tiles are dirty, even at the last count, she names them all and gives no star. Otherwise she gives one for each goal that the clean tiles reach.
- Nothing in a game changes her verdict, or the job's time, goals, guarded tiles or barrels.
- The way in which Skip lets go of a piece never puts it away, as a tap on a chair would.

**Counting a result never lowers your best time or costs a star.** Best keeps the longer time, and a job keeps the most stars. A verdict changes no other job's stars, and closes no job.

## What is only tested

- The page passes on your moves, plays the job that you chose, and shows what the kitchen worked out. It ignores stray taps and opens a job in view, in windows from 320 by 240 up.
- Every job is fair. Left alone, it earns no star. A scripted player wins three in each at a person's pace, and loses the last three jobs without its chairs.
- The first job gives the same count at 20 and 60 frames a second, hurried and with a pause. In the first job and the last, a skip gets the verdict that waiting would.
- Free play's runs are timed and counted, a verdict goes to the right job and opens just the next, and Best and the stars are kept as the fine print says.
- The mop gets to its patch by open patches, notices when it's blocked, rinses when and where it should, and keeps moving if it has no bucket. Every strand wipes, and a clean bucket helps.
- A hurried bucket slops and a gentle one doesn't, at 10 to 240 frames a second, and letting go slops as much as holding still.
- A rinsed mop looks as stained as the water, for generated mixtures and levels.
- It's only tested how the puddles, the jars and the cat move, which cells a jar, a puddle, a strand or a slop reaches, how much a strand is squeezed and how hard dirt clings. So is where furniture may stand, which piece your hand takes, and how many you may set down.

The tests look in the picture for the mop, the furniture, the cat, the jars, the dirt, the streaks, the night, the marks on tiles, the hand's ring and the cook. The sparks, the silt and most of the scenery have only been looked at. A stray tap that a busy page hears late has only been tried by hand. The page has been run only on Chromium's software GPU.

## The fine print

### Your hand

- Where pieces overlap in the picture, a press or Enter goes to the one that's drawn on top there, to within three cells. The gaps in a chair's back count as the chair. A press that just misses them all takes the nearest.
- You can move furniture during a pause, and a hurried bucket slops then too.
- On any screen of 10 frames a second or more, a steady drag slops nothing at 400 cells in each of the game's seconds or slower, and slops at 450 or faster.
- A bucket that's let go before it has caught up with your hand goes on, and slops just as if you'd held still there. That takes a moment, unless you press again, when it goes the rest of its way at once. It ends on the nearest free spot as it arrives, or if there's none near, on the last one that it passed. A touch that's interrupted leaves a piece where it had got to.
- A stray second tap does nothing. For half a second after the button that you last pressed is covered, moved or removed, a tap or click within 20 pixels of that press is ignored, unless it's on that same button. Each such change starts the half second again, as when the cook comes after Skip. Keys, and presses elsewhere, work at once.

### The mop and its water

- The way to a bucket counts any detour. The mop keeps to its bucket unless it's blocked or that's moved, so a nearer one waits for the next trip. But one that's set down beside the spot that it's heading for may take over that rinse.
- A mop that can reach no bucket goes on smearing dirt about. Whenever it has all but dried out, it gains some clean water. The floor dries and the buckets refill too, so water isn't conserved.
- A strand counts as wetter near its root, where it's squeezed.

### Jobs and Skip

- Each job has its own spills, furniture, supply and plan for the cat, and goes the same way every time for the same moves. The cat sleeps once she has done all that she planned.
- The kitchen waits while the list is up, even in a skip, and then goes on at the pace that it had. Choosing a job or Free play begins it afresh, and Start over sets the same one up again without asking first.
- A job opens paused, so that you can arrange things. Begin starts the clock, and so does anything else that ends a pause, such as P or H.
- Whenever one of the first three jobs opens, Bucket is chosen for you, and for the last three, Chair. Going to free play leaves your choice as it was.
- After the cook comes the mop mops on, and the panel keeps her count while Show dirt follows the floor. Each guarded tile that she found dirty stays pointed out. Next job is offered if it's open, even from an earlier try.
- You can leave a job before she comes, even during a skip, and it then earns nothing.
- Skip is there from when a job opens until the cook has come, and works at any pace, even before Begin. S does nothing while the list is up. Skip plays out the rest of the job, so she comes just when she would have, and then the pace is the ordinary one.
- Skip first lets go of the piece in your hand, so a hurried bucket still slops, and a chair that you've picked up and not moved stays where it is. Until she comes, Pause, Hurry and a press on the floor do nothing. The page hears you meanwhile, but the picture and the panel change only once in 20 of the game's seconds.

### What's kept

- Best is the longest run of free play ever made in this browser, in the game's seconds. A run counts as it goes, and jobs never count toward it.
- Best and the most stars for each job survive Start over, a reload and closing the page, and are shared between tabs. Nothing else is kept.
- If what's stored can't be read, Best begins at 0:00, or that job has no stars. If the browser won't store them, they last until the page is left.

### The picture

- Show dirt frames the tiles that were dirty at the last count. It stays as you set it from one game to the next, and is off when the page opens.
- In any window of 320 by 240 or more, the kitchen is at least 200 pixels wide, and a job opens with the whole floor in view, however it's opened. So is Begin, if the window is at least 553 high. Where the panel is under the kitchen, a job may shrink the kitchen for that, and puts the title at the foot of the page.
- Strands and water are colored alike, by how much dirt they hold for their water, so they come out of a rinse in one hue. With no more than a trace of dirt, the strands are cream and the water is blue. A strand's stain deepens as it dries, and fades once it's nearly dry. Silt shows as a smudge on the bucket's bottom, and doesn't stain the mop.
- Puddles run along the grout. The finest lines in their streaks are only drawn, and don't count as dirt. They follow the strands' paths, over faint whorls that the floor begins with. After a skip they catch up, by a second of mopping in each frame. If the browser loses its GPU those lines are forgotten, and the kitchen is kept.

### Limits

- A hurried bucket loses less water on a slow screen.
- The letter keys may not work on a keyboard with another alphabet.
- A browser that's killed may lose the best time and the stars from its last minute.
- Skipping a whole job takes 3 to 9 seconds on four cores with a software GPU, and up to about 30 on a processor that's four times slower.
- In a tight cluster of chairs, a jar may overlap one a little. The tips of the strands may reach just past a fence.

## The code

It's in site/src.

- **rules/** has the water, the dirt, the routes and the cook's verdict, in whole numbers. Start with mess.stet.
- **world/** moves the mop, the puddles, the cat and the rest, and its claims tie those rules to the game. Start with kitchen.stet. The jobs are in jobs.stet. outline.stet says which piece a press takes, and hurry.stet says when a bucket slops.
- **picture/** draws them, with no images. Start with scene.stet.
- **page/** has the loop, the input, the panel and the saving. Start with game.stet.
- **helpers/** lets a test open the page, press on it, read the panel and look at the picture. The world's tests use world/handling.tests and world/playing.tests.

The panel uses Stet's look, icons, data table, dialog, tooltips and shortcuts. It leaves out toasts, because the news changes every second or two, and they'd pile up over the page. The six jobs have a fixed order, so their list isn't a data table. Saving uses plain `Storage`, since a `storage.slot` would keep a copy of unreadable text too.
