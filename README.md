# The Tireless Mop

An enchanted mop trades dirty water with a kitchen floor forever, while a cat knocks jam, soot and paint off the counter. Puddles run along the grout, the mop combs them into swirls, and at night the swirls shine.

You can't steer the mop. You have three buckets and eight chairs, and the game is to keep 60 of the 91 tiles clean for as long as you can. Or leave it be, and watch it paint.

- **Tap the floor** to set down a chair or a bucket, **drag** either to move it, and **tap a chair** to put it away.
- The mop rinses after every second patch, in the nearest bucket that it can reach. A bucket slowly settles and refills, and slops over if you hurry it. Chairs fence the mop in or out, and stop rolling jars.
- **Keys:** C and B choose a chair or a bucket, P pauses and H hurries. While the kitchen has the focus, the arrows move your hand, and Enter picks up or sets down.

It's written in Stet, and needs a browser that has WebGPU.

    stet run      # serves it at http://127.0.0.1:8080
    stet prove    # proves the claims
    stet test     # takes a few minutes, since the page's tests draw in software

## Its rules

**Each kind of dirt is always accounted for.** It's proved that all that has been spilled is on the floor, in the strands or in a bucket, whether in the water or as silt, and that only a spill changes that total. It's also proved that the spoonfuls worked out for the panel add up, and that each place's is within one of the true amount. Water isn't conserved, since the floor dries and the buckets refill.

**A strand soaks up from a wetter floor, and gives to a drier one.** It's proved of each touch that neither water nor dirt goes the other way, that the drier never ends up the wetter, and that some water moves unless they're nearly even. A strand counts as wetter near its root, where it's squeezed. How much dirt the water carries, and which cells are touched, are only tested.

**The mop picks the dirtiest patch that it can reach.** Given the dirt on each patch, and which patches are open, it's proved that the route goes from neighbor to neighbor over open ones, and that no such route leads anywhere dirtier. Measuring the dirt, marking the open patches and following the route are only tested. The mop picks as it sets out, and again if its way is blocked, so a new spill waits for its next trip.

**Rinsing never makes the mop cleaner than the bucket's water.** It's proved that after a rinse, every strand has at least as much of each kind of dirt, for its water, as the water that's left in the bucket. That the strands come out wet, that a clean bucket helps, and when and where the mop rinses, are only tested.

The proofs are about calls that return, and don't rule out a panic. Puddles, jars, the cat, the furniture and the score are only tested. So is the page: its tests read the panel, and look in the picture for the mop, the furniture, the cat, the jars, each kind of dirt, the streaks and the night. The sparks, the ring under your hand and most of the scenery have only been looked at. It has been run only on Chromium's software GPU.

The finest lines in the streaks are part of the picture, and not of the books. They follow the strands' paths, over faint whorls that the floor begins with. If the browser loses its GPU those lines are forgotten, and the kitchen is kept.

## The code

It's in site/src.

- **rules/** has the water, the dirt and the routes, in whole numbers, and all of the claims. Start with mess.stet.
- **world/** moves the mop, the puddles, the cat and the rest. Start with kitchen.stet.
- **picture/** draws them. Start with scene.stet. There are no images.
- **page/** has the loop, the input and the panel.

The panel uses Stet's look, icons, data table, tooltips and shortcuts. It leaves out toasts, because the news changes every second or two, and they'd pile up over the page.
