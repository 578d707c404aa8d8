# Reviews

## 2027-01-09, at a485e3f

Places are in millimeters, and are given for Coral, Fern, Sky and Iris. The bug and each question
below were seen on the page, in Chromium.

**What I tried.** On the page: near misses by mouse and by touch, a second finger, a dialog opened
during a drag, the keys round dialogs, Reset and Back, full storage, 300 saved lakes, a drawn circle,
and huge eels far off a hand-made link's shore. On the rules: about 90,000 random near misses on the
voyage and on 27 wild lakes, 12 of them for random shapes. In one run, 286 of them got no wriggle,
and a slow search found no fit within 60 cm of those either. Random play with three pointers, pins
and keys, on 579 random drawn lakes, gave no panic, broken link or pin off the shore.

### Bug

**1. The eels wriggle, and a find counts, while a finger still holds them.**

- *Input.* Open The Nursery on a touch screen 390 pixels wide, with nothing saved. Drag Coral to
  (2666,1108) and let go. Drag Sky to (-3680,138), and keep that finger down. The panel gives 3, 12,
  21 and 32 cm. Now touch the far corner of the water, at (4500,4500), with a second finger, and lift
  that one without moving it, as a brush of the hand would.
- *Right answer.* The eels stay put and nothing counts until the finger on Sky lifts. The ticket's
  "Must hold" and README.md both say that the eels never wriggle while they're held.
- *What it did.* As the second finger lifted, the eels left the first finger for (2557,1271),
  (-1007,3665), (-3401,101), (163,-2293). The page said "You found a square! That completes the
  lake.", and saved the find. The first finger, which had never lifted, no longer moved them.
- The pinch of the ticket's case 5 likewise wriggles and counts with one of its fingers still down.
  The owner may want that of a real pinch.

### For the owner to decide

1. **Should a near miss be able to send the eels across the lake, to a quite different fit?** On a
   fresh Manta Shallows, let go on (-2993,-2118), (-124,-3036), (1712,2702), (-3980,728), at 25, 5,
   18 and 7 cm. The find is (-2556,1863), (-3918,-223), (254,-2947), (-70,2025), a smaller kite that
   points another way. Every eel swims over 4 m, and Sky 583 cm. The wriggle itself is 11 cm, and the
   210 cm rule does the rest, since it ignores which eel is at which corner. On the voyage, about a
   quarter of random near misses end with some eel over 60 cm from where it was let go.
2. **Of two advertised fits within a wriggle, should the nearer one win?** On a fresh
   `?lake=wild.diamond.7`, let go on (-181,-2149), (777,497), (-1297,2399), (-2255,-247), at 1, 7, 2
   and 17 cm. That's 14 cm from one diamond, but the eels go 54 cm to another. Letting go there again
   does nothing, since it's now beside a find, so the diamond that was lined up has to be placed
   without that help. The rules gave such a choice on 11 of 15 wild lakes, and on none of the voyage.
3. **Should the page say something when a near miss can't be closed?** On a fresh Mussel Bank, whose
   reach is 20 cm, let go on (2222,3829), (-1040,1601), (1188,-1661), (4450,567), at 7, 23, 23 and
   27 cm. No fit was found within 60 cm, so the eels stay put, with the usual "Get all four eels onto
   the shore." How to play promises a wriggle there. It's so for 2 to 3% of random near misses on
   Mussel Bank, The Anvil and Manta Shallows.
