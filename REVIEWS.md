# Reviews

## 2027-01-09, at a485e3f

Places are in millimeters, and are given for Coral, Fern, Sky and Iris. The bug and each question
below were seen on the page, in Chromium.

**What I tried.** On the page: near misses by mouse and by touch, a second finger, a dialog opened
during a drag, the keys round dialogs, Reset and Back, full storage, 300 saved lakes, a drawn circle,
and huge eels far off a hand-made link's shore. On the rules: about 90,000 random near misses on the
voyage and on 27 wild lakes, 12 of them for random shapes. In one run, 286 of them got no wriggle,
and a slow search found no fit within 60 cm of those either. Random play with three pointers, pins
and keys, on 579 random drawn lakes, gave no panic, broken link or pin off the shore.

### Bug

**1. The eels wriggle, and a find counts, while a finger still holds them.**

- *Input.* Open The Nursery on a touch screen 390 pixels wide, with nothing saved. Drag Coral to
  (2666,1108) and let go. Drag Sky to (-3680,138), and keep that finger down. The panel gives 3, 12,
  21 and 32 cm. Now touch the far corner of the water, at (4500,4500), with a second finger, and lift
  that one without moving it, as a brush of the hand would.
- *Right answer.* The eels stay put and nothing counts until the finger on Sky lifts. The ticket's
  "Must hold" and README.md both say that the eels never wriggle while they're held.
- *What it did.* As the second finger lifted, the eels left the first finger for (2557,1271),
  (-1007,3665), (-3401,101), (163,-2293). The page said "You found a square! That completes the
  lake.", and saved the find. The first finger, which had never lifted, no longer moved them.
- The pinch of the ticket's case 5 likewise wriggles and counts with one of its fingers still down.
  The owner may want that of a real pinch.

### For the owner to decide

1. **Should a near miss be able to send the eels across the lake, to a quite different fit?** On a
   fresh Manta Shallows, let go on (-2993,-2118), (-124,-3036), (1712,2702), (-3980,728), at 25, 5,
   18 and 7 cm. The find is (-2556,1863), (-3918,-223), (254,-2947), (-70,2025), a smaller kite that
   points another way. Every eel swims over 4 m, and Sky 583 cm. The wriggle itself is 11 cm, and the
   210 cm rule does the rest, since it ignores which eel is at which corner. On the voyage, about a
   quarter of random near misses end with some eel over 60 cm from where it was let go.
2. **Of two advertised fits within a wriggle, should the nearer one win?** On a fresh
   `?lake=wild.diamond.7`, let go on (-181,-2149), (777,497), (-1297,2399), (-2255,-247), at 1, 7, 2
   and 17 cm. That's 14 cm from one diamond, but the eels go 54 cm to another. Letting go there again
   does nothing, since it's now beside a find, so the diamond that was lined up has to be placed
   without that help. The rules gave such a choice on 11 of 15 wild lakes, and on none of the voyage.
3. **Should the page say something when a near miss can't be closed?** On a fresh Mussel Bank, whose
   reach is 20 cm, let go on (2222,3829), (-1040,1601), (1188,-1661), (4450,567), at 7, 23, 23 and
   27 cm. No fit was found within 60 cm, so the eels stay put, with the usual "Get all four eels onto
   the shore." How to play promises a wriggle there. It's so for 2 to 3% of random near misses on
   Mussel Bank, The Anvil and Manta Shallows.

## 2027-01-09, a second look, at e185f76

Places are given as above. Each bug and question was seen on the released page, in Chromium. The bug
of the first review is still open, since no code has changed.

**What I tried.** On the page: a restart of the browser's graphics, drawing by mouse and by keys, a
comb, a star and a canal, held keys and the wheel, a drag that ends off the water or off the paper, a
second mouse button, a phone on its side, links and a journal that were cut short, Back after a find
in another tab, and Reset with two tabs open. On the rules: all 100,000 shores that a new wild lake
can start from, none of which crosses itself; all 8,353 outlines, each of which begins on the seabed
and large enough; over 20,000 drawings; and the survey against a slow search for exact fits. It
missed none on the voyage or on 60 wild lakes for squares, and four on 150 lakes for random shapes.

### Bugs

**1. The lake vanishes when the browser restarts its graphics, and doesn't come back.**

- *Input.* Open The Nursery in a Chromium whose 2D canvas is accelerated, and end its GPU process, as
  a driver's reset or a phone that's short of memory can. I sent DevTools' `Browser.crashGpuProcess`,
  with the flags `--use-gl=angle --use-angle=swiftshader --enable-unsafe-swiftshader
  --ignore-gpu-blocklist --enable-gpu-rasterization`. I had no real phone to try.
- *Right answer.* The whole picture comes back, since the browser restores both canvases and the page
  goes on running. The game can't be played without its shore and band.
- *What it did.* The eels came back and could be dragged, but over an empty dark picture, with no
  seabed, shoreline or band, and no message. It was still so 40 seconds later, and after Regroup and
  opening and closing Lakes. Resizing the window or going to another lake brought it back. It
  happened in both of two tries, at 1200 and at 390 pixels wide.

**2. A plain loop that runs a little past its start can be refused as "too tangled", and is lost.**

- *Input.* Click Draw a lake, and press C. Press Right 8 times and C, Down 8 times and C, Left 8 times
  and C, and Up 8 times and C, which closes a square. Press Right twice, and then F.
- *Right answer.* A square lake, which is what it gives with Right pressed 0, 1 or 3 times at the end.
  The page says that a loop is closed and smoothed, and that even one that crosses itself is kept.
- *What it did.* It said "That shore is too tangled. Draw a simpler loop.", and wiped the drawing.
- It happens with the mouse too, to a smooth oval whose end runs along its own beginning. It's rare,
  and likelier for a neat hand: the rules refused 12 of 2,000 ovals that overlap within about two
  pixels, 4 of 3,000 rougher ones, and 19 of 4,840 boxes like the one above.

### For the owner to decide

1. **Should the news of a find outlast the key or the wheel that made it?** On a fresh Nursery, let
   go on (3157,1271), (-407,3665), (-2801,101), (763,-2293), and hold the left arrow. The sixth step
   says "You found a square! That completes the lake." The seventh, one key repeat later, says "You've
   already found this square", and by the eleventh it's "Get all four eels onto the shore." So the
   player never gets to read of the find, though it counts. The wheel's next notch does the same.
2. **Should the 210 cm rule join two exact fits that point opposite ways?** On a fresh
   `?lake=wild.shape.0.10445612`, let go on (-3715,-1031), (-548,-3050), (1007,-3685), (-2217,-917),
   where every eel is within 1 cm. The survey missed that fit, so it's taken for (1193,-3079),
   (-2235,-908), (-3917,-227), (-425,-3207), the same narrow shape turned end for end. Letting go there
   again is "too like a shape you've already found". README.md gives this limit only for loose fits.
3. **Should a wild lake's link be refused when it's cut short?** `?lake=wild.square.12345` is Drowsy
   Mirror, with 1 square. Without its last digit it opens Pale Loch, with 3, and gives no warning.
   A shape's link and a drawn lake's link are both refused when they're cut.
