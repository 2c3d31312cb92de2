# Reviews

The four bugs below have been fixed, and the owner has answered the questions. README.md has the
rules that came of them.

## 2027-01-08, at e2023d1

Recipes are oil, vinegar, mustard. Both bugs were seen on the page, in Chromium.

### Bugs

**1. An untouched routine can write a false Custom time of 0:00 in the notebook.**

- *Input.* In a page test, on a fresh page (`open_kitchen`), empty all four jars and wait 50 ms. Open
  Compare, choose 1,1,3 for jar 1 and 1,1,0 for jar 2, and leave out the others. Wait 40,740 ms, so
  that Start comes after 2,447 steps of the kitchen. Press Start, wait a second and a quarter, and
  open the notebook. Without the page, empty a new `Kitchen`'s jars, take 4,667 steps, compare 1,1,1
  in jar 1 with 1,1,0 in jar 2, and take 60 more.
- *Right answer.* The notebook is empty, and no card says "custom". The routine has five seconds to
  go, and nobody has touched it. README.md says that a comparison's final times are Standard, and
  that there's no mark during an untouched routine.
- *What it did.* With the whisk still in the dressing, jar 1's card said "Separated after 0:00",
  marked "custom", for a third of a second. The notebook gained the row 1, 1, 3, Custom, 0:00, 0:00,
  1 try, which only a reload removes.
- *How often.* It's rare. It came 8 times in 48,000 fresh batches of 1 oil and 1 vinegar, with 0, 1,
  3, 4 and 6 of mustard. Those had only the likeliest sixth of the dice, so expect about one such
  batch in 36,000. I didn't see it in a deeper jar.

**2. On a phone, the verdict hides the top of the dressings, and can't be put away.**

- *Input.* On a touch screen, compare 5,1,0 and 7,1,0 and 8,1,0 and 9,1,0 for 3 rounds, as the test of
  four recipes that are too close to call does. Then make 4,4,0 in each jar, whisk them, and press
  Compare and "Close the results". Look at it at 844 by 390, a phone on its side, and at 390 by 664,
  an upright phone less its browser's bars.
- *Right answer.* The dressings can be seen. SPEC.md is about watching droplets rise and join, which
  they do at the top, and README.md says that the jars carry on as ordinary jars.
- *What it did.* At 844 by 390, the verdict's opaque box covers nearly all the upper half of all four
  dressings, where the oil gathers. At 390 by 664 it covers the top quarter. Emptying, whisking and
  "Close the results" all leave it there. The next Start replaces it with "Round 1 of 3", which on a
  phone on its side covers parts of jars 2 and 3. Only a reload clears it, along with the notebook.

### For the owner to decide

- **Should a minus for vinegar shed so many specks?** README.md gives under 4% of the oil, for 4,4,4.
  Other recipes shed up to 8%. With 1,2,2, a minute after whisking, the count goes from 24 droplets to
  61. It's back to 27 two seconds later.
- **Should the magnifier show a border's loose grains?** README.md says that it shows each grain on a
  border, and also that loose grains there have no limit. By its code it draws at most four grains a
  cell, so an overloaded border looks just like a full one.

### What I tried, and found nothing else in

- The routine on all 45 pairs of oil and vinegar, with 0, 1 and 6 of mustard, six times each. Every
  one blended. I also whisked jars again as they were about to separate.
- A minus for each liquid in 156 layered, blended and separated jars. Layers stayed layers.
- 49,000 random pluses, minuses, whisks, empties, drags, Starts and Stops, over two hours of the
  kitchen's time. None caused a panic, left a gap in a liquid, or left oil alone in two droplets.
- Slow and fast strokes by hand for 20 seconds, and a light dip just after separation. No time was
  written down during a drag, and no clock restarted late.
- On the page: a minus by keyboard down to zero, its tip, jars with one liquid or one row, letting go
  of a whisk under a dialog, sorting a notebook of 20 rows, scrolling one of 60 made-up rows on a
  phone, windows from 320 to 1280 wide, and 150 random steps.
- There was no real phone or GPU to try.

## 2027-01-08, at 8efdd1d

A second review of the same code, which looks where the first didn't. Recipes are oil, vinegar,
mustard. Both bugs were seen on the page, in Chromium.

### Bugs

**1. A slow stir by hand can halve a dressing's time, and that time is written down as Standard.**

- *Input.* In a page test, on a fresh page (`open_kitchen`), resize to 1920 by 1080, empty jars 1 to 3,
  and wait 8 seconds. Press at (1680, 220) on the canvas, which is in jar 4 and clear of its liquid,
  and wait a second. Then drag by one pixel every 50 ms: down to y = 470, and then to and fro between
  x = 1800 and x = 1560, until the jar separates.
- *Right answer.* The time is Custom, and the card says so. README.md says that a time is Standard only
  if the dressing's last whisking was the routine, and that a dressing counts as being whisked while
  the whisk is moving in it. This stir isn't a press that "stirs nothing", since it changes the time.
- *What it did.* For over a minute the whisk went to and fro, wholly under the surface, while the
  clock ran on unmarked. The notebook got 4, 4, 4, Standard, 1:29. Left alone, the same jar gets
  Standard, 2:28.
- *How often.* Whenever the hand is slow and steady from the moment that the whisk touches the liquid.
  Without the page, I stirred ten batches of 4,4,4 at 7.5 cells a second, 26 rows down. All ten were
  Standard, and averaged 1:00. The same ten averaged 1:55 when left alone. A quick dip is marked as
  it should be.

**2. A stir that's too light to blend a jar can wipe its final time many seconds later, and add a false
Custom one.**

- *Input.* On a fresh page (`open_kitchen`), empty all four jars and wait 240 ms. Compare 9,1,3 in
  jar 1 with 1,1,0 in jar 2, leaving out the others. Press Start, Stop and "Empty jar 2", 50 ms apart.
  Wait 24,400 ms, and jar 1 says "Separated after 0:17". Press in its neck for 400 ms, at
  `point_in(tab, 0, 44, 136)`, which just wets the whisk's tip. Let go, and touch nothing more.
- *Right answer.* The card keeps its Standard 0:17, and the notebook has only that row. README.md says
  that a stir that's too light to blend a separated jar leaves its final time and that time's kind.
  The stir isn't what blends this jar. Without the press, its card also turns to "Blended" at about
  the same moment, and it keeps its 0:17.
- *What it did.* The card said "Separated after 0:17" for six more seconds. Its clock then restarted,
  marked "custom", and stopped at 0:01. The notebook gained the row 9, 1, 3, Custom, 0:01, 0:01, 1 try.
- *How often.* Without the page, I gave 290 jars such a dip, a second after they had separated. Seven
  clocks restarted, from 3 to 22 seconds after it: 4 of 60 with 9,1,3, 2 of 50 with 9,1,6, 1 of 60
  with 4,4,2, and none with 6,2,2 or 8,2,2. The false times ran from 0:00 to 1:14.

### For the owner to decide

- **Should a card say "Blended" beside a stopped clock for so long?** README.md lets the verdict waver
  after a final time. Left untouched, 5 of those 290 jars did, and four of them for 6 to 17 seconds.
- **Should the top bar's buttons lie over the dressings on a small phone?** At 375 by 553 they cover
  the top of a full jar's dressing. At 667 by 320, Whisk all hides the top fifth of a full jar 3, so
  a touch there restarts all four clocks.
- **Should the magnifier start in view?** On a phone that's scrolled to jars 3 and 4, Magnify shows no
  lens, since that starts over jar 2, off the screen.
- **Should Enter on a checkbox start a comparison?** The first time that Compare opens, the focus is on
  "Include jar 1". Enter there presses Start, which replaces all four jars and drops their clocks.
- **Should a comparison go on in a hidden tab?** It stands still, and README.md doesn't say so. Five
  rounds can take 16 minutes.

### What I tried, and found nothing else in

- Whether Standard times are alike in a fresh batch, a poured one, one that's whisked twice running and
  one that's whisked again after separating. For four recipes, ten times each, their ranges overlap.
- More mustard, in 3,1 and 1,1 and 1,9 and 2,8 and 5,5 of oil and vinegar. It lasts longer on average.
- Vinegar poured onto oil, in 11 recipes, and layers left for two minutes. The oil ends up on top.
- On the page: a ten-minute comparison in jars 2 and 4, with results of "over 3:00", stopped in round 4
  of 5. Its verdict, table, dots and notebook were right. Also a finger on a scrolled counter, letting
  go of a whisk over a card, the arrow keys after a click on the picture, the dialogs at 667 by 320,
  upright tablets, and memory over 20 seconds.
- There was no real phone or GPU to try.
