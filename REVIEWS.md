# Reviews

## 2027-01-08, at e2023d1

Recipes are oil, vinegar, mustard. Both bugs were seen on the page, in Chromium.

### Bugs

**1. An untouched routine can write a false Custom time of 0:00 in the notebook.**

- *Input.* In a page test, on a fresh page (`open_kitchen`), empty all four jars and wait 50 ms. Open
  Compare, choose 1,1,3 for jar 1 and 1,1,0 for jar 2, and leave out the others. Wait 40,740 ms, so
  that Start comes after 2,447 steps of the kitchen. Press Start, wait a second and a quarter, and
  open the notebook. Without the page, empty a new `Kitchen`'s jars, take 4,667 steps, compare 1,1,1
  in jar 1 with 1,1,0 in jar 2, and take 60 more.
- *Right answer.* The notebook is empty, and no card says "custom". The routine has five seconds to
  go, and nobody has touched it. README.md says that a comparison's final times are Standard, and
  that there's no mark during an untouched routine.
- *What it did.* With the whisk still in the dressing, jar 1's card said "Separated after 0:00",
  marked "custom", for a third of a second. The notebook gained the row 1, 1, 3, Custom, 0:00, 0:00,
  1 try, which only a reload removes.
- *How often.* It's rare. It came 8 times in 48,000 fresh batches of 1 oil and 1 vinegar, with 0, 1,
  3, 4 and 6 of mustard. Those had only the likeliest sixth of the dice, so expect about one such
  batch in 36,000. I didn't see it in a deeper jar.

**2. On a phone, the verdict hides the top of the dressings, and can't be put away.**

- *Input.* On a touch screen, compare 5,1,0 and 7,1,0 and 8,1,0 and 9,1,0 for 3 rounds, as the test of
  four recipes that are too close to call does. Then make 4,4,0 in each jar, whisk them, and press
  Compare and "Close the results". Look at it at 844 by 390, a phone on its side, and at 390 by 664,
  an upright phone less its browser's bars.
- *Right answer.* The dressings can be seen. SPEC.md is about watching droplets rise and join, which
  they do at the top, and README.md says that the jars carry on as ordinary jars.
- *What it did.* At 844 by 390, the verdict's opaque box covers nearly all the upper half of all four
  dressings, where the oil gathers. At 390 by 664 it covers the top quarter. Emptying, whisking and
  "Close the results" all leave it there. The next Start replaces it with "Round 1 of 3", which on a
  phone on its side covers parts of jars 2 and 3. Only a reload clears it, along with the notebook.

### For the owner to decide

- **Should a minus for vinegar shed so many specks?** README.md gives under 4% of the oil, for 4,4,4.
  Other recipes shed up to 8%. With 1,2,2, a minute after whisking, the count goes from 24 droplets to
  61. It's back to 27 two seconds later.
- **Should the magnifier show a border's loose grains?** README.md says that it shows each grain on a
  border, and also that loose grains there have no limit. By its code it draws at most four grains a
  cell, so an overloaded border looks just like a full one.

### What I tried, and found nothing else in

- The routine on all 45 pairs of oil and vinegar, with 0, 1 and 6 of mustard, six times each. Every
  one blended. I also whisked jars again as they were about to separate.
- A minus for each liquid in 156 layered, blended and separated jars. Layers stayed layers.
- 49,000 random pluses, minuses, whisks, empties, drags, Starts and Stops, over two hours of the
  kitchen's time. None caused a panic, left a gap in a liquid, or left oil alone in two droplets.
- Slow and fast strokes by hand for 20 seconds, and a light dip just after separation. No time was
  written down during a drag, and no clock restarted late.
- On the page: a minus by keyboard down to zero, its tip, jars with one liquid or one row, letting go
  of a whisk under a dialog, sorting a notebook of 20 rows, scrolling one of 60 made-up rows on a
  phone, windows from 320 to 1280 wide, and 150 random steps.
- There was no real phone or GPU to try.
