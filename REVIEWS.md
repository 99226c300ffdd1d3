# Reviews

## 2027-01-08, at 0cd48be

Places are in the mat's units, and each input starts from a first visit. All were seen in the built site, in Chromium.

### Bug: a landmark between two others is removed, though it has a clear way to an avenue

It's rare: 9 landmarks in some 30,000 random changes to towns that were full of them. Undo brings it back.

1. With Landmark, tap (11362, 4488).
2. Draw an avenue from (10500, 4000) to (11700, 6400).
3. With Landmark, tap (11354, 4848) and (11047, 4289). There are now three schools.
4. Rub out the old avenue at (11731, 4130).

**Right answer:** all three stay. README.md says that a landmark goes only if a road comes within 150 of it, or it
has no clear way to the side of a lane or an avenue within 440. The new avenue's side is 417 from the first school,
and the straight way there passes 318 from the middle of each of the others. With either of those left as a house,
the first school does stay.

**What it did:** removed the first school, and said "A school has gone, since a landmark needs room beside a lane or
an avenue."

### For the owner to decide

README.md allows the first four. The ticket says that a landmark keeps its spot "as I go on drawing and rubbing out".

- **A roundabout that the pen chooses can remove a landmark that no stroke came near.** Make a school at
  (2529, 6863), and draw a lane from (900, 6200) to (2600, 6200), outside its village and 660 away. The school goes,
  and a house is built on almost the same spot. Tracing that village's lane with Avenue does the same. The asphalt
  stops just short of the building, yet Help says that one only goes "if a road runs over it, or it's left with no
  lane or avenue". An avenue from (2300, 1700) to (1500, 2100) likewise removes a school at (3075, 1601), across the
  street. Should the landmark stay, or the stroke be refused?
- **Rubbing out a street removes its landmarks, and drawing it again doesn't bring them back.** Make a school at
  (8823, 8363), rub out the avenue at (10024, 8630), and redraw it. Only Undo helps, by taking the new road away too.
- **A stroke can cut places off.** Join a lane to a highway, and then carry it on across. The roundabout becomes a
  bridge, so no car can get from one to the other. The news says so.
- **A narrow side trip is lost without a word.** On a blank mat, draw a lane through (3000, 5000), (7000, 5000),
  (7000, 4300), (7050, 5000) and (11000, 5000). The street goes only 230 of the 700 up the spike.
- **A saved town that's cut short opens as the sample, with no notice and no Undo.** Its text stays in the browser,
  as `town.unread`, but the page offers no way back to it. I had to damage it by hand.

### Tried, with nothing wrong

- 560 random taps, strokes, rubs, Undos, Redos and reloads, at rush hour and with some taps zoomed in. The picture
  came back exactly, no tap that made a landmark moved a building, and the news told of each landmark.
- The proved rules, measured from the page's own SVG: lots touch a street and overlap no road, the town's sheets hold
  every road and lot, and no car turns at a bridge.
- The 30,000 changes above, through the rules alone: no lots overlapped, and no ordinary lot failed its check.
- Landmark by finger and by keyboard, a drag out and back, two tabs, a frozen tab, Back to a page that another tab had
  overtaken, a full store, and Undo's key in the Print dialog.
- Page counts of PDFs for 1 to 36 sheets and the browser's own Print, and the hospital across four Toy cars sheets.
- One scribble 33 times as long as the mat is wide, which took 1.3 s, and 30 circles in one stroke.

I didn't try other browsers, a real phone or a printer, or look for piles of cars.
