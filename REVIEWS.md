# Reviews

## 2027-01-08, at 0cd48be

Places are in the mat's units, and each input starts from a first visit. All were seen in the built site, in Chromium.

### Bug: a landmark between two others is removed, though it has a clear way to an avenue

It's rare: 9 landmarks in some 30,000 random changes to towns that were full of them. Undo brings it back.

1. With Landmark, tap (11362, 4488).
2. Draw an avenue from (10500, 4000) to (11700, 6400).
3. With Landmark, tap (11354, 4848) and (11047, 4289). There are now three schools.
4. Rub out the old avenue at (11731, 4130).

**Right answer:** all three stay. README.md says that a landmark goes only if a road comes within 150 of it, or it
has no clear way to the side of a lane or an avenue within 440. The new avenue's side is 417 from the first school,
and the straight way there passes 318 from the middle of each of the others. With either of those left as a house,
the first school does stay.

**What it did:** removed the first school, and said "A school has gone, since a landmark needs room beside a lane or
an avenue."

### For the owner to decide

README.md allows the first four. The ticket says that a landmark keeps its spot "as I go on drawing and rubbing out".

- **A roundabout that the pen chooses can remove a landmark that no stroke came near.** Make a school at
  (2529, 6863), and draw a lane from (900, 6200) to (2600, 6200), outside its village and 660 away. The school goes,
  and a house is built on almost the same spot. Tracing that village's lane with Avenue does the same. The asphalt
  stops just short of the building, yet Help says that one only goes "if a road runs over it, or it's left with no
  lane or avenue". An avenue from (2300, 1700) to (1500, 2100) likewise removes a school at (3075, 1601), across the
  street. Should the landmark stay, or the stroke be refused?
- **Rubbing out a street removes its landmarks, and drawing it again doesn't bring them back.** Make a school at
  (8823, 8363), rub out the avenue at (10024, 8630), and redraw it. Only Undo helps, by taking the new road away too.
- **A stroke can cut places off.** Join a lane to a highway, and then carry it on across. The roundabout becomes a
  bridge, so no car can get from one to the other. The news says so.
- **A narrow side trip is lost without a word.** On a blank mat, draw a lane through (3000, 5000), (7000, 5000),
  (7000, 4300), (7050, 5000) and (11000, 5000). The street goes only 230 of the 700 up the spike.
- **A saved town that's cut short opens as the sample, with no notice and no Undo.** Its text stays in the browser,
  as `town.unread`, but the page offers no way back to it. I had to damage it by hand.

### Tried, with nothing wrong

- 560 random taps, strokes, rubs, Undos, Redos and reloads, at rush hour and with some taps zoomed in. The picture
  came back exactly, no tap that made a landmark moved a building, and the news told of each landmark.
- The proved rules, measured from the page's own SVG: lots touch a street and overlap no road, the town's sheets hold
  every road and lot, and no car turns at a bridge.
- The 30,000 changes above, through the rules alone: no lots overlapped, and no ordinary lot failed its check.
- Landmark by finger and by keyboard, a drag out and back, two tabs, a frozen tab, Back to a page that another tab had
  overtaken, a full store, and Undo's key in the Print dialog.
- Page counts of PDFs for 1 to 36 sheets and the browser's own Print, and the hospital across four Toy cars sheets.
- One scribble 33 times as long as the mat is wide, which took 1.3 s, and 30 circles in one stroke.

I didn't try other browsers, a real phone or a printer, or look for piles of cars.

## 2027-01-08, again, at 16161a9

This one looked at traffic, repaving, the eraser and the printed page. Places are in the mat's units, and each input
starts from a first visit. The bugs and the owner's cases were all seen in the built site, in Chromium.

### Bug 1: two roundabouts on one road can jam the town, and the jam doesn't clear

1. Draw an avenue from (5000, 7000) to (5000, 8650). It's a dead end, which joins at a second roundabout.
2. Press Rush hour, and watch for a minute.

**Right answer:** traffic flows much as it did, since there are only two more cars and hardly any use the new road.
Without it, 4 to 17 of the 93 cars are queuing. README.md allows for a jam in a dense town at rush hour, or on a
shortcut that a crowd has chosen, and this is neither.

**What it did:** after a minute about 80 of the 95 cars were queuing, and the villages then all but emptied. Each
queue crawls, and its first car stands at a roundabout with an empty road beyond. After 30 minutes, on a sped-up
clock, 81 were still queuing. Going back to Busy didn't clear it.

It happens at Busy too, which is where a first visit starts. Draw an avenue from (6500, 8200) to (8200, 5400), and
26 to 35 of the 44 cars are queuing at each of the next 15 minutes.

Through the rules alone, I added one random straight stroke to the sample, 483 times, and counted from minute 5 to
minute 10. At Rush hour, 53 of those towns had over 70% of their cars queuing. At Busy, 2 had over half.

### Bug 2: tracing a stretch with a narrower pen is refused as "too short" if the stroke overshoots

With Lane, trace the avenue from (2740, 2728) to (2700, 600). That's its whole stretch, and 300 past the crossing at
its end, or 8 pixels on a phone.

**Right answer:** the stretch becomes a lane. README.md says that tracing most of a stretch with another pen changes
it, and that an overshoot under 520 is trimmed. It does become a lane if the stroke stops at (2700, 900), and a wider
pen repaves it with an overshoot of 400.

**What it did:** changed nothing, and said "That's too short for a road. Try a longer stroke." The stroke is 2,100
long, and a longer one doesn't help. Between two streets on a blank mat, overshoots of 300, 400 and 500 were all refused
like this, for a lane on an avenue or a highway, and for an avenue on a highway. One of 800 built a stub, and left the
stretch as it was.

### Bug 3: the eraser, on top of a bridge, rubs out the road underneath

With Eraser, tap (11665, 6680). That's on the highway's deck, halfway from its yellow line to its edge.

**Right answer:** a stretch of the highway goes, since that's the road that shows there. It does for a tap at
(11660, 6771) or (11500, 6670). README.md says that the eraser takes only what it rubs.

**What it did:** left the highway, and rubbed out the avenue from the bridge up to the east village, which cut that
village off. A sweep along the highway from (11000, 6640) to (12400, 6760) also takes a stretch of the avenue. Undo
brings it back.

### For the owner to decide

- **Rubbing along a street through a crossing can take a whole side street too.** Sweep along the lane from
  (1500, 2838) to (4200, 2620). A stretch of the avenue goes with it, though it turns pink first.
- **A small block gets no houses, and the news says to do what's just been done.** On a blank mat, draw a grid of
  lanes 600 apart. With over 300 closed blocks, there are no houses, and the news still says "Close a loop of lanes
  or avenues, and houses move in." A block of 650 gets one.
- **Filling a gap with the same pen gives no "Heading for your newest road".** On a blank mat, draw lanes from
  (1000, 4000) to (6000, 4000) and from (7500, 4000) to (13000, 4000), and then join them.

### Tried, with nothing wrong

- Over 230,000 random lines, corners and boxes, through the rules alone. None panicked, was too tangled, or left
  roads crossed without a junction or a bridge. Each smoothed stroke that was built had a road within 820
  of every part of it.
- Piles, in 1,399 towns for ten minutes each, through the rules alone. The biggest had 6 cars. No turning car's middle
  was more than 30 off the asphalt, though a few cut across a roundabout's island.
- Tracing each of the sample's 24 stretches exactly, with both other pens.
- Circles, a ring inside a ring, a spiral and a figure of eight. A grid of 341 crossings took about 0.3 s a stroke.
- A real PDF on Letter, printed in dark mode and looked at. The guide's bar measures 100 mm.
- Shortcuts when nothing has the focus, and the page and its Print dialog at 320 × 568 and 844 × 390.

I didn't try other browsers, a real phone or a printer, or go over landmarks and saving again.
