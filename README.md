# What the Drop Leaves

This is a web page for painting with drops of tinted water, and watching them dry. A drop's specks
of pigment ride outward, wedge in the shallows and pin its edge, until the edge snaps inward and
starts another ring. Fine pigments reach farthest and leave rings, middling ones gather into spokes,
and the coarsest clump into spots.

It's a painter's model, and doesn't solve the flow. The currents that make spokes and spots are
given as patterns, and the finest specks are drawn larger than life.

## Make a first painting

Run this in the project's folder, and open http://127.0.0.1:8080 in a browser that has WebGPU.

```sh
stet run
```

On a first visit, the page starts to paint by itself. The tray at the bottom has the jars, the
controls and a count of the specks.

1. Switch **Auto drip** off, and click **Fresh sheet**. The tray says
   "655,000 in jars + 0 afloat + 0 dried = 655,000 specks".
2. Rose and Indigo are already chosen. Leave **Drop size** alone, and tap the middle of the paper.
   A drop falls, and the jars now hold 649,112.
3. Watch for half a minute. The drop leaves rose rings round indigo spots, and the tray says
   "649,112 in jars + 0 afloat + 5,888 dried = 655,000 specks".
4. Click **Rose** and **Indigo** to take them out of the mix, and **Gold** to put it in. Tap the rim
   of the stain. The new drop lifts some of the old specks, and lays them down among its own.
5. Hold the pointer down on that drop, and warm air hurries it along. Once it's dry, the tray says
   "643,651 in jars + 0 afloat + 11,349 dried = 655,000 specks".
6. Wait three seconds, and reload the page. The painting is still there, and **Save picture**
   downloads it.

## What is proved

`stet prove` proves these rules for every input. A *step* is something that Undo can take back.
Fresh sheet, Undo, Redo and a reload replace the whole sheet, so the rules about how a sheet changes
don't apply to those four.

1. **The count of each pigment stays exact.** Its specks in the jar, afloat and dried always add up
   to its supply, and so do the three figures that the tray is given (`Sheet` and `World.counts`).
2. **A speck never settles where the water is shallower than its own size.** A floating speck is
   always in water at least that deep, and it settles right where it was floating. Drying leaves as
   many specks of each size as there were, and a drop that has no depth left has no specks left
   (`Drop`, `Sheet`, `Sheet.dry` and `Sheet.join`).
3. **As a drop dries, its edge retreats only where its pull exceeds the deposit's grip.** This is
   proved of the 128 rays along which an edge is measured, and not of the edge between them. A ray
   shortens only when its pull exceeds the grip on every piece of its stretch of the edge, which
   runs halfway to either neighbor. Grip comes from exactly the specks that have dried there, and a
   pile of 250 µm has at least half the greatest grip. Only drying and joining move an edge, and a
   drop disappears only once it has no depth left (`edge.next_reach`, `Sheet.dry`, `Stain` and
   `Sheet`).
4. **When two drops join, they keep all their water, and the other drops are left alone.** The new
   edge takes in 1,024 points round each old one, unless they're off the paper. A speck settles in
   a join only if the new water is too shallow for it (`Sheet.join`).
5. **A dried speck stays where it is until it's lifted.** A lift sets that one speck afloat where it
   lay. A rinse can return a speck to its jar only once it's afloat, and time and warm air never
   move a speck to or from a jar (`Sheet`, `Sheet.lift`, `Sheet.draw_up` and `World.tick`).
6. **The page is told to draw exactly the specks that are on the sheet.** Rubbing out a lifted speck
   can leave a fleck on a dark pile. So within three seconds the page is also told to swap in a
   fresh drawing, so long as there are two frames a second (`World.next_scene` and `World`).
7. **At most 80,000 specks float at once.** A drop that's soaking a stain never reports that it's
   out of room below that limit (`World` and `soaking.soak`).
8. **A drop falls whole, or changes nothing.** It has each pigment's full dose, or all that was left
   in that jar. It's refused just when those specks would put more than 80,000 afloat, so clear
   water never is (`World.place_drop`).
9. **A pinch only adds specks, or changes nothing.** It adds no water, and moves no edge and no
   other speck. Its specks land within 1 mm of the tap, in one drop that's under the tap. It's
   refused if a drop of size 1200 would be. Otherwise each jar gives at most what it would to that
   drop, and just that if the circle is all on the paper and the drop that takes the pinch is at
   least 0.1 mm deep all over it. It's a step just when it takes any speck (`World.pinch`).
10. **Undo and Redo bring back a sheet that you had, speck for speck.** Undo brings back the one
    from just before the step, for each of the last 20, however often it was undone and redone. Redo
    brings back the one that you had at the Undo that it reverses, and after a step there's nothing
    to redo. Time, a refused drop, Auto drip's painting and saving neither add a step nor disturb
    one (`History` and `World`).
11. **A kept file opens as the very sheet and mix that it was made from,** unless the sheet was
    bare. Any file opens whole or not at all. It opens only if its counts are exact, every floating
    speck is under water, and at most 80,000 are afloat (`World.file_to_keep`, `World.open` and
    `Sheet.of`).
12. **A tab in which no step was taken has no file to keep.** After a step, the page is given a new
    file whenever it asks and the sheet or the mix has changed. It passes on no other file to be
    stored. A tab takes over what's kept only after a step, an Undo or a Redo of its own, and asks
    whether it still has it before each write (`World`, `keeping.keep`, `keeping.store`,
    `acting.follow_up` and the top of app.stet).
13. **A still press of up to 0.25 seconds is a tap, and one of 0.35 or more never is.** The second
    blows in any frame that comes that late, and the first doesn't begin to in a frame within its
    0.25 seconds. A press that strays is no tap (`Hand.let_go` and `Hand.tick`).
14. **Each of the page's calls into the world ends, and doesn't panic,** short of running out of
    memory. There are three exceptions, which only a forged file could reach: a drop that's wet for
    38 million years, a puddle of two million of the largest drops, and 33 million drops at once.

The proofs cover the *world*, which holds one tab's sheet and its history, and little of the page
around it. The page and its shaders aren't proved not to panic. That the page gives the world a
valid mix and a point on the paper is checked on every call. The proofs also take the formulas for
depth, pull, grip, direction and a dose as they're written.

## What is only tested

`stet test --scripts` tries these. It takes about 15 minutes, and needs node and Chromium.

- **Formulas.** Water is deepest in the middle and ends at its edge, thinner water pulls harder, and
  a larger deposit grips harder. The pieces of a ray's stretch cover it all, and a deposit well away
  from it doesn't hold it.
- **Drying.** Drops soak the stain, feel the painter's air, and do dry, even in long sittings. Edges
  stick and snap, the finest specks reach farthest, and spokes and spots form.
- **Joins.** Drops that touch do join. The new edge takes in each old one between its 1,024 points
  too, to within a micron. A join of two round drops wets at most a tenth more paper than they
  covered.
- **Pinches.** A pinch is scattered evenly, goes to the right drop, and takes its share near a
  border, an edge or in thin water.
- **The controls.** The page notes when a press begins, ends and strays, and tells the world of each
  step and of nothing else. Auto drip, the notices, and the tray's figures, spacing and contrast are
  as the rules below say.
- **Drawing.** Each speck reaches the GPU as it is, and the shaders show the paper, the water, the
  stain and the pointer. A deep pile keeps its color. The page does make rule 6's fresh drawing,
  with under 15,000 specks in a frame at 60 frames a second. A saved picture has what was in view.
- **Keeping.** The page writes the file in time, even with slow frames, a hidden tab or no GPU, and
  tries again if the storage is full. A tab finds out when another has taken over. Damage to a file
  is noticed, by its CRC-32, and files from earlier versions still open.

## The other rules and limits

These aren't proved, except where a numbered rule says so.

### Pressing

- A tap places a drop. Holding or dragging blows warm air, which hurries the drying, drives back the
  nearest edge and marbles the colors.
- At any frame rate, the line between a tap and a hold is at 0.3 seconds, and a press strays if it
  moves over half a millimeter. A hold adds no paint, and blows from the next frame until it ends.
- If a browser reports the end of a tap only after a frame that's past that line, the tap still adds
  its paint. On a wet sheet, that frame's puff of air is then a step too.
- With the keyboard, Tab to the paper. An arrow key moves the aim 0.8 mm, and Space is the button.
- On a touch screen, the first finger down has the paper until it lifts.

### Drops

- A drop is mixed from any of the six jars, or from none for clear water. Fresh sheet starts over
  with full jars.
- A drop that overhangs the paper still has its whole dose, and the specks that would lie beyond the
  border lie on it.
- The limit on floating specks bounds the work in a frame. When it refuses a drop or a pinch, or
  keeps any drop from lifting the stain, the page says for three seconds that the sheet is too wet.
  Fresh sheet, Undo and Redo clear those words.
- A drop of the starting size dries in 20 to 25 seconds. A huge puddle may dry slowly, and one of 80
  of the largest drops takes about four minutes.
- A drop on an old stain lifts some of its specks, and lays them down afresh. A clear one on a stain
  of its own size lifts from about a third of it to over four fifths.

### Edges and joins

- An edge runs smoothly from one ray to the next. So when a deposit holds one ray and its neighbor
  retreats, the edge between them still tilts, and slips over the deposit by up to half as much as
  that neighbor moves.
- Grip is worked out in cells 125 µm wide, from the nine around a point. An edge that overhangs the
  paper feels what lies at the paper's nearest border.
- Coarse specks needn't pin the first ring. Vermilion and indigo wedge too far in to grip the edge,
  and viridian barely does, so such a drop first snaps when clear water would.
- A drop that spreads into another joins it. But two like drops that fall on one spot, with no time
  at all between them, dry without joining. A double click is slow enough for them to join.
- Nothing limits how much paper a join wets if its drops aren't round, and 18% more has been seen.
  Drops that join can run over a stain that none of them was placed on, and lift most of it, as six
  clear drops in an arc may.

### Pinches

- While the Pinch switch is on, a tap on a wet drop scatters dry specks of your mix inside the
  pointer's outline, whatever Drop size says, and places no drop. The caption says so. The switch is
  off when the page opens, and only you switch it.
- A tap anywhere else changes nothing, and for three seconds the page says that a pinch needs a wet
  drop. Those words stay even through Undo or Fresh sheet.
- A speck that would land beyond the paper, on bare paper, or in water that's shallower than its own
  size stays in its jar. So a pinch may take fewer, or none, and the page says nothing. A rose drop
  of size 3200 takes next to no indigo in its last five seconds.
- Where two drops lie under the tap, the one that's deeper there takes the pinch. That may be a
  small one that has just fallen into a puddle, and then only what lands in the small one counts.

### Auto drip

- Auto drip paints by itself. When the sheet gets crowded, it rinses patches back into the jars,
  including any that you painted.
- A drop of yours that falls, a pinch that takes any speck, Undo and Redo all switch it off. A
  refused tap doesn't, nor does a pinch that takes nothing. However it's switched off, a rinse
  stops, and then dries where it is.
- It aims at the paper that's in view, but its specks may end up outside that. After two hours, two
  thirds of the dried ones were out of view.

### Undo and Redo

- The steps are a drop of yours that falls, a pinch that takes any speck, a press that starts to
  blow on a wet sheet, Fresh sheet, and switching Auto drip on. So one Undo takes back all that Auto
  drip has done since you switched it on.
- The keys are Ctrl+Z and Ctrl+Shift+Z, or Cmd on a Mac. Undo and Redo both end any press. With
  nothing to do, their keys change nothing.

### Keeping the painting

- Once you've taken a step in a tab, the browser keeps its sheet, mix and size. That includes what
  Auto drip goes on to paint or rinse.
- Half a second after a step, Undo or Redo, what's kept is from after it, so long as a write takes
  no more than 0.2 seconds. A slower one makes that up to twice the write's time, and a tenth of a
  second more. A page that's too busy to keep up its frames slows its writes too.
- Other changes are kept every two seconds, and as the tab is hidden. So on a quiet sheet, a new mix
  is kept at once.
- What's kept belongs to the tab in which you last took a step, undid or redid, even once it's
  closed. Other tabs replace nothing, and say nothing, until you do one of those there. If you act
  in two tabs within a second, either may be kept, whole.
- The page says so if it can't keep the painting. It says the same if local storage refuses its note
  of when you last acted, since an older tab could then write over the painting.

### Coming back

- A painting comes back with Auto drip off and nothing to undo. It isn't kept again until you take a
  step, so if you only watch its drops dry, they're wet again after the next reload.
- A bare sheet has no dried speck and no drop, even of clear water. Its mix and size don't come
  back.
- If a painting was kept, whatever is tapped or clicked while the page loads is ignored, apart from
  the Pinch switch. If it can't be read, the mix, the size and the Auto drip switch also stay as you
  set them meanwhile.
- A read that fails is tried four times, and one that gets no answer is given ten seconds. Then, or
  if the file is damaged, the page says that the painting couldn't be read, and not that it may
  still be there. It stays in the browser until your next step replaces it for good, even if it was
  sound. One hold on Auto drip's wet drops is such a step.
- A browser that blocks site data is told that its last painting couldn't be read, even on a first
  visit. After a step, it's told that it can't keep the painting.

### The window and the GPU

- Rest the pointer on a jar, or Tab to it, to see where its specks are.
- Controls that share a row of the tray are at least 8 pixels apart, jars aside.
- On a phone that's on its side, the tray covers over half of the paper, including its middle, where
  Auto drip begins. At 568 by 320, that's the lower 179 pixels. Neither the tray nor the caption can
  be put away.
- In a contrast theme, the jars keep their colors and their levels, their words have a contrast of
  4.5 to 1, and the chosen ones are filled in.
- Save picture downloads the paper that's in view as a PNG, 2,400 pixels on its longer side. If the
  GPU is lost meanwhile, no file is downloaded.
- A lifted speck is rubbed out at once. Rule 6's fresh drawing is then made out of sight, over a
  second's frames.
- The painting survives a change of window size and a lost GPU. While the GPU is away, nothing
  dries, taps place no drops or pinches, no picture can be saved, and the page asks to be kept open.
  Undo, Redo and keeping still work. Only a browser that never had a GPU is told that the page needs
  WebGPU.

### Memory and time

These figures are from Chromium, for a full sheet, which has all 655,000 specks on the paper.

| What | How much |
|-|-|
| The kept file | 4 MB, at six bytes a speck, and up to 1 KB more for each wet drop |
| Memory, with no steps | about 55 MB |
| Each step that's remembered, undone or not | up to about 4 MB, so 80 MB for 20 |
| Memory, at most, while going back and forth through 20 steps | about 200 MB |
| The GPU's memory, for a moment, to save a picture | about 150 MB, or 240 MB in a square window |
| Taking a step | about 5 ms |
| Keeping the sheet | about 10 ms |
| An Undo | about 30 ms, and then a fresh drawing of the stain |

Most steps take far less memory, since a sheet that's put by holds only how its stain differs from
the next. The other rows leave out the GPU's memory, and that one is worked out from the size of its
textures.

## The code

It's all in site/src. Start with app.stet, whose loop runs the world and draws it, and then read
world.stet and its parts. The specks move on the CPU, as Wasm, so the state that's proved is the
state that's drawn from.

Lengths are in microns. A *tick* is a sixtieth of a second, and an *act* is a step, an Undo or a
Redo.

| Part | Files |
|-|-|
| The world | world, and in world/ its parts: time, acts, pinches, files and scenes |
| The sheet and its rules | sheet, drop, edge, stain, water, speck, pigment, point |
| What proposes changes to the sheet | currents, eddies, breeze, soaking, merging, pipette, pinch, dripper |
| Sheets that come back | history, stack, patch, packing, painting |
| What's to be drawn | scene, drafting, and picture_model for the claims about them |
| Drawing | display, picture, paper, ink, lens, cursor, camera, saving |
| The page | app, clock, easel, hand, tray, notices, requests, acting |
| The kept painting | keeping (when it's written), ownership (by which tab), loading |
| Tests | a .tests file beside the code, page_tests/ by subject, and helpers/ for what they share |

The contrast themes are checked by test/contrast.mjs, at the project's top. Spec functions and the
tests' slow models repeat the code on purpose, so never merge one with what it checks.

The page uses Stet's look, icons, hover cards, and widgets/shortcuts for Undo and Redo. It leaves
out these parts:

- The paper's own keys don't use shortcuts, since they have to know when Space is let go.
- The Redo of extra/undo replaces the sheet from before the step with the present one.
- A storage.slot keeps text and follows other tabs, which doesn't suit a file of megabytes.
- A plain tooltip reads its text only as it opens, so a jar's figures wouldn't keep up.
- A toast takes the taps that land on it, stays while the pointer is there, and can't be cleared by
  Fresh sheet.
