# What the Drop Leaves

Drops of tinted water dry on paper, drawn by WebGPU. Their specks ride outward, wedge in the
shallows and pin the edge, until it snaps inward and starts another ring. Fine pigments reach
farthest and leave rings, middling ones gather into spokes, and the coarsest clump into spots.

- **Tap** to place a drop. On an old stain it lifts some of the specks and lays them down afresh. If
  it spreads into another drop, the two run together. A drop that would put more than 80,000 specks
  afloat doesn't fall, and for three seconds the page says that the sheet is too wet. It says the
  same when that limit keeps any drop from lifting the stain.
- **Pinch** changes a drop's color part way through. While that switch is on, a tap on a wet drop
  scatters dry specks of your mix evenly within 1 mm, inside the pointer's outline, and places no
  drop. It takes up to as many from each jar as a drop of size 1200 would, whatever Drop size says.
  A tap anywhere else changes nothing, and for three seconds the page says that a pinch needs a wet
  drop. The switch is off when the page opens, and only you switch it.
- **Hold or drag** to blow warm air. That hurries the drying, drives back the nearest edge, and
  marbles the colors. At any frame rate, a still press of up to 0.3 seconds is a tap. A longer one
  adds no paint, and blows from the next frame for as long as it's held.
- **Mix** the next drop from any of the six jars, or from none for clear water. Rest the pointer on
  a jar, or Tab to it, to see where its specks are. **Fresh sheet** starts over with full jars.
- **Watch.** Until your first drop or pinch, **Auto drip** paints by itself. When the sheet gets
  crowded, it rinses patches back into the jars, including yours if you switch it on again.
  Switching it off stops a rinse, which then dries where it is.
- **Undo** brings back the sheet as it was just before your latest step, up to 20 steps back, and
  **Redo** brings it back as it was at that Undo. Their keys are Ctrl+Z and Ctrl+Shift+Z, or Cmd on
  a Mac. A step is a drop of yours that falls, a pinch that takes any speck, a press that starts to
  blow on a wet sheet, Fresh sheet, or switching Auto drip on. Both switch Auto drip off, stop any
  rinse and end any press.
- **Come back.** Once you've taken a step in a tab, the browser keeps its sheet, mix and size. They
  come back with Auto drip off and nothing to undo. What's kept belongs to the tab in which you last
  took a step, undid or redid, even once it's closed. Other tabs replace nothing, and say nothing,
  until you do one of those there. The page says so if it can't keep the painting, or can't read
  the one that it kept.
- **Save picture** downloads the paper that's in view as a PNG, 2,400 pixels on its longer side.
- With the keyboard, Tab to the paper. The arrow keys aim, and Space is the button.
- In a contrast theme, the jars keep their colors and their levels, and the chosen ones are filled
  in.
- On a touch screen, the first finger down has the paper until it lifts.

```sh
stet run      # serves it at http://127.0.0.1:8080, for a browser that has WebGPU
stet test --scripts
stet prove
```

## The rules

These are proved, with the limits that follow the list. Fresh sheet, Undo, Redo and a reload replace
the whole sheet, so the rules about how a sheet changes don't apply to those four.

1. **The count of each pigment stays exact.** Its specks in the jar, afloat and dried always add up
   to its supply, and so do the three figures that the tray is given (`Sheet` and `World.counts`).
2. **A speck never settles where the water is shallower than its own size.** A floating speck is
   always in water at least that deep, and it settles right where it was floating, whether its drop
   is drying or joining another. Drying leaves as many specks of each size as there were, and a drop
   that has no depth left has no specks left (`Drop`, `Sheet`, `Sheet.dry` and `Sheet.join`).
3. **As a drop dries, its edge retreats only where its pull exceeds the deposit's grip.** This is
   proved of the 128 rays along which an edge is measured. A ray shortens only when its pull exceeds
   the grip on every piece of its stretch of the edge, which runs halfway to either neighbor.
   Between two rays, the edge can still slip over a deposit when just one of them shortens. Grip
   comes from exactly the specks that have dried there, and a pile of 250 µm has at least half the
   greatest grip. Only drying and joining move an edge, and a drop disappears only once it has no
   depth left (`edge.next_reach`, `Sheet.dry`, `Stain` and `Sheet`).
4. **When two drops join, they keep all their water, and the other drops are left alone.** The new
   edge takes in 1,024 points round each old one, unless they're off the paper. A speck settles in
   a join only if the new water is too shallow for it (`Sheet.join`).
5. **A dried speck stays where it is until it's lifted.** A lift sets that one speck afloat where it
   lay. A rinse can return a speck to its jar only once it's afloat, and time and warm air never
   move a speck to or from a jar (`Sheet`, `Sheet.lift`, `Sheet.draw_up` and `World.tick`).
6. **The page is told to draw exactly the specks that are on the sheet,** both dried and floating.
   Rubbing out a lifted speck can leave a fleck, so within three seconds the page is also told to
   swap in a fresh drawing, so long as there are two frames a second (`World.next_scene` and
   `World`).
7. **At most 80,000 specks float at once.** A drop that's soaking a stain never reports that it's
   out of room below that limit (`World` and `soaking.soak`).
8. **A drop falls whole, or changes nothing.** It's refused just when its specks would put more than
   80,000 afloat. Otherwise it has each pigment's full dose, or all that was left in that jar
   (`World.place_drop`).
9. **A pinch only adds specks, or changes nothing.** It adds no water, and moves no edge and no
   speck that was already on the sheet. Its specks land within 1 mm of the tap, in one drop that's
   under the tap. No jar gives more than it would to a drop of size 1200. Each gives just that many
   if there's room afloat, that circle is all on the paper, and the drop that takes the pinch is at
   least 0.1 mm deep all over it. A pinch is a step if it takes any speck, and otherwise changes
   nothing (`World.pinch`).
10. **Undo and Redo bring back a sheet that you had, speck for speck.** Undo brings back the one
    from just before the step, for each of the last 20, however often it was undone and redone. Redo
    brings back the one that you had at the Undo that it reverses, and after a step there's nothing
    to redo. Time, a refused drop, Auto drip's painting and saving neither add a step nor disturb
    one (`History` and `World`).
11. **A kept file opens as the very sheet and mix that it was made from,** unless the sheet was
    bare. Any file opens whole or not at all. It opens only if its counts are exact, every floating
    speck is under water, and at most 80,000 are afloat (`World.file_to_keep`, `World.open` and
    `Sheet.of`).
12. **A tab in which no step was taken has no file to keep.** After a step, the page is given a new
    file whenever it asks and the sheet or the mix has changed. It passes on no other file to be
    stored. A tab takes over what's kept only after a step, an Undo or a Redo of its own, and asks
    whether it still has it before each write (`World`, `keep`, `follow_up` and `keeping.store`).
13. **A still press of up to 0.25 seconds is a tap, and one of 0.35 or more never is.** The second
    blows in any frame that comes that late, and the first doesn't begin to in a frame within its
    0.25 seconds. A press that strays is no tap (`Hand.let_go` and `Hand.tick`).
14. **Each of the page's calls into the world ends, and doesn't panic,** short of running out of
    memory. There are three exceptions, which only a forged file could reach: a drop that's wet for
    38 million years, a puddle of two million of the largest drops, and 33 million drops at once.

The proofs have these limits:

- They cover the world, which holds the sheet and its history, and little of the page around it.
  Noting when a press begins and ends, and whether it strays, is only tested. So are drawing,
  showing the figures, and reading and writing the browser's storage. The page and its shaders
  aren't proved not to panic. That it gives the world a valid mix and a point on the paper is
  checked on every call.
- They're about one tab. How a tab finds out that another has taken over is only tested.
- They take the formulas for depth, pull, grip, direction and a dose as they're written.

These are only tested:

- That those formulas are sensible: water is deepest in the middle and ends at its edge, thinner
  water pulls harder, and a larger deposit grips harder, from any side.
- That the pieces of a ray's stretch cover it all, on edges of any width and shape, and that a
  deposit well away from a stretch doesn't hold it.
- That a join takes in each old edge between its 1,024 points too, to within a micron. That's tried
  on round, jagged and already joined drops, and on the half-dried and blown ones of long sittings.
- That a join of two round drops wets at most a tenth more paper than they covered. Every pair of
  sizes on the slider is tried barely touching, which wets the most, and others at any overlap.
  Nothing limits how much a join of other shapes wets, and 18% more has been seen.
- That the world hands the sheet the painter's air, joins the drops that touch, and packs each speck
  so that it can be read back.
- That a pinch is scattered evenly, takes its share near a border, an edge or in thin water, goes to
  the deeper of two drops, and stops the dripper and a rinse. Its switch, outline and words.
- That paintings which earlier versions kept still open, on one with a dried speck and one with a
  wet drop.
- Long sittings, with an empty jar, a sheet at the limit, and a puddle of 36 of the largest drops.
- That drops do dry, one of the starting size in 20 to 25 seconds, that edges stick and snap, that
  the finest specks reach farthest, and that spokes and spots form.
- That the page says when a drop is refused, when the limit holds back a lift, and when the GPU is
  away.
- That the page makes rule 6's fresh drawing and swaps it in, and that no frame gets much of it:
  under 15,000 specks at 60 frames a second, with nearly every speck dried.
- That the page tells the world of each step and of nothing else, and that Undo and Redo stop the
  dripper, a rinse and a press.
- That the page keeps the sheet in time, after each kind of step, at one frame a second, and with a
  full storage, a hidden tab or no GPU. That nothing done while it loads touches the painting.
- That of up to three tabs, the one with the latest step, Undo or Redo is kept, whatever is watched,
  mixed, hidden or reloaded in the others.
- That damage is noticed. A file has a CRC-32, and a small one is tried cut at every byte and with
  each bit changed.
- What's in a saved picture. The tests decode the PNG, and look for the ring, a wet drop, sharp
  specks, and bare paper everywhere else.
- Soaking, the warm air, the dripper and its switch, and the controls, with a mouse, keys or two
  fingers. The room between controls is measured at ten widths, from 320 pixels to 1,280.
- That in Chromium's light and dark contrast themes, each jar's words have a contrast of 4.5 to 1,
  its powder has its color and level, and a chosen one differs in lightness (test/contrast.mjs).
- What's shown. The page's tests run the shaders, and look for paper, tinted water, floating specks,
  a reflection, a shadow, rings, spokes, spots, warm air, the next drop's outline and a lifted rim.
  They also read the tray's figures. A lifted rim and a washed heap of indigo are compared with a
  fresh drawing. That a deep pile keeps its color is tested on the GPU for indigo, and on a model of
  its 16-bit sums for every pigment.

## What was decided

- This is a painter's model, and doesn't solve the flow. The currents that make spokes and spots are
  given as patterns, and the finest specks are drawn larger than life.
- The limit on floating specks is there to bound the work in a frame. A drop falls at full
  strength or not at all. A low jar counts only for what it can give, and clear water is never
  refused. A refused tap leaves Auto drip as it was.
- A speck of a pinch that would land beyond the paper, on bare paper, or in water that's shallower
  than its own size, stays in its jar. So a pinch near a border or an edge, or on a thin drop, takes
  fewer, or none, and the page says nothing. A rose drop of size 3200 takes next to no indigo in its
  last five seconds.
- Where two drops lie under the tap, the one that's deeper there takes the pinch. That may be a
  small one that has just fallen into a puddle, and then only what lands in the small one counts.
- A drop that overhangs the paper still has its whole dose, and the specks that would lie beyond
  the border lie on it.
- A pinch keeps to the limit on floating specks. If a drop of size 1200 would be refused, so is the
  pinch, and the page says that the sheet is too wet.
- A pinch that takes any speck stops a rinse, as a drop does. One that takes none leaves Auto drip
  as it was.
- While Pinch is on, the caption says that a tap adds a pinch. The words about needing a wet drop
  stay for their three seconds, even through Undo or Fresh sheet.
- An edge runs smoothly from one ray to the next. So when a deposit holds one ray and its neighbor
  retreats, the edge between them still tilts, and over the deposit it moves by up to half as much
  as that neighbor. Grip is worked out in cells 125 µm wide, from the nine around a point, and an
  edge that overhangs the paper feels what lies at the paper's nearest border.
- A lifted speck is rubbed out at once, which can leave a fleck on a dark pile. So the whole stain
  is then drawn again out of sight, spread over a second's frames, and swapped in.
- Coarse specks needn't pin the first ring. Vermilion and indigo wedge too far in to grip the edge,
  and viridian barely does, so such a drop first snaps when clear water would.
- A clear drop on a stain of its own size lifts from about a third of it to over four fifths.
- Drops that join can run over a stain that none of them was placed on, and lift most of it. Six
  clear drops in an arc may cross its middle. Undo takes that back.
- Two like drops that fall on one spot, with no time at all between them, dry without joining. A
  double click is slow enough for them to join.
- Auto drip aims at the paper that's in view, but its specks may end up outside it. After two hours
  of it, two thirds of the dried ones were out of view.
- A huge puddle may dry slowly. One of 80 of the largest drops takes about four minutes.
- If a browser reports the end of a tap only after a frame that's over 0.3 seconds from its start,
  the tap still adds its paint. That frame's puff of air is then a step too, on a wet sheet.
- An arrow key moves the aim 0.8 mm.
- On a phone that's on its side, the tray covers over half of the paper, including its middle, where
  Auto drip begins. At 568 by 320, that's the lower 179 pixels. Neither the tray nor the caption can
  be put away.
- Controls that share a row of the tray are at least 8 pixels apart, jars aside.
- The painting survives a change of window size and a lost GPU. While the GPU is away, nothing
  dries, taps place no drops or pinches, no picture can be saved, and the page asks to be kept open.
  Undo, Redo and keeping still work. Only a browser that never had one is told that the page needs
  WebGPU.
- If a painting was kept, whatever is tapped or clicked while the page loads is ignored, apart from
  the Pinch switch. If it can't be read, the mix, the size and the Auto drip switch also stay as you
  set them meanwhile.
- A read that fails is tried four times, and one that gets no answer is given ten seconds. The page
  then says that the painting couldn't be read, and not that it may still be there. It stays in the
  browser until your next step, which replaces it for good, even if it was sound. One hold on Auto
  drip's wet drops is such a step.
- A browser that blocks site data is told that its last painting couldn't be read, even on a first
  visit. After a step, it's told that it can't keep the painting.
- Half a second after a step, Undo or Redo, what's kept is from after it, so long as the browser
  takes no more than 0.2 seconds over a write. A slower one makes that up to twice the write's time,
  and a tenth of a second more. A page that's too busy to keep up its frames slows its writes too.
  Other changes are kept every two seconds, and as the tab is hidden.
- If you act in two tabs within a second, either may be kept, whole. The time of the latest step,
  Undo or Redo is noted in the browser's local storage. If it refuses that note, the page says that
  it can't keep the painting, since an older tab could write over it.
- What Auto drip paints or rinses is kept, in the tab that what's kept belongs to. Switching it on
  is a step, so Undo takes all that back, but not after a reload.
- A sheet that came back by a reload isn't kept again until you take a step. So if you only watch
  its drops dry, they're wet again after the next reload.
- Undo and Redo clear the words about a sheet that's too wet, as Fresh sheet does. With nothing to
  do, their keys change nothing.
- If the GPU is lost while a picture is being saved, no file is downloaded.
- A bare sheet has no dried speck and no drop, even of clear water. Its mix and size don't come
  back.

## Memory and storage

A full sheet has all 655,000 specks on the paper. These figures are from Chromium.

| | |
|-|-|
| Storage, in one file | 4 MB, at six bytes a speck, and up to 1 KB more for each wet drop |
| Memory, with no steps | about 55 MB |
| Each step that's remembered, undone or not | up to about 4 MB, so 80 MB for 20 |
| Memory, at most, while going back and forth through 20 steps | about 200 MB |

Most steps take far less, since a sheet that's put by holds only how its stain differs from the
next. The figures leave out the GPU's memory. By the size of its textures, saving a picture takes
about 150 MB more of that for a moment, or 240 MB for a square window.

On a full sheet, a step takes about 5 ms, keeping it about 10 ms, and an Undo about 30 ms and then
a fresh drawing of the stain.

## The code

It's all in site/src, and lengths are in microns. Start with world.stet, which takes one tick.

| Part | Files |
|-|-|
| The rules | sheet, drop, edge, stain, water, speck, pigment, point |
| What proposes changes to the sheet | currents, eddies, breeze, soaking, merging, pipette, dripper |
| Sheets that come back | packing, patch, stack, history, painting |
| Drawing | scene, drafting, picture, paper, ink, lens, cursor, camera |
| The page | app, easel, hand, tray, requests, keeping, saving |

The specks move on the CPU, as Wasm, so the state that's proved is the state that's drawn from.

The page uses Stet's look, icons, hover cards, and widgets/shortcuts for Undo and Redo. The paper's
own keys don't use that, since they steer a pointer and have to know when Space is let go. It leaves
out extra/undo, whose Redo replaces the sheet from before the step with the present one. It leaves
out storage.slot, which keeps text and follows other tabs, for a file of megabytes. It leaves out
plain tooltips, which read their text only as they open. It leaves out toasts for its notices, since
a toast takes the taps that land on it, stays while the pointer is there, and can't be cleared by
Fresh sheet.
