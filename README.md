# What the Drop Leaves

Drops of tinted water dry on paper, drawn by WebGPU. Their specks ride outward, wedge in the
shallows and pin the edge, until it snaps inward and starts another ring. Fine pigments reach
farthest and leave rings, middling ones gather into spokes, and the coarsest clump into spots.

- **Tap** to place a drop. On an old stain it lifts most of the specks and lays them down afresh.
  If it touches another drop, the two run together.
- **Hold or drag** to blow warm air. That hurries the drying, drives back the nearest edge, and
  marbles the colors.
- **Mix** the next drop from any of the six jars, or from none for clear water. Rest the pointer on
  a jar to see where its specks are. **Fresh sheet** starts over with full jars.
- **Watch.** Until your first drop, **Auto drip** paints by itself. When the sheet gets crowded, it
  rinses patches back into the jars, including yours if you switch it on again.
- With the keyboard, Tab to the paper. The arrow keys aim, and Space is the button.

```sh
stet run      # serves it at http://127.0.0.1:8080, for a browser that has WebGPU
stet test
stet prove
```

## The rules

These are proved, for every call that returns. It isn't proved that nothing panics.

1. **The count of each pigment stays exact.** Its specks in the jar, afloat and dried always add up
   to its supply, and so do the counts that are handed to the tray (`Sheet` and `Sheet.count`).
2. **A speck never settles where the water is shallower than its own size.** A floating speck is
   always in water at least that deep, so a drop that has no depth left has no specks left. One that
   settles was covered, at that place, by the water as it stood just before (`Drop`,
   `Stain.settle` and `Sheet.dry`).
3. **As a drop dries, its edge retreats only where its pull exceeds the deposit's grip.** That holds
   on each of the 128 rays along which an edge is measured (`edge.next_reach` and `Sheet.dry`). The
   piles from which grip is worked out are exactly the specks that lie there (`Stain`). An edge that
   never tears free stays where it is until the water is gone.

The proofs take the formulas for depth, pull and grip as they're written. These are only tested:

- That those formulas are sensible: water is deepest in the middle and ends at its edge, thinner
  water pulls harder, and a larger deposit grips harder.
- That no edge retreats at the moment when two drops join.
- That drops do dry, that edges stick and snap, that the finest specks reach farthest, and that
  spokes and spots form.
- Soaking, the warm air, the dripper, and the controls.
- What's shown. The page's tests run the shaders, and look for paper, tinted water, floating specks,
  a reflection, a shadow, rings, spokes, spots, warm air, the next drop's outline and a lifted rim.
  They also read the tray's figures.

## What was decided

- This is a painter's model, and doesn't solve the flow. The currents that make spokes and spots are
  given as patterns, and the finest specks are drawn larger than life.
- At most 80,000 specks float at once, to limit the work in a frame. Past that, drops come out paler
  and lift less.
- The painting survives a change of window size and a lost GPU, but not a reload.

## The code

It's all in site/src, and lengths are in microns. Start with world.stet, which takes one step.

| Part | Files |
|-|-|
| The rules | sheet, drop, edge, stain, water, speck, pigment, point |
| What proposes changes to the sheet | currents, eddies, breeze, soaking, merging, pipette, dripper |
| Drawing | scene, picture, paper, ink, lens, cursor, camera |
| The page | app, easel, hand, tray |

The specks move on the CPU, as Wasm, so the state that's proved is the state that's drawn from.

The page uses Stet's look, icons and tooltips. It leaves out widgets/shortcuts, which runs a command
for each press, because the keys here steer a pointer and have to know when Space is let go.
