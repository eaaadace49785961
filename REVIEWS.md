# Reviews

## 2027-01-08, at 9e030c7

Two bugs were found, both small, and none in the spec's three rules. The first two questions for the
owner matter more, since each can lose a painting.

Unless it says otherwise, an input begins with nothing kept, Auto drip off and a fresh sheet.

### Bugs

1. **When frames are slow, a hold is taken for a tap, and adds paint.**
   - Input: the ticket's case 6, at `tab.set_frame_rate(3)`. Place a rose drop of size 3200, wait
     two seconds, choose gold alone, switch Pinch on, and hold the pointer on the drop for a second.
   - Right answer: it blows, and the jars still hold 648,174. The ticket says so, and README.md says
     "Hold or drag to blow", with no least frame rate.
   - Seen: no air, and a pinch of 768 gold as the pointer lifts, which leaves 647,406. So does a
     hold of 0.7 s at 5 frames a second, or 0.4 s at 10, though 0.35 s blows at 60. With Pinch off,
     a drop falls (one second, at 2 frames a second). Under `stet run`, in a Chromium whose software
     GPU gave about 5 frames a second, a one-second hold pinched four times out of four.
2. **Some clicks count while an unreadable painting loads.** This does no harm.
   - Input: every read of the kept file fails. Before the page says so, click Gold and Auto drip.
   - Right answer: README.md says that, "even" for a painting that can't be read, every click but
     Pinch is ignored. So Auto drip is on, and the mix is rose and indigo.
   - Seen: Auto drip is off, and gold is in the mix.

### For the owner to decide

README.md allows each of these.

1. **May a glance at an old tab replace a newer painting?** In tab A, place an indigo drop of size
   2000, wait three seconds and hide the tab. In a new tab B, add a rose and a gold drop, let them
   dry (5,199 specks), and close it. Look at A for one second, touch nothing, and close it. The next
   visit has only A's 400 indigo specks, and nothing is said. An earlier ticket asked that "nothing
   that I merely watch replaces my kept painting", and the settled question was about Auto drip.
   Likewise, if A only ever had a click on Fresh sheet, choosing a jar there replaces B's painting
   with a bare sheet. B, still open, doesn't keep its own again, so reloading B loses it.
2. **May one drag replace a sound painting that the browser failed to read?** Keep a painting, and
   reload with the four reads failing, which takes a second. The page says for five seconds that it
   couldn't be read, and not that it's still there. Half a second's press on the paper, while Auto
   drip has it wet, then overwrites the file for good.
3. **Should a pinch that takes few specks, or none, say so?** A rose drop of size 3200 is wet for
   about 23 seconds. An indigo pinch at its center takes 144 until 14 s, 86 at 16 s, and next to
   none from 18 s, with no words. That's when a painter would color the innermost rings.
4. **May drops run over a stain that none of them was placed on?** Dry a rose drop of size 2000.
   Tap six clear drops of size 3200, four a second, each touching the last, on an arc 7 mm from its
   center. Their puddle crosses the middle, and lifts over 2,100 of the 2,666 specks. Undo mends it.

### What was tried

All drawing was on Chromium's software GPU. No real phone, Safari or Firefox was tried.

- On the page: 150 random taps, pinches, drags, Undos, Redos and reloads, with the kept file checked
  against the tray. A sheet of 637,000 dried specks, through 22 pinches, 20 Undos, 20 Redos and a
  reload. Two tabs, failed reads, Ctrl+Z from each kind of control, a drag that ends on the tray,
  saving twice at once and as the GPU is lost, and the tray at every third width from 280 to 760.
- In real time, under `stet run`: mouse and touch, a reload at once, Back, and a saved picture.
- In the world: 24 random sittings of 60 acts, which all kept their counts, came back from their
  files and dried. Pinches at each age of a drop, and seven arcs of drops.
- The gaps that README.md names. No join in those arcs wetted over 9% more paper. In one azure drop
  of size 3200, the edge beside a held ray tilted by about a micron a step at most.
- A pinch on a size-1200 drop that has just fallen into a deep puddle took 368 gold, and not 768.
  The ticket allows that, but README.md's rule 9 promised more.

## 2027-01-08, a second review, at e57c039

This one looked where the first didn't, and didn't try its findings again. Three more bugs were
found, none in the spec's three rules. The first bug and the first question can each lose work.

Unless it says otherwise, an input begins with nothing kept, Auto drip off and a fresh sheet.

### Bugs

1. **After a Redo, Undo doesn't bring back the sheet from just before the step.**
   - Input: place a rose drop of size 3200, wait two seconds, and give it a pinch of gold. Undo, and
     watch for 30 seconds, to see how it dries without the gold. Redo, and then Undo again.
   - Right answer: the wet rose drop from just before the pinch, as the first Undo gave, with 5,819
     specks afloat. The ticket says "Undo takes a pinch back exactly". The one for Undo (ac23a6b)
     says that a redone step "can be undone again", and that Undo brings back the sheet "exactly as
     it was just before my latest step, however long ago that was. Drops that were wet then are wet
     again". README.md's introduction agrees, and Redo isn't among its steps.
   - Seen, in a test's tab and in real time: a dry stain, with 0 afloat and 6,826 dried. A tap on it
     gets "A pinch needs a wet drop.", so no other color can be tried. One more Undo gives the bare
     sheet, so the wet drop from before the pinch is gone for good.
   - README.md's rule 10 ("and Undo a Redo"), its claims and the tests' plain history all expect
     what was seen. So they disagree with those tickets too.
2. **With high contrast on, the tray's jars can't be read.**
   - Input: open the page with `forced-colors: active`, which a Windows contrast theme sets. It was
     emulated in Chromium, with a light theme and a dark one.
   - Right answer: each jar shows its name, and a full jar looks full.
   - Seen: a chosen jar's name is white on a pale tint, or black on near black. Every jar that isn't
     chosen is drawn empty, with no color, though it's full.
3. **A browser that blocks site data is told of a painting that never was.** This does no harm.
   - Input: set Chromium to block cookies and site data, and visit for the first time.
   - Right answer: no words about a last painting. The ticket for keeping says that if nothing was
     kept, the page opens as it did before.
   - Seen: "Your last painting couldn't be read.", then and after a reload. After a step, it rightly
     says that it can't keep the painting.

### For the owner to decide

1. **May a quick reload lose a painting that Undo has just brought back?** Dry a rose drop of size
   2000, and wait three seconds. Click Fresh sheet, Undo half a second later, see the painting, and
   reload a second after that. The page opens afresh, with no words, and the painting is gone. In a
   real-time Chromium, reloading within two seconds of Fresh sheet lost it six times out of six, and
   going to another address twice out of twice. Closing the tab kept it, and so did waiting two
   seconds after the Undo. The ticket allows any moment of the last five seconds, and README.md says
   "every two seconds, and as its tab is hidden". But here that costs the whole painting.
2. **May the tray hide most of a phone that's on its side?** At 568 by 320, it covers the lower 179
   pixels, including the middle of the paper, where Auto drip begins. The caption covers some of the
   rest, and neither can be put away.

### What was tried

All drawing was on Chromium's software GPU. No real phone, Safari or Firefox was tried.

- In real time, on the built site: Undo's keys with Caps Lock, with a Russian layout, and after the
  focused button is disabled. Enter held on Fresh sheet, the right and middle buttons, a long press
  on a jar, dark mode, and site data cleared in the middle of a painting. Windows of 1 by 1, 9,000
  by 60, and 5,002 by 500 at double density. Eight saves and 40 resizes, with no steady growth in
  memory.
- Two hours of Auto drip in the world, and an hour after turning a phone. It keeps painting, though
  after two hours two thirds of the dried specks lie out of view.
- All six pigments in one drop, 42 times at 14 sizes. A finer one always reached at least as far.
- The gap that README.md names in joins, on 300 winding chains of 14 drops. The worst of 3,060 joins
  wetted 18% more paper than its two drops' areas together, and every chain dried.
- A clear drop on a stain of its own size lifts from 31% (indigo, 1200) to 84% (indigo, 3200) of it.
  README.md says "most", and the spec only "part".
- Two like drops on one spot. In the world, if no time at all passes between them, they dry without
  joining. On the page, a double click joined in each try, at 4, 5 and 60 frames a second.
