# Reviews

## 2027-01-08, at 9e030c7

Two bugs were found, both small, and none in the spec's three rules. The first two questions for the
owner matter more, since each can lose a painting.

Unless it says otherwise, an input begins with nothing kept, Auto drip off and a fresh sheet.

### Bugs

1. **When frames are slow, a hold is taken for a tap, and adds paint.**
   - Input: the ticket's case 6, at `tab.set_frame_rate(3)`. Place a rose drop of size 3200, wait
     two seconds, choose gold alone, switch Pinch on, and hold the pointer on the drop for a second.
   - Right answer: it blows, and the jars still hold 648,174. The ticket says so, and README.md says
     "Hold or drag to blow", with no least frame rate.
   - Seen: no air, and a pinch of 768 gold as the pointer lifts, which leaves 647,406. So does a
     hold of 0.7 s at 5 frames a second, or 0.4 s at 10, though 0.35 s blows at 60. With Pinch off,
     a drop falls (one second, at 2 frames a second). Under `stet run`, in a Chromium whose software
     GPU gave about 5 frames a second, a one-second hold pinched four times out of four.
2. **Some clicks count while an unreadable painting loads.** This does no harm.
   - Input: every read of the kept file fails. Before the page says so, click Gold and Auto drip.
   - Right answer: README.md says that, "even" for a painting that can't be read, every click but
     Pinch is ignored. So Auto drip is on, and the mix is rose and indigo.
   - Seen: Auto drip is off, and gold is in the mix.

### For the owner to decide

README.md allows each of these.

1. **May a glance at an old tab replace a newer painting?** In tab A, place an indigo drop of size
   2000, wait three seconds and hide the tab. In a new tab B, add a rose and a gold drop, let them
   dry (5,199 specks), and close it. Look at A for one second, touch nothing, and close it. The next
   visit has only A's 400 indigo specks, and nothing is said. An earlier ticket asked that "nothing
   that I merely watch replaces my kept painting", and the settled question was about Auto drip.
   Likewise, if A only ever had a click on Fresh sheet, choosing a jar there replaces B's painting
   with a bare sheet. B, still open, doesn't keep its own again, so reloading B loses it.
2. **May one drag replace a sound painting that the browser failed to read?** Keep a painting, and
   reload with the four reads failing, which takes a second. The page says for five seconds that it
   couldn't be read, and not that it's still there. Half a second's press on the paper, while Auto
   drip has it wet, then overwrites the file for good.
3. **Should a pinch that takes few specks, or none, say so?** A rose drop of size 3200 is wet for
   about 23 seconds. An indigo pinch at its center takes 144 until 14 s, 86 at 16 s, and next to
   none from 18 s, with no words. That's when a painter would color the innermost rings.
4. **May drops run over a stain that none of them was placed on?** Dry a rose drop of size 2000.
   Tap six clear drops of size 3200, four a second, each touching the last, on an arc 7 mm from its
   center. Their puddle crosses the middle, and lifts over 2,100 of the 2,666 specks. Undo mends it.

### What was tried

All drawing was on Chromium's software GPU. No real phone, Safari or Firefox was tried.

- On the page: 150 random taps, pinches, drags, Undos, Redos and reloads, with the kept file checked
  against the tray. A sheet of 637,000 dried specks, through 22 pinches, 20 Undos, 20 Redos and a
  reload. Two tabs, failed reads, Ctrl+Z from each kind of control, a drag that ends on the tray,
  saving twice at once and as the GPU is lost, and the tray at every third width from 280 to 760.
- In real time, under `stet run`: mouse and touch, a reload at once, Back, and a saved picture.
- In the world: 24 random sittings of 60 acts, which all kept their counts, came back from their
  files and dried. Pinches at each age of a drop, and seven arcs of drops.
- The gaps that README.md names. No join in those arcs wetted over 9% more paper. In one azure drop
  of size 3200, the edge beside a held ray tilted by about a micron a step at most.
- A pinch on a size-1200 drop that has just fallen into a deep puddle took 368 gold, and not 768.
  The ticket allows that, but README.md's rule 9 promised more.
