# Reviews

## 2027-01-08, at 19db19a

I ran the built site in desktop Chromium with touch events, at 320 by 568 and 390 by 780. No real
phone was tried. There's one bug, and the sums and the proved rules held in all that I tried.

### What I tried

- *Rig as before* under a tap, drumming, drags, two fingers, a mouse that slides off, a bounce, Undo
  and Redo, a second tab, full storage and a killed browser. I also looked at the three mended looks.
- About 32,000 random presses, over up to 30 days, against a separate model of when it's offered,
  what it moves and the deepest drop. That took in 208 riggings as before, 1,318 pairs of Undo and
  Redo, and odd names and notes. Nothing differed, and the buttons stayed in sight at 320 by 568.
- Handovers that were wrapped, quoted, doubled, nested, cut short and altered, an older one, and the
  phone's own. One of 100 days with 2,997 pieces of hardware (510 KB) was taken over in a second.

### Bug: a bounce after holding *Rig as before* can rig an extra piece

**Input.** On day 1, rig P1, and rig P2 with Blue 55 m, 3 anchors and 2 slings. Leave P1, strip P2
and close. On day 2, go down to P2, as in the ticket's case 1. At 320 by 568, hold *Rig as before*
at (211, 280) for 0.9 s and lift. About 90 ms later, touch the same spot for 40 ms.

**Right answer.** P2 has 3 anchors, 2 slings and no carabiner, and the top says "P2 rigged as
before". README.md says that a second tap in the same spot within a fifth of a second is ignored,
and that's what happens at (250, 280).

**What it did.** P2 has 1 carabiner, the bags have 24 and not 25, and the top says "+1 carabiner on
P2". One Undo takes back only that, and leaves the pitch rigged. At 390 by 780, the same at
(257, 370) rigs a third sling.

Over a grid of points on the button, with the second touch in the same spot or 8 pixels down and
across, 20 of 88 bounces got through. Of those, 16 added hardware and 4 opened a sheet. The grid was
aimed partly at the gaps between the buttons that come under the thumb, so it isn't a real rate.
The same bounce after *Go underground*, at (301, 744) on the larger screen, opens *Cave* in place
of *Pitch*, which changes no count.

### For the owner to decide

I saw each of these, and don't count them as bugs.

1. **One tap on Redo rigs a pitch as before.** Hold it, tap Undo, go up to P1, lock and unlock. A
   tap on Redo then rigs P2 again. README.md says so, but the ticket says that a stray tap never
   does it. A tap on Redo also closes a trip again, or starts another cave again.
2. **A tap counts as a hold if the page freezes under it.** When I blocked the page for 0.8 s just
   after the thumb landed, a touch of under 0.1 s rigged P2. The page never froze that long by
   itself: its worst pause on a pitch was 114 ms, with the 100 large days at a sixth of the speed.
3. ***Back to rigging* can spoil a reminder.** Head out, bag P2's hardware but not its rope, go back
   to rigging, and head out again. The next day it says "Last rigged with Blue 55 m", and *Rig as
   before* rigs that rope with no anchors. README.md gives the rule.
4. **Ropes side by side aren't flagged.** Yellow 40 m and Green 22 m on a 50 m pitch give no warning,
   though neither reaches alone. README.md says that ropes are taken to hang end to end.
5. **A saved tally that can't be read is warned of only until the next change.** I cut one short by
   hand. The page showed the sample kit and its warning, which went after one tap. The damaged text
   stays in the browser's storage, but the page offers no way to get it, or its logbook, back.
