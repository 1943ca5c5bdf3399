# Reviews

## 2027-01-08, at 19db19a

I ran the built site in desktop Chromium with touch events, at 320 by 568 and 390 by 780. No real
phone was tried. There's one bug, and the sums and the proved rules held in all that I tried.

### What I tried

- *Rig as before* under a tap, drumming, drags, two fingers, a mouse that slides off, a bounce, Undo
  and Redo, a second tab, full storage and a killed browser. I also looked at the three mended looks.
- About 32,000 random presses, over up to 30 days, against a separate model of when it's offered,
  what it moves and the deepest drop. That took in 208 riggings as before, 1,318 pairs of Undo and
  Redo, and odd names and notes. Nothing differed, and the buttons stayed in sight at 320 by 568.
- Handovers that were wrapped, quoted, doubled, nested, cut short and altered, an older one, and the
  phone's own. One of 100 days with 2,997 pieces of hardware (510 KB) was taken over in a second.

### Bug: a bounce after holding *Rig as before* can rig an extra piece

**Input.** On day 1, rig P1, and rig P2 with Blue 55 m, 3 anchors and 2 slings. Leave P1, strip P2
and close. On day 2, go down to P2, as in the ticket's case 1. At 320 by 568, hold *Rig as before*
at (211, 280) for 0.9 s and lift. About 90 ms later, touch the same spot for 40 ms.

**Right answer.** P2 has 3 anchors, 2 slings and no carabiner, and the top says "P2 rigged as
before". README.md says that a second tap in the same spot within a fifth of a second is ignored,
and that's what happens at (250, 280).

**What it did.** P2 has 1 carabiner, the bags have 24 and not 25, and the top says "+1 carabiner on
P2". One Undo takes back only that, and leaves the pitch rigged. At 390 by 780, the same at
(257, 370) rigs a third sling.

Over a grid of points on the button, with the second touch in the same spot or 8 pixels down and
across, 20 of 88 bounces got through. Of those, 16 added hardware and 4 opened a sheet. The grid was
aimed partly at the gaps between the buttons that come under the thumb, so it isn't a real rate.
The same bounce after *Go underground*, at (301, 744) on the larger screen, opens *Cave* in place
of *Pitch*, which changes no count.

### For the owner to decide

I saw each of these, and don't count them as bugs.

1. **One tap on Redo rigs a pitch as before.** Hold it, tap Undo, go up to P1, lock and unlock. A
   tap on Redo then rigs P2 again. README.md says so, but the ticket says that a stray tap never
   does it. A tap on Redo also closes a trip again, or starts another cave again.
2. **A tap counts as a hold if the page freezes under it.** When I blocked the page for 0.8 s just
   after the thumb landed, a touch of under 0.1 s rigged P2. The page never froze that long by
   itself: its worst pause on a pitch was 114 ms, with the 100 large days at a sixth of the speed.
3. ***Back to rigging* can spoil a reminder.** Head out, bag P2's hardware but not its rope, go back
   to rigging, and head out again. The next day it says "Last rigged with Blue 55 m", and *Rig as
   before* rigs that rope with no anchors. README.md gives the rule.
4. **Ropes side by side aren't flagged.** Yellow 40 m and Green 22 m on a 50 m pitch give no warning,
   though neither reaches alone. README.md says that ropes are taken to hang end to end.
5. **A saved tally that can't be read is warned of only until the next change.** I cut one short by
   hand. The page showed the sample kit and its warning, which went after one tap. The damaged text
   stays in the browser's storage, but the page offers no way to get it, or its logbook, back.

## 2027-01-08, a second look, at 2bf9675

The code is as it was for the review above, whose bug is still open. I ran the released site in
desktop Chromium, and looked where that review didn't. No real phone was tried. There are two small
bugs, and neither loses data or gives a wrong count.

### What I tried

- About 19,000 random presses over 92 closed days, with reloads, against a separate model of the
  ledger, the drop, the summary's text and the logbook's total. That took in 418 cuts, 77 undone
  cuts, 218 ropes written off and 219 corrections. Nothing differed. Undo goes back just 300.
- Tallies saved by three earlier versions, opened in this one. An update that breaks off or stalls,
  and a host that answers 404 or 503. Plain HTTP, refused storage, and full storage with a sleep and
  a second tab. A killed browser, with a tap before its last saves were put back.
- Real saved files through the file chooser: with a byte-order mark, Windows line ends, 5 MB of chat
  before the handover, emoji, Arabic and the handover's own marks in a note. Also wrong files, and a
  mended file under the same name.
- Words still being composed, as by a phone's keyboard. A real keyboard on the keypad, a held Enter,
  Escape on the lock, presses by the accessibility tree, and bounces on opening or closing a sheet.
- A pitch at 160 screen sizes from 320 by 568 up, going down and coming out, with a long note and
  with the notice of a failed save. The numerals and their buttons stayed in sight.

### Bug 1: a screen reader's press can't take any large step, or unlock

**Input.** On a first visit, press *Go underground* by its default action in the accessibility tree,
which is how a screen reader presses a button. I used `doDefault()` from Chromium's automation API,
and not a real screen reader.

**Right answer.** It asks "Go underground?", as it does for Enter. parts/hold.stet says "A keyboard
or a screen reader can't hold it, so they're asked to confirm instead". README.md names only the
keyboard.

**What it did.** It asked nothing, said "hold it longer", and stayed at the packing. *Next pitch*,
*Head out* and *Unlock* did the same. The same press works on *Unpack*, *Rig one anchor* and *Lock*,
so it can lock the screen but can't unlock it. A phone's screen reader may have a gesture that holds,
which I couldn't try.

### Bug 2: words before a handover can get its file refused

**Input.** Close day 1, and save its handover as a file. Put the line "Hi Zoë, here’s today’s
handover – it’s wet:" before it, and save that as Windows-1252, as an older Windows editor or mail
program does. The handover's own bytes are unchanged. On another phone, tap *Take over* and choose
that file.

**Right answer.** It offers day 1, as it does when the same text is saved as UTF-8. README.md says
that words before or after a handover do no harm.

**What it did.** It said "That isn't a handover", and changed nothing. It says the same of the
handover alone, saved again as UTF-16.

### For the owner to decide

I saw each of these, and don't count them as bugs.

1. **A doubled digit that's typed quickly loses one.** In a cut, two taps on 2 that were 0.17 s apart
   gave "2 m", so the tally had 78 m on the pitch where 58 m hung. That's README.md's rule for a
   bounce, and the sheet does show the 2, but this slip makes a rope seem longer than it is.
2. **The lock doesn't outlast the browser.** Lock underground, close the browser and open the page
   again. It's unlocked, and the first tap rigs an anchor. After a reload it's still locked.
3. **Nothing says when the page is ready for no signal.** Closed a second after its first opening,
   it then wouldn't open without one. After three seconds on a fast connection, it would.
4. **Larger text or a browser's bars can push a pitch's buttons out of sight,** so that she has to
   scroll. I saw that with 18-pixel text at 320 by 568, with 20-pixel text at 360 by 640, and on a
   phone turned sideways. README.md's "screen of 320 by 568" is true only of the room that the page
   gets, and a 360 by 540 window with a long note is too low.
5. **At the pitch, a note's lines run together.** "Rebelay at -20" and "Deviation at -35" on two
   lines read "Rebelay at -20 Deviation at -35". The summary's text keeps them apart.
