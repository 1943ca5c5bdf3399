# Rope Left in the Bags

A phone tally of the rope and hardware that a caving team rigs on the way down, counted back into
the bags on the way out. Its largest figure is the deepest single drop that you can still rig: your
longest rope in the bags, less your own allowance for knots.

It has no server. It saves on the phone, and once it's been opened over HTTPS it opens again without
a signal. It's written in Stet, whose pages are experimental, and has been tried only in desktop
Chromium at a phone's size. It counts what you tell it, so still knot the end of the rope.

## Using it

1. **Pack.** Change the sample cave and kit to match yours, and hold *Go underground*.
2. **Go down.** Tap a big numeral for each anchor, sling or carabiner that goes on the pitch. Pick
   its rope, and note any length that you cut off, which goes in the bags. A pitch can also have a
   name, a depth and a note. Once it has anything at all, you can hold *Next pitch*.
3. **Come out.** The pitches come deepest first. Bag each thing, or leave it in place.
4. **Hand over.** The summary sketches what's hanging where, and can be copied or saved as text. The
   next day starts with the bags that came out and the rigging that stayed. That rigging counts as
   having gone down, and has to be counted again on the way out.

*Bags* lists your ropes and the totals, and *Cave* shows every pitch. *Lost or wrong?* writes
hardware off, or mends a miscount. Tap a rope to write it off or to undo its last cut.

### Stray taps

- The large steps have to be held. From a keyboard, they ask instead.
- A second tap in the same spot within a fifth of a second is ignored.
- Underground, the screen locks when the phone sleeps or you leave the page, and by its padlock.
  Locked, it still shows the drop and the hardware in the bags.
- Each change is named at the top, and Undo goes back 300 of them. A reload, or a change in another
  tab, keeps the tally but empties Undo. A cut can still be undone from its rope.

## The rules that it keeps

These are **proved** of the code in site/src/rules, for every trip and every step.

- **It all adds up.** For rope and for each kind of hardware, what's in the bags, on the pitches and
  written off comes to what went down (ledger.stet). No step changes what went down, from going
  underground until the next day's packing (trip.stet).
- **A cut makes two pieces that equal the original,** and a rope's pieces always add up to the rope
  that was packed (rope.stet).
- **Undoing a cut restores that one rope.** Done at once, it gives back exactly the trip as it was.
  Done later, it changes no hardware, no other rope, and no piece but the two that it joins
  (cuts.stet, rope.stet).
- **Nothing is rigged that the bags don't hold.** Hardware gets on to the pitches only as the same
  number leaves the bags, and a rope only from the bags. Hardware that the bags do hold can always
  be rigged (trip.stet).
- **The deepest drop is true.** One piece in the bags covers both it and the knots, and none reaches
  further. If none is longer than the knots, it's 0 (reach.stet).
- **A trip can't close with anything uncounted,** and no gear is on a pitch that doesn't exist
  (trip.stet).
- **The gear that's carried to the next day** has the same totals in the bags and on the pitches
  (gear.stet).

The rest is **only tested**: that each button takes the step that it names, all that the screens and
the summary show, which pitch each thing is listed under, the order of the way out, the warning of a
short rope, the keypad, Undo and Redo, the guards against stray taps, saving, and two tabs at once.
Random trips are compared with a plain notebook in model.tests. Opening without a signal was tried
by hand, and has no test.

## Where the brief was silent

- Lengths are in tenths of a metre, up to 999.9 m.
- A rope's cuts are undone latest first, and the joined rope is wherever the piece that it was cut
  from is now. That's refused while the offcut hangs on a pitch, since it would change that pitch's
  count. An offcut that was written off does come back, as if the cut had never been made. The next
  day, each piece is a rope of its own.
- The kit can't be changed underground, except by undoing back to the packing. The allowance can.
- A rope that seems too short for its pitch is flagged and not refused, since a depth is often a
  guess.

## The code

    stet run --watch    # serves it on this machine
    stet test           # needs Node 22.15 or later, and Chromium
    stet prove
    stet release        # writes the site to site/dist

In site/src, rules/ has the rules, with no vars or views. session.stet saves the trip and keeps
Undo, screens/ has each stage, and parts/ has what they share. saved/ records the saved trip's
layout, so that a later version can't misread it.

It uses Stet's look, dialog, tabs, toasts, icons, data_table and undo. It leaves out menus and
combobox for picking a rope, since those are small floating lists and a cold thumb needs full-width
rows. It leaves out shortcuts too, since its only keys are the keypad's digits.
