# Rope Left in the Bags

A phone tally of the rope and hardware that a caving team rigs on the way down, counted back into
the bags on the way out. Its largest figure is the deepest single drop that you can still rig: your
longest rope in the bags, less your own allowance for knots.

It has no server. It saves on the phone, and once the packing says "Ready for no signal" it opens
again without one. It's written in Stet, whose pages are experimental, and has been tried only in
desktop Chromium at a phone's size. It counts what you tell it, so still knot the end of the rope.

## Using it

1. **Pack.** Change the sample cave and kit to match yours, and hold *Go underground*.
2. **Go down.** Tap a big numeral for each anchor, sling or carabiner that goes on the pitch. Pick
   its rope, and note any length that you cut off, which goes in the bags. A pitch can also have a
   name, a depth and a note, and words are saved as you type them. Once it has anything at all, you
   can hold *Next pitch*.
3. **Come out.** The pitches come deepest first. Bag each thing, or leave it in place.
4. **Close.** The summary sketches what's hanging where, and can be copied or saved as text. The
   next day starts with the bags that came out and the rigging that stayed. That rigging counts as
   having gone down, and has to be counted again on the way out. It's listed below the packing.
5. **Hand over,** if tomorrow's team has its own phone.

*Bags* lists your ropes and the totals, and *Cave* shows every pitch. *Lost or wrong?* writes
hardware off, or mends a miscount. Tap a rope to write it off or to undo its last cut.

In 320 by 568 or more, a pitch's numerals and the buttons beneath them stay in sight. That's the
room that the page gets, inside the browser's bars, with text of the usual size. A pitch's note and
its ropes scroll if they need more room, and a glow shows that there's more. Coming out, the strip
of pitches is one row, which slides along with you.

At the pitch, a note's lines run together, though the summary's text keeps them apart.

If the phone's storage is full, the tally goes on, but a reload would lose the latest changes. A
dark red notice says so until a save works, at the top of the page, of each sheet and of the lock.
It covers no button, and can't be dismissed.

### With no signal

The browser takes a few seconds to keep the page on a first visit. Until it has, the packing says
"Not yet ready for no signal", and it says so again if the browser throws that copy away. Over plain
HTTP, or in a browser that can't keep pages, it's never ready. You can go underground either way.
**A private window forgets the page and the tally when it's closed,** and the page can't tell.

### The logbook

Closing a trip enters that day, and reopening the count takes it out until it's closed again. Undo
and Redo keep it in step, and it lasts through reloads and starting another cave. *Logbook*, on the
packing and the summary, lists the days, latest first, with what was written off over them all. Each
opens its summary as it was closed, to read, copy or save. A tally from before there was a logbook
still opens, and if it's closed, that's the first day.

A pitch remembers the ropes and hardware that were on it when a team last headed out with rope on
it. While it has no rope, it says "Last rigged with Blue 55 m, 3 anchors, 2 slings": at the pitch
going down, beside the sketch, and in the summary's text. That counts in no total.

### Rigging as before

Going down, a pitch with that reminder offers *Rig as before* beside *Pick a rope*. Holding it rigs
the ropes that the reminder names, which are known by their colour and length, and makes each kind
of hardware up to the reminder's number. Any extra stays on. You stay at that pitch, and can change
any of it as usual. One Undo takes back all that the hold did and nothing else, a stray tap never
does it, and it changes no day in the logbook.

**It's all or nothing.** If the bags lack any of it, the button can't be held, and says what they
lack. Rig that pitch by hand.

### Handing over

Once there's a closed day, *Hand over*, on the summary and in the logbook, gives the whole logbook
as a file or as text for a message. It changes nothing, and leaves out any packing since the last
close. Neither phone needs a signal.

*Take over*, on the packing and the summary, reads that file or text. It shows the latest day and
what's hanging, and names each closed day on this phone that would be lost. Holding it replaces the
logbook and the tally, and goes to the next day's packing. The allowance for knots stays this
phone's own, and one Undo puts everything back.

**Two teams' days aren't merged.** If both have closed a day since they last shared a logbook, the
phone that takes over loses its own, so copy or save those first.

Added spaces or line breaks, and words before or after a handover, do no harm. Its file can be in
UTF-8, an older encoding such as Windows-1252, or UTF-16 with a byte-order mark. One that's cut
short, altered or doesn't add up is refused, and so is anything else. A handover that's refused or
cancelled changes nothing.

One day with the sample kit hands over in about 400 characters. **Sixty days of 30 pitches, 40 ropes
and 300 pieces of hardware take about 58,000 characters (58 KB),** with a line's note on each pitch
and everything moved every day. Some messaging apps cut a text that long, so send the file. With
that logbook, a tap underground takes 5 or 6 ms on a desktop, against 5 ms with one day.

### Stray taps

- The large steps have to be held. From a keyboard or a screen reader, they ask instead. Locking or
  leaving the page calls either off.
- **A screen reader is known by a click that has no pressure and isn't a finger's or a pen's.** So a
  mouse that reports no pressure is asked too, and can still hold. A screen reader that passes for a
  finger isn't asked, and has to use its own gesture for holding.
- A tap can count as a hold if the page freezes under it.
- No tap changes a closed trip. On the summary, Undo and Redo are large steps too. It doesn't lock,
  and copying it, saving it or handing it over takes just a tap.
- A second tap in the same spot within a fifth of a second is ignored, and begins no hold. After a
  hold, a touch that lands that soon where the thumb lifted does nothing, whatever is there by then.
- **A bounce can't be told from quick typing,** so 22 that's typed within a fifth of a second gives
  2. Whenever a keypad ignores a tap on a key, it says "A quick second tap was ignored", until it
  next takes a key.
- Underground, the screen locks when the phone sleeps or you leave the page, and by its padlock.
  Locked, it still shows the drop and the hardware in the bags. The lock outlasts a reload, but
  **a browser that was closed may open unlocked.**
- Each change is named at the top, and Undo goes back 300 of them. A reload, or a change in another
  tab, keeps the tally but empties Undo. A cut can still be undone from its rope.
- If a tab has missed another tab's changes, its next press only brings it up to date, and says so.

## The rules that it keeps

These are **proved** of the code in site/src/rules, for every trip and every step. A step is one
change to the tally, such as rigging an anchor or closing the trip. **Undo, Redo and Take over
aren't steps.** They replace the whole tally, so they can change the gear, the pitches and the
logbook in ways that no step can.

The claims count the gear for themselves (stocktake.stet), so a slip in the code's own counting
can't change them too.

- **It all adds up.** For rope and for each kind of hardware, the figures for the bags, the pitches
  and what's written off each count just what's there, and they come to what went down
  (ledger.stet). That's what was packed or already hanging, and no step changes it until the trip
  has closed and the next day begins (went_down.stet, trip.stet).
- **A cut makes two pieces that equal the original,** and changes no other gear. Underground, any
  cut is accepted that leaves rope on both sides, unless that rope is written off (cuts.stet). A
  rope's pieces always add up to the rope that was packed (rope.stet).
- **Undoing a cut restores that one rope.** Done at once, it gives back exactly the trip as it was.
  Done later, it changes no hardware, no other rope, and no piece but the two that it joins. It
  never shortens a hanging rope or takes one off its pitch. Underground, a rope's latest cut can be
  undone just when its offcut is in the bags and the other piece isn't written off (cuts.stet).
  Undoing it never changes how much rope is written off, and nor does any step underground but a
  move (moves.stet).
- **Nothing is rigged that the bags don't hold.** Hardware or a piece of rope gets on to a pitch
  only from the bags, and underground, whatever they do hold can be rigged. A move takes just the
  gear that it names. Each metre that the pitches gain comes out of the bags, and rope that's
  written off stays so until you bag it (moves.stet).
- **The deepest drop is true.** One piece in the bags covers both it and the knots, and none reaches
  further. If none is longer than the knots, it's 0 (reach.stet). The allowance is always the one
  that you last set, on another day or in another cave too (knots.stet).
- **A pitch is short by just what its ropes lack.** It's short just when it has a depth and some
  rope, and those ropes, end to end and each less its knots, come to less than that depth
  (reach.stet, trip.stet). The sketch is told to end them at the floor unless they're short
  (sketch.stet). That it draws them so, and that the list to pick from agrees, is only tested.
- **A trip can't close with anything uncounted,** and on the way out it can as soon as all is
  counted. Until then, the next pitch to count is the deepest that needs it (closing.stet). Whatever
  is rigged can be bagged, left or written off on the way out (moves.stet). Heading out takes you to
  the deepest pitch, and no step moves a closed trip's gear but starting the next day
  (closing.stet).
- **No gear is on a pitch that doesn't exist,** and a pitch keeps the name, depth and note that you
  give it until you change them or start another cave. If a pitch is listed on the way out, only
  starting another cave removes it, even once it's stripped bare (closing.stet). Going down, a last
  pitch that's rigged can always be followed by another (moves.stet).
- **Tomorrow's team finds each thing where it was left.** Each pitch and the bags have the same
  hardware, and ropes of the same colours and lengths, and what was written off is gone. Packing
  changes only the bags, and starting another cave keeps just the bags (overnight.stet).
- **The list for a pitch or the bags is whole.** It has each rope that's there once, with its true
  colour and length, and no other. The counts of hardware are right too (gear.stet).
- **A later day never changes an earlier one in the logbook.** Closing adds just that trip,
  reopening takes out just that one, and no other step changes the logbook, or a trip that's closed
  (keeping.stet). The total written off is the sum of its days' (logbook.stet).
- **Taking over brings just what was handed over,** in place of this phone's own logbook and
  packing. The logbook has just the handover's days. The next morning has the latest day's cave and
  pitches, the same gear on each pitch and in the bags, and this phone's allowance. A logbook that's
  turned into text, to save or to send, reads back as the same days (keeping.stet). Finding that
  text in a message, and refusing a damaged one, is only tested.
- **The days named as lost are just this phone's closed days that the handover lacks.** Two days are
  the same if their summaries read the same (handover.stet). What a summary says is only tested.
- **A pitch remembers what was on it** when a team headed out with rope on it, and only that or
  starting another cave changes what it remembers. It has a reminder just while it remembers
  something and has no rope (rigging.stet).
- **Rigging as before puts back just what the pitch remembers.** It's accepted just when you're
  going down, the pitch has a reminder, and the bags hold all that the pitch still needs. It moves
  just that from the bags to the pitch, leaves you where you are, and changes no day in the logbook.
  If the bags lack any of it, there's a reason to show (rig_as_before.stet). That one Undo takes back
  the hold, and that no stray tap does it, are only tested. After an Undo, one tap on Redo does put
  it back.

**The proofs stop** at those values and lists. They say nothing of the views and the text that are
made from them, or of Undo and Redo. Changing a trip by a step, and working out the deepest drop,
can't crash unless the day's number overflows. That isn't proved of saving, or of anything else.

A saved trip is **checked as it's read**. If a rope's pieces don't add up, or gear is on a pitch
that doesn't exist, or it's closed with something uncounted, the page says that it couldn't be read.
Each day in a logbook or a handover is checked in the same way, and has to be closed.
A tally that can't be read is warned of only until the next change, and the page can't get it back.

The rest is **only tested**: that a refused or cancelled handover changes nothing, that each button
takes the step that it names, all that the screens and the summary show, each change's caption,
which stage may follow which, the keypad, Undo and Redo, the guards against stray taps, that no tap
changes a closed trip, what fits a small phone, saving, being ready for no signal, a file's
encoding, and two tabs at once. Random trips of three days are compared with a plain notebook in
model.tests. On random pitches, the list to pick from and the sketch are each compared with the
warning of a short rope.

site/test/offline.mjs opens the built site in Chromium, restarts that with a stalled signal and then
with none, kills it three seconds after a change, and finishes the trip. A real loss of power hasn't
been tried. site/test/ready.mjs stalls or takes away each thing that the page needs with no signal,
and compares what the packing says with whether it then opens. site/test/reader.mjs presses each
held button through Chromium's accessibility tree. A real screen reader hasn't been tried.
site/test/expedition.mjs saves the sixty large days, times a tap, and hands them to a second browser
with no signal, which then rigs a pitch as before with 40 ropes and 999 of each kind of hardware.

## Where the brief was silent

- Lengths are in tenths of a metre, up to 999.9 m.
- A rope's cuts are undone latest first, and the joined rope is wherever the piece that it was cut
  from is now. That's refused while the offcut hangs or either piece is written off, since it would
  change that count too, and the sheet says which to bag first. The next day, each piece is a rope
  of its own.
- The kit can't be changed underground, except by undoing back to the packing. The allowance can.
- Heading out forgets a pitch that you've just begun, if it has no gear, name, depth or note.
- A rope that seems too short for its pitch is flagged and not refused, since a depth is often a
  guess.
- The ropes on a pitch hang end to end, and each loses the allowance for knots. **Ropes side by side
  aren't allowed for,** so two short ones hung that way may not be flagged.
- The list to pick from judges each rope together with any that's rigged or staying on the pitch. It
  says "4 m short" if rigging it would leave that warning, and otherwise "reaches 89 m in all".
- The sketch draws a pitch's ropes one below the other, as they're listed, with a mark at each
  change. They end at the floor unless they're flagged, and then well above it. It isn't to scale.
- Heading out again after *Back to rigging* counts as heading out, so a pitch that still has rope
  then remembers what's on it by then. Rope that's rigged only on the way out isn't remembered.
- *Rig as before* never rigs part of a reminder, since "P2 rigged as before" would then be untrue.
  It doesn't cut a longer rope to length, or take gear that's on another pitch or written off. A
  rope that's named twice takes two. Hardware that's marked as staying counts as on the pitch.
- Underground, Redo takes just a tap, even if what it puts back was held, as *Rig as before* is.
- A day that was reopened and closed again with the same summary isn't warned of as lost.
- The same handover pasted twice is accepted. Two that differ are refused, so that the wrong one
  isn't taken, and so is a whole one that's followed by one cut short.
- A handover's checksum catches accidents and not forgery, and anyone who has the text can read it.

## The code

    stet run --watch    # serves it on this machine
    stet test           # needs Node 22.15 or later, and Chromium
    stet test --scripts # also opens the built site without a signal
    stet prove
    stet release        # writes the site to site/dist

In site/src, rules/ has the rules, with no vars or views, and claims/ has the claims about whole
trips, which never run in the page. session.stet saves the tally and keeps
Undo, screens/ has each stage, and parts/ has what they share. The tally is the trip and the earlier
days, saved as one value so that they can't fall out of step. saved/ records its layout, and the
handover's, so that a later version can't misread them.

It uses Stet's look, dialog, tabs, toasts, icons, data_table, undo and uploads' file button. It
leaves out menus and combobox for picking a rope, since those are small floating lists and a cold
thumb needs full-width rows. It leaves out shortcuts too, since its only keys are the keypad's
digits. It draws its own notice of a failed save, since Stet's is white and lies over the buttons.
