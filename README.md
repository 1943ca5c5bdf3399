# Rope Left in the Bags

This page is a phone tally of the rope and hardware that a caving team rigs on the way down, and
counts back into the bags on the way out. It tells a rigger what she has left without emptying the
bags, and tells tomorrow's team what's hanging where. Its largest figure is the deepest single drop
that she can still rig: the longest rope in the bags, less her own allowance for knots.

It has no server, saves on the phone, and works with no signal. **It counts what you tell it, so
still knot the end of the rope.**

## Running it

The page is written in Stet, and needs Node 22.15 or later. Its tests need Chromium too.

    stet run --watch     # serves the page, and prints its address
    stet release         # writes the site to site/dist, for any host of static files
    stet prove           # proves the claims
    stet test --scripts  # runs the tests, and then the scripts on the built site

## An example trip

Large steps have to be held for about a second, and their buttons say "hold".

1. **Pack.** A first visit has a sample cave and kit, which you can change. Its Red 80 m, less 3 m
   for knots, makes the drop **77 m**. Hold *Go underground*.
2. **Rig the first pitch.** Tap *Pick a rope* and then *Red 80 m*, and the drop falls to **52 m**.
   Tap *Cut*, type 60, and tap *Note the cut*. P1 now has Red 20 m, and the offcut in the bags makes
   the drop **57 m**. Tap the numeral under *Anchors* twice, without hurrying.
3. **Rig the second.** Hold *Next pitch*. Tap *Pick a rope*, *Blue 55 m* and the numeral under
   *Slings*.
4. **Come out.** Hold *Head out*. At P2, hold *Bag the rest*. Tap *Up to P1*, and hold
   *Leave the rest*.
5. **Close.** Hold *Close the trip*. The summary sketches the cave, and says "20 m of rope is
   hanging in the cave. There's none on P2." *Copy as text* and *Save as a file* both give this:

```
Cold Kettle Pot, day 1

Hanging in the cave
P1: Red 20 m, 2 anchors
P2: nothing
  Last rigged with Blue 55 m, 1 sling

In the bags: Red 60 m, Blue 55 m, Yellow 40 m, Green 22 m, 22 anchors, 8 slings, 30 carabiners
Written off: nothing
Deepest drop from the bags: 57 m, allowing 3 m for knots
```

Underground, *Bags* lists your ropes and the totals, and *Cave* shows every pitch. *Lost or wrong?*
writes hardware off, or mends a miscount. Tap a rope to write it off or to undo its last cut.

## The rules that must always hold

These are **proved** for every trip and every step. A step is one change to the tally, such as
rigging an anchor. Undo, Redo and Take over aren't steps. They replace the whole tally, so they can
change it in ways that no step can.

1. **It all adds up.** The rope and each kind of hardware in the bags, on the pitches and written
   off are counted truly, and come to what went down. That's what was packed or already hanging,
   and once you're underground, no step changes it until the next day begins.
2. **A cut makes two pieces that equal the original,** puts the offcut in the bags, and changes no
   other gear. Underground, any cut is accepted that leaves rope on both sides, unless that rope is
   written off. A rope's pieces always add up to what was packed.
3. **Undoing a cut restores that one rope.** Underground, a rope's latest cut can be undone just
   when its offcut is in the bags and the other piece isn't written off. The two are joined
   wherever that other piece is, and no other gear changes, so no hanging rope is shortened or
   taken down. Done at once, it gives back exactly the trip as it was.
4. **Nothing is rigged that the bags don't hold.** Gear gets on to a pitch only from the bags, and
   underground, whatever they do hold can be rigged. A move takes just the gear that it names.
   Underground, only a move changes how much rope is written off, and that rope stays so until you
   bag it.
5. **The deepest drop is true.** One piece in the bags covers both it and the knots, and none
   reaches further. If none is longer than the knots, it's 0. The allowance is the one that you
   last set, on another day or in another cave too.
6. **A pitch is short by just what its ropes lack.** It's short just when it has a depth and some
   rope, and those ropes, end to end and each less its knots, come to less than that depth.
7. **A trip can't close with anything uncounted,** and on the way out it can as soon as all is
   counted. The way out starts at the deepest pitch, and the next to count is the deepest that
   needs it. Whatever is rigged can be bagged, left or written off.
8. **No gear is on a pitch that doesn't exist.** A pitch keeps its name, depth and note until you
   change them or start another cave. Once it's listed on the way out, only starting another cave
   removes it. Going down, a last pitch that's rigged can always be followed by another.
9. **The list for a pitch or the bags is whole.** It has just the ropes that are there, once each,
   with their true colours and lengths, and the right counts of hardware.
10. **Tomorrow's team finds each thing where it was left,** on its pitch or in the bags, and what
    was written off is gone. What's hanging has to be counted again on the way out. Packing changes
    only the bags, and starting another cave keeps just the bags.
11. **A later day never changes an earlier one in the logbook.** Closing adds just that trip,
    reopening takes out just that one, and no other step changes the logbook. A closed trip can
    only be reopened or followed by the next day. The total written off is the sum of the days'.
12. **Taking over brings just what was handed over,** in place of this phone's logbook and tally.
    It goes to the packing after the handover's latest day, with that day's cave, pitches and gear,
    and this phone's allowance. The days named as lost are just this phone's closed days that the
    handover lacks, where two days are the same if their summaries read the same. A logbook that's
    turned into text, to save or to send, reads back as the same days.
13. **A pitch remembers what was on it** when a team last headed out with rope on it, until you
    start another cave. It has a reminder, "Last rigged with…", just while it remembers something
    and has no rope.
14. **Rigging as before is all or nothing.** It's accepted just when you're going down, the pitch
    has a reminder, and the bags hold all that it still needs. If they don't, there's a reason to
    show. It rigs a rope of the same colour and length for each one that's named, and makes each
    kind of hardware up to its number, counting any that's rigged or staying. Any extra stays on,
    nothing else moves, and you stay at that pitch.

## The other rules

### Rigging

- Underground, the allowance can be changed, but the kit can't unless you undo back to the packing.
- Words are saved as you type them.
- *Next pitch* needs this one to have some gear, a name, a depth or a note. Heading out forgets a
  new pitch that has none.
- If a cut can't be undone, its sheet says which piece to bag first. The next day, each piece is a
  rope of its own.
- A short rope is flagged and not refused, since a depth is often a guess. The list to pick from
  judges each rope together with any on the pitch, and says "4 m short" or "reaches 89 m in all".
- The sketch draws a pitch's ropes one below the other as they're listed, with a mark at each
  change. They end at the floor, or well above it if they're flagged. It isn't to scale.
- A reminder shows at the pitch going down, beside the sketch and in the summary's text, and counts
  in no total. Heading out again after *Back to rigging* counts as heading out, and rope that's
  rigged only on the way out isn't remembered.
- *Rig as before* is a large step, beside *Pick a rope*. One Undo takes back just what it did, or
  you can change any of it as usual. When it can't be held, it says what the bags lack, and you rig
  by hand.

### The logbook and handing over

- What's already in the cave is listed below the packing.
- *Logbook*, on the packing and the summary, lists the closed days, latest first, with all that was
  written off. Each opens its summary as it was closed, to read, copy or save. Undo and Redo keep
  the logbook in step.
- Once there's a closed day, *Hand over*, on the summary and in the logbook, gives the whole logbook
  as a file or as text. It changes nothing, and leaves out any packing since the last close.
- *Take over*, on the packing and the summary, reads that file or text, and first shows the latest
  day, what's hanging and the days that would be lost. You then hold *Take it over*, and one Undo
  puts everything back. Neither phone needs a signal.
- Spaces, line breaks or words around a handover do no harm, and nor does pasting it twice. Its file
  can be in UTF-8, an older encoding such as Windows-1252, or UTF-16 with a byte-order mark.
- A handover that's cut short, altered or doesn't add up is refused. So are two that differ, a whole
  one followed by one cut short, and what isn't a handover. Refusing or cancelling changes nothing.

### Stray taps

- A keyboard or a screen reader is asked to confirm a large step, in place of holding it. Locking
  or leaving the page calls off a hold or a question.
- A second tap in the same spot within a fifth of a second is a bounce, which is ignored and begins
  no hold. After a hold, a touch that lands that soon where the thumb lifted does nothing, whatever
  is there by then.
- Each change is named at the top, and Undo goes back 300 of them. Undo and Redo take just a tap,
  even for a step that was held, except on the summary, where they're large steps.
- No tap changes a closed trip. The summary doesn't lock, and a tap copies, saves or hands it over.
- Underground, the screen locks by its padlock, or when the phone sleeps or you leave the page. The
  lock outlasts a reload, and still shows the drop and the hardware in the bags.

### Saving

- A reload, or a change in another tab, keeps the tally and the logbook but empties Undo. A rope's
  own *Undo the last cut* still works. If a tab has missed another's changes, its next press only
  brings it up to date, and says so.
- If the phone's storage is full, the tally goes on, but a reload would lose the latest changes. A
  dark red notice says so until a save works, at the top of the page, of each sheet and of the lock.
  It covers no button, and can't be dismissed.
- Each trip in a saved tally or a handover is **checked as it's read**. Its ropes' pieces have to
  add up, its gear has to be on pitches that exist, and if it's closed, all has to be counted. A
  logbook's days have to be closed. If a tally fails, the page says that it couldn't be read.
- A tally that was saved without a logbook still opens, and if it's closed, that's the first day.
- The packing says "Ready for no signal" while the browser has a copy of the page, which takes a few
  seconds on a first visit. Otherwise it says "Not yet ready for no signal", and you can still go
  underground.

## Limits

- Lengths are in tenths of a metre, up to 999.9 m.
- **Ropes that hang side by side aren't allowed for,** so two short ones may not be flagged.
- **Two teams' days aren't merged.** If both have closed a day since they last shared a logbook, the
  phone that takes over loses its own, so copy or save those first.
- **A private window forgets the page and the tally when it's closed,** and the page can't tell.
- Over plain HTTP, or in a browser that can't keep pages, it's never ready for no signal.
- A tally that can't be read is warned of only until the next change.
- A browser that was closed may open unlocked.
- A tap can count as a hold if the page freezes under it.
- A bounce can't be told from quick typing, so 22 can give 2. Whenever a keypad ignores a tap on a
  key, it says "A quick second tap was ignored" until it next takes one.
- A screen reader is known by a click that has no pressure and isn't a finger's or a pen's. So a
  mouse that reports no pressure is asked too, and can still hold. A screen reader that passes for a
  finger has to use its own gesture for holding.
- A pitch's numerals and buttons stay in sight if the page has 320 by 568 inside the browser's bars,
  with text of the usual size. Its note and ropes scroll, with a glow to show that there's more, and
  the strip of pitches on the way out is one row that slides along with you.
- At the pitch, a note's lines run together, though the summary's text keeps them apart.
- A handover's checksum catches accidents and not forgery, and anyone who has the text can read it.
- One day of the sample kit hands over in about 400 characters. Sixty days of 30 pitches, 40 ropes
  and 300 pieces of hardware can take 58,000, which some messaging apps cut short, so send the file.
  With that logbook, a tap underground takes 5 or 6 ms on a desktop, against 5 ms with one day.

## What's proved, and what's only tested

The fourteen numbered rules are proved of the values and lists that the code works out. It's also
proved that the sketch is told to end a pitch's ropes at the floor unless they're short, and that
neither a step nor working out the drop can crash. Claims that take in the start of the next day
assume that the day's number doesn't overflow. Nothing else is proved not to crash, not even saving.

**Everything else is only tested.** That includes all that the screens, the sketch and the summary
show, that each button takes the step that it names, which stage may follow which, Undo and Redo,
the guards against stray taps, saving, and finding a handover in a message or refusing a damaged
one. Random trips are compared with a plain notebook. The scripts in site/test try the built site
with a lost signal, a killed browser, a mouse, the accessibility tree and the sixty large days.

Stet's pages are experimental. This one has been tried only in desktop Chromium at a phone's size,
and never with a real screen reader or a real loss of power.

## The code

| In site/src | What's there |
|-|-|
| rules/ | The rules, with no vars or views. Start at trip.stet. |
| claims/ | The claims about whole trips, which never run in the page. |
| session.stet | Saving and Undo. |
| screens/ | Each stage of a trip. |
| parts/ | What the screens share. presses.stet follows a press from its landing to its click. |
| testing/ | What the tests share. A new test starts from `day_one` and `open_tally`. |

`stet prove --list-claims` lists every claim. claims/stocktake.stet and the notebook in
rules/model.tests must stay independent of the code that they check, or one slip would change both.
saved/ records the layouts of the tally and the handover, so that a later version can't misread
them.

The page uses Stet's look, dialog, tabs, toasts, icons, data_table, undo and uploads' file button.
It leaves out menus and combobox for picking a rope, since a cold thumb needs full-width rows, and
shortcuts, since its only keys are the keypad's digits. It draws its own notice of a failed save,
since Stet's is white and lies over the buttons.
