# Night Line Cover Board

A shift board for a helpline that four counselors work overnight. It suggests who should answer
next, protects recovery after hard calls, finds openings for breaks, and lists each debrief until
it's done. Of a call it keeps only who took it, when, and how draining it was. Everything stays in
the browser.

It's written in Stet, whose pages are experimental, and it has been tried only in Chromium.

## Using it

Run `stet run`, which needs Node 22.15 or later, and open the address that it prints. Name the team,
or press **Try a sample night** to practice on one that isn't saved.

- **Board.** Tap when someone picks up. When the call is over, tap how it was: light, steady, heavy
  or harrowing. Each card also records breaks, time away, extra recovery and requests for support.
- **Log.** Correct or remove a call or a break, or add one that was missed.
- **Handover.** See the periods with nobody free, each person's load and the debriefs still owed.
  Copy or print it, and end the shift.

Undo takes back a wrong tap. Press `?` for the keys, and for how the board decides.

## Open questions

- **Are the numbers right for your line?** The spec gives none, so those under "What else it does"
  are our own, and aren't clinical guidance. They're constants in site/src/rules.
- **Should Undo withdraw a debrief that a wrong tap raised?** We took "until it is marked done"
  literally, so it doesn't, and nor does a correction.
- **May someone answer during recovery?** They're never suggested, but the lead can record that it
  happened, and a debrief is then owed.

## The rules that it keeps

These are proved of the functions in site/src/rules, for every call that returns.

1. **Someone on a call or in protected recovery is never suggested,** and nor is someone on a break
   or away. Everyone who's free is in the running (turns.stet). A heavy call keeps its counselor out
   for at least 10 minutes, and a harrowing one for 20. While a shift runs, nothing but Undo can put
   them back in the running early (harms.stet).
2. **An owed debrief stays listed until it's marked done.** No other change removes it, including a
   correction, a new shift and Undo (board.stet). Asking for support, or ending a call as harrowing,
   always lists one (harms.stet).
3. **Uncovered time is exactly the time when no counselor was available.** A second of the shift is
   in a listed period just when all four were on a call, recovering, on a break or away. No second
   is in two periods (coverage.stet).

It's also proved that planned breaks don't overlap each other, and that each begins with another
counselor who isn't recovering. If it's offered for now, that person isn't on a call, on a break or
away either (breaks.stet). That an opening is found when there is one is only tested.

**The rest is only tested:** the strain and load figures and so who comes first among those who are
free, the other reasons for a debrief, when breaks fall due, that finished calls and breaks are
stored with the right times, carrying recovery into a new shift, reading typed times, saving, and
all that the page draws.

## What else it does

- A light, steady, heavy or harrowing call is worth 4, 10, 25 or 45 points, and one more for each
  full five minutes. **Load** is the night's total. **Strain** is the same points, fading to nothing
  over three hours, plus 15 while a break is overdue. A call counts once it has ended.
- The least strained is suggested, and then whoever has been free the longest. Someone who has asked
  for support during this shift goes last until that debrief is done.
- A debrief is also owed for two hard (heavy or harrowing) calls at most 90 minutes apart.
- A break is due after two and a half hours. A break of 10 minutes, or an hour away, starts that
  count again. Openings last 15 minutes, and are planned from 45 minutes before one is due. Later
  ones are guesses, which take a call to last 20 minutes.
- A hard call that's recorded late earns only the recovery that would still be left.
- A shift can't end during a call. Once it has ended, it can still be corrected. The next shift
  replaces it, and keeps only the owed debriefs and any recovery left to someone of the same name.
- If the device's clock is put back, the board's time waits at the last tap until it catches up.
- Undo goes back 100 steps. It starts afresh after a reload, or a change in another tab.
- Tabs of one browser share the board. Clearing the browser's data erases it, debriefs and all. If
  it can't be saved or read, the page says so.

## The code

    stet prove --thorough
    stet test --thorough --scripts
    stet release    # writes the site to site/dist

In site/src, rules/ has the rules as plain functions, desk.stet has the board's state, and views/
draws it.

The page uses Stet's look, icons, data table, undo history, dialogs, toasts, tabs, menus, tooltips
and shortcuts. It leaves out `avatar`, since color here stands for a state and not a person, and
`relative_time`, since the timers show seconds and follow the sample's clock. The timeline is drawn
by hand, as this copy of Stet has no charts.
