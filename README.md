# Night Line Cover Board

A shift board for a helpline that four counselors work overnight. It suggests who should answer
next, protects recovery after hard calls, finds openings for breaks and debriefs, and lists each
debrief until it's done. Of a call it keeps only who took it, when, and how draining it was.
Everything stays in the browser.

It's written in Stet, whose pages are experimental, and it has been tried only in Chromium.

## Using it

Run `stet run`, which needs Node 22.15 or later, and open the address that it prints. Name the team,
or press **Try a sample night** to practice on one that isn't saved.

- **Board.** Tap when someone picks up. When the call is over, tap how it was: light, steady, heavy
  or harrowing. Each card also records breaks, time away, extra recovery and requests for support.
  Start a debrief from the person's row in **Debriefs owed**, and end it on their card. A card's
  **⋯** menu has **Correct the name**, even during a call.
- **Log.** Correct or remove a call, a break or a debrief, or add one that was missed.
- **Handover.** See the periods with nobody free, each person's load and time in debriefs, and the
  debriefs still owed. Copy or print it, and end the shift.

Undo takes back a wrong tap. Press `?` for the keys, and for how the board decides.

### Names

- **A name** has the spaces around it dropped, and has 1 to 24 characters. One with nothing visible
  is empty. No two of the four match.
- **Two names match** if they differ only in capitals, invisible characters, or the kind and number
  of spaces between words. I, İ, ı and i are one letter. Accents count, and so does having a space.
- **The form for the next shift** offers the latest shift's name in each field that hasn't been typed
  in, whichever tab ran that shift. If it only finds that it's out of date as Start is pressed, it
  starts nothing, says so and shows the latest names.
- **Correcting a name** works whenever a shift is running, and may change only its capitals. This
  shift's entries, load and uncovered time so far don't change, and it lists no debrief. The page,
  the handover and the form for the next shift all use the new name.
- **If the new name was in the shift just before,** that person stays on from that moment. They get
  what's left of that name's recovery, and lose none that they have. That name's earlier calls and
  count toward a break replace any that the card brought into this shift, though a rest that they've
  had since still counts. Any other correction changes nobody's times or strain.
- **This shift's debriefs take the new name,** whether owed, done or in progress.
- **A debrief that was first listed in an earlier shift stays under its name,** since it may be owed
  to someone else. The form says so before it's saved. So a slip from an earlier shift stays on that
  shift's debriefs, which then have a row of their own, and are marked done by hand. If a debrief
  has already begun, Finish still marks done all that was owed when it began.
- **A name that's already owed a debrief,** from an earlier shift, brings that debrief to them for as
  long as they have that name, as it would at the start of a shift. The form says that too.
- **A correction is refused** if it would make two debriefs into one, with the same name, reason and
  second. It's also refused if another tab has changed that name since the form was opened.
- **One Undo** takes a correction back, and a debrief that was raised since stays listed, under the
  old name. Cancel, a refusal, or saving the name as it was isn't a step for Undo.

### Debriefs

- **The list** has one row for each person, with their owed reasons, oldest first. Those who are
  waiting for support come first, and then whoever has the oldest reason. A tie goes to the one that
  was listed first. Each reason can be marked done or reopened by itself, and the count counts
  reasons.
- **Asking again.** A card that's waiting for support only from an earlier shift has a **+**, which
  lists a request of this shift's too.
- **Starting.** Anyone on the running shift who's owed a debrief, and is free or recovering, can
  start one, with or without an opening. The lead holds it, so only one runs at a time. They aren't
  available during it, and their recovery runs on. It adds no strain or load, and isn't a break, so
  the count toward one keeps running.
- **Finish** marks done every reason that they were owed when it began, even one that was marked
  done and reopened meanwhile. Any other stays owed, whatever time it bears.
- **Cut short** marks nothing done. Answering a call anyway, being marked away and the end of the
  shift cut it short too. Marking reasons done by hand doesn't end it. One Undo takes back a start
  or an end, with all that it marked done.
- **The record.** Either way it's logged as "Debrief", drawn on the timeline, and counted in the
  handover once it has ended. Correcting, removing or adding one never marks a reason done or
  reopens one.
- **Openings.** Each person on the running shift who's owed a debrief, and isn't in one, gets one
  15-minute opening. It needs cover as a break's does, but may begin during their own recovery.
  There's none if they're away, or aren't on this shift, or all the others are away, and their row
  says which. Rows say nothing of openings on paper, in the copied handover or between shifts.
- **The queue.** Debriefs and breaks share one, and none is offered for now while anyone is on a
  break or in a debrief. Whoever can go soonest is first. Among those who could go at the same time,
  it's debriefs for those waiting for support, then breaks that are overdue now, then other
  debriefs, and then other breaks. Within each, it's the oldest reason of any kind or the earliest
  due time, and then the order of the cards. So a break that could go now may wait behind a debrief.
  It can still be started from the card.

## The rules that it keeps

Each numbered rule is proved, within the limits under "Where the proofs stop". The files in brackets
hold its claims. A proof says nothing about a tap that crashes or never finishes.

1. **Someone on a call or in protected recovery is never suggested,** and nor is someone on a break,
   in a debrief or away. While a shift runs, everyone else counts as free, and can be suggested.
   Within a shift, only Undo can cut recovery short (board.stet, turns.stet, status.stet,
   harms.stet).
2. **Each tap gives just the recovery that it earns.** That's 10 minutes from the end of a heavy
   call, 20 from a harrowing one, and 10 more when it's added by hand. A call that's added or
   corrected later earns what would still be left. Recovery that's been given stays, even if its
   call is corrected or removed. A new shift keeps what was left to someone of the same name, and a
   card that's corrected to that name gets what's left of it then (taps.stet).
3. **An owed debrief stays listed until it's marked done,** by hand or by Finish. Nothing else
   removes it, not even a corrected entry, a new shift or Undo. It moves to another name only when a
   name is corrected, or that's undone (board.stet). Each name that's owed one has just one row, with
   all of its reasons and no others (debriefs.stet).
4. **A debrief is listed for** a request for support, a harrowing call, a second hard call within 90
   minutes, and answering during recovery. Adding or correcting a call lists one if that gives it a
   new reason, such as being close to a hard call that it wasn't close to before. A call never counts
   as breaking recovery that it alone earned. Of several new reasons, only the gravest is listed.
   Nothing else that's recorded for a counselor lists one (taps.stet, harms.stet).
5. **Uncovered time is exactly the time when no counselor was available.** A second of the shift is
   in a listed period just when the board has all four on a call, recovering, on a break, in a
   debrief or away. No second is in two periods (coverage.stet).
6. **A tap stores what happened.** A call, a break, a debrief or time away is logged for that
   person, from the tap that began it to the tap that ended it, or the end of the shift (taps.stet).
   Apart from Undo, only a change to the log alters who was available earlier in a shift, and only
   for the person and the times that it names (harms.stet).
7. **One person's calls, breaks, debriefs and time away never overlap,** and are within the shift
   (shift.stet).
8. **A refused change leaves the board as it was.** A change is refused only for one of a fixed list
   of reasons, such as overlapping another entry (`Board.takes` in board.stet).
9. **The plan has one opening for each break that's overdue, or due within 45 minutes,** and one for
   each person on the shift who's owed a debrief, and isn't away or in one. There's none if all the
   others are away. Openings don't overlap. As one begins, neither the person nor their cover is
   away or recovering, except that a debrief may begin in the person's own recovery. There's an
   opening for right now exactly when such a person could go, another is free, and nobody is on a
   break or in a debrief (openings.stet). Taking it works, and leaves someone free to answer
   (harms.stet). That the board shows the whole of this plan is only tested.
10. **The sample night never changes the saved board.** At other times, the only way to save a
    debrief as done is its own Mark done button, or Finish on a card (app.stet, desk.stet). What's
    saved reads back as the same board (board.stet).
11. **Someone who's waiting for support goes last,** in whichever shift they asked, until that
    debrief is done. They're suggested only when everyone who's free is waiting too (harms.stet).
12. **A change of shift doesn't forget someone who stays on.** They keep their calls of the last
    three hours, and their count toward a break unless the shifts are an hour or more apart. A new
    name starts with neither, and a card that's corrected to a name from the last shift has both
    replaced by that name's (taps.stet, carry.stet). Ending a shift and at once starting another
    never lowers their strain or puts off their break, unless they were on a break or away. A hard
    call on each side of the change, within 90 minutes, lists a debrief (harms.stet).
13. **Finishing a debrief marks done just what that person was owed when it began,** whatever is
    tapped meanwhile, and whichever name each reason is now under. One that's cut short marks
    nothing done (harms.stet). Undo restores a debrief together with what it would mark done
    (board.stet).
14. **Someone in a debrief is never suggested, and never counts as available.** Starting one,
    finishing it or tapping Cut short doesn't move their break or change their strain (harms.stet).
    One can start exactly when that person is on the running shift, is owed one and is free or
    recovering, and no other is running (board.stet).
15. **Correcting a name changes nobody's entries or load.** Nor does it change anyone's recovery or
    strain, what they're doing or when their break is due, apart from that card's if the new name was
    in the last shift (harms.stet, taps.stet). This shift's owed debriefs take the new name, the
    other three's stay as they were, none is added, and no two become one. Undoing it at once
    restores the shift, and just what was owed, under the old names (harms.stet).
16. **No two of the four ever have the same name,** in any shift, however it was started, corrected
    or restored (shift.stet).
17. **Correcting a name never gives an earlier shift's debrief to another name.** That covers each
    one that was owed when the shift began, whatever time it bears (harms.stet).
18. **Someone whose card has their name from the last shift is never suggested during the recovery
    that they had left,** whether the shift started with that name or it was corrected later
    (shift.stet, harms.stet).
19. **Ending a shift and at once starting another never makes someone who's away available,** if it
    starts with their name (harms.stet). They start away if it's less than an hour later, and
    everyone else starts present (taps.stet).

### Where the proofs stop

- **At the screen.** No claim says what a view draws, or that a button sends the change on its label.
- **At the browser's storage.** Saving is proved to run the code that keeps the debriefs. That it
  adds no change of its own, and that the result is stored and reaches other tabs, is only tested.
  The claims in app.stet and desk.stet rest on Stet's experimental model of a page.
- **At Undo's history.** Undo keeps the debriefs whichever board it goes back to. That it picks the
  right one is only tested.
- **At the device's clock,** which is taken on trust. One that jumps ahead ends recovery early. One
  that's put back behind the last tap stops the board's time, so no uncovered time is counted.
- **At who someone is.** The rules are proved of names, and not of people. Someone whose name is
  mistyped as a shift starts can be suggested during their recovery until it's corrected. If they
  were away, they start present, and have to be marked away again.
- **At which names match.** Only the very same spelling is proved to be the same name. Ignoring
  capitals, spaces and invisible characters, telling different names apart and finding that one is
  empty are only tested.
- **At boards from earlier versions.** That they open, the guess at which recovery was a call's own,
  and the numbers that part two names are only tested. Rules 17 and 18 are proved of shifts that this
  version started.
- **At later openings,** which guess when a call, a break or a debrief will end.

**Also only tested:**

- the exact strain and load figures, and so who's first among those who are free and aren't waiting
- the order of the debriefs' rows
- who gets which opening, how long it is, and how soon the later ones are
- the handover's totals, and its mark on a sample
- reading typed times
- which done debriefs take a corrected name
- which name Undo gives a debrief that was raised or reopened after a name was corrected
- who starts away if the last shift's log was corrected after it ended
- which names the form offers, and that it starts nothing when it's out of date

models.tests taps random nights into the page, and compares its cards, suggestion, uncovered time
and debriefs with plain models. rules/people.tests does the same for strain, load, recovery, breaks,
time away and debriefs, through runs of shifts, rules/queue.tests for the openings and what Finish
marks done, and rules/names.tests for whose each debrief is, through corrected names and Undo.

**Checked at run time:** each time a saved board is read, it's checked against rules 7, 16 and 18, and
for having its times in order and one debrief at a time. One that fails, as it could after an edit by
hand, counts as unreadable.

## What else it does

The numbers here aren't clinical guidance. They're constants in site/src/rules.

- A light, steady, heavy or harrowing call is worth 4, 10, 25 or 45 points, and one more for each
  full five minutes. **Load** is the shift's total. **Strain** is the same points, fading to nothing
  over three hours, plus 15 while a break is overdue. A call counts once it has ended.
- The least strained is suggested, and then whoever has been free the longest. Anyone who's
  waiting for support comes after those who aren't.
- A hard call is a heavy or a harrowing one. The 90 minutes run from the end of one to the start of
  the next.
- Someone in recovery is never suggested, but the lead can record that they answered anyway.
- Recovery that's been given stays where it is when its call is corrected. If the call's end was
  tapped 50 minutes late, the recovery stays 50 minutes late, and the uncovered time follows that.
- A call keeps its own recovery however often it's corrected. Minutes that another call earned too
  still count against it, and so does the recovery of a call that has been removed.
- Neither Undo nor a correction withdraws a debrief, even one that a wrong tap raised.
- A break is due after two and a half hours. A break of 10 minutes, or an hour away, starts that
  count again. Openings last 15 minutes, and are planned from 45 minutes before one is due. Later
  ones are guesses, which take a call to last 20 minutes, a break or a debrief 15, and any that has
  overrun 5 more. The queue is guessed to wait for the recovery of someone on a break, but not of
  someone in a debrief.
- A new end for a call, a break or a debrief is read as less than a day after its start. When the
  clocks go back, a typed time that comes twice is read as the one nearer to what's being corrected.
  A new entry gets the shortest reading, and then the latest.
- A debrief that's added or corrected in the log is checked as a break is, against that person's own
  entries. It needs no reason, and may overlap someone else's debrief.
- Typed times have no seconds. An entry that starts in the minute when another of that person's
  ended begins just after it. So does a call that starts in the minute when their recovery ended.
- A shift can't end during a call. Once it has ended, it can still be corrected. The next shift
  replaces it, and keeps the owed debriefs. Load, the count of calls, the log and uncovered time
  belong to one shift alone.
- Someone who was away when a shift ended, by its log as that now stands, starts the next one away
  if it starts with their name less than an hour later. Everyone else starts present, even if their
  name is then corrected to that of someone who was away. A break or a debrief ends with its shift.
- Someone **stays on** if the name that they start a shift with, or are corrected to, matches one in
  the shift just before. Through any number of shifts in a row, they keep their recovery, their calls
  count toward strain and toward two hard calls, and their count toward a break keeps running. The
  time between two shifts is one spell away, which isn't joined to a break or time away on either
  side of it. Anyone else starts afresh, apart from their owed debriefs.
- A shift's start and end can't be set. One that's left running for over a day shows its times
  without their dates.
- If the device's clock is put back, the board's time waits at the last tap until it catches up.
  Nothing is timed meanwhile, and the page says so while a minute or more of the wait is left. A new
  shift starts by the device's clock, and carries everything over as it stood at the last tap.
- Undo goes back 100 steps. It starts afresh after a reload, the sample or a change in another tab.
  There's no Redo, so pressing Undo once too often loses a tap.
- Tabs of one browser share the board. Clearing the browser's data erases it, debriefs and all. If
  it can't be saved or read, the page says so. What hasn't been saved is lost on a reload, and an
  unreadable board's debriefs aren't listed. A tab that couldn't save stays that way if another tab
  saves first. If two tabs save within a few milliseconds, one tap may be lost. The only other
  copy of the debriefs is a handover that's been copied or printed.
- On a board from before the page kept what each recovery was for, a hard call's own recovery is
  taken to be the one that ends just when its 10 or 20 minutes would.
- On a board from before names were matched as they are now, two cards may match. The later one gets
  a number, as in "Mary Jo (2)", and so do its debriefs. Such a board kept no names from the shift
  before, so correcting one brings nothing until the next shift. Its debriefs count as an earlier
  shift's if their time is before this one began.
- An older page can't read what this one saves, so reload any tab that still has one open.
- The sample night shows only its own debriefs. The real ones are back when it's left. Its
  handover says that it's a sample when it's printed, and in its first line when it's copied.

## Limits

[REVIEWS.md](REVIEWS.md) has an example of most of these.

- **A slip from an earlier shift stays on that shift's debriefs.** No correction moves them.
- **A tab that once couldn't save never catches up** if another tab saves first. The two then show
  different boards, and a reload loses what wasn't saved, even a request for support.
- **The warning about an unreadable board goes once a shift is started.** Nothing then says that owed
  debriefs may be missing. The old text is still in the browser's storage, but isn't offered.
- **A typed ten-minute break may not count.** If it starts in the minute when another entry ended, it
  begins just after that, so it's logged as 9 min, and nothing says why the break is still due.
- **Recovery doesn't move with a corrected call,** and uncovered time follows the recovery.
- **Correcting a call to a hard one doesn't look back.** A call that had already begun in the recovery
  that it would have earned lists no debrief for that.
- **A shift that nobody ended counts as work** until it's ended, and its end can't be corrected. Its
  handover counts the day as covered, and those who return that night arrive overdue for a break,
  with 15 more strain.
- **Reasons can merge while the board's time is stopped** by a clock that was put back. Two harrowing
  calls are then listed as one, and a call may be listed as answered during recovery when it wasn't.
- **After the clocks change by half an hour,** as only Lord Howe Island's do, a missed entry from
  before the change is refused as outside the shift.

## The code

    stet prove --thorough
    stet test --thorough --scripts
    stet release    # writes the site to site/dist

In site/src, rules/ has the rules as plain functions, desk.stet has the board's state, and views/
draws it. rules/taps.stet and rules/harms.stet are only for proofs.

The page uses Stet's look, icons, data table, undo history, dialogs, toasts, tabs, menus, tooltips
and shortcuts. It leaves out `avatar`, since color here stands for a state and not a person, and
`relative_time`, since the timers show seconds and follow the sample's clock. The timeline is drawn
by hand, as this copy of Stet has no charts.
