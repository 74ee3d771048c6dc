# Night Line Cover Board

This is a board for the shift lead of a helpline that four counselors work overnight. Hard calls
don't fall evenly, so it weighs each person's recent strain and suggests who should answer next. It
also protects recovery, finds openings for breaks, and lists each debrief until it's done.

Of a call it keeps only who took it, when, and how draining it was, and nothing leaves the browser.
Its numbers are constants in site/src/rules, and aren't clinical guidance.

## Working a night

Run `stet run`, which needs Node 22.15 or later, and open the address that it prints. To look
around, press **Try a sample night**. A very short real night, on March 1, goes like this:

1. At 22:00, type Ann, Bo, Cy and Di into the form, and press **Start the shift**. The banner says
   "Ann answers next".
2. The phone rings at once, so press **Ann picked up**. The banner now says "Bo answers next".
3. Her call ends at 22:10. Press **Harrowing** on her card. She's recovering until 22:30, with
   strain 47, and **Debriefs owed** lists "Harrowing call, 22:00".
4. Press **Start debrief** in her row, and at 22:25 press **Finish** on her card. The list says
   "None are owed."
5. At 22:30, open **Handover**, and press **End the shift**, **End it** and **Copy as text**.

You've then copied this:

    Night Line handover: Mar 1, 22:00–22:30

    Nobody free (0 min): none

    Load:
    - Ann: 47, from 1 call (1 hard) in 10 min; 15 min in debriefs
    - Bo: 0, from 0 calls (0 hard) in 0 min; 0 min in debriefs
    - Cy: 0, from 0 calls (0 hard) in 0 min; 0 min in debriefs
    - Di: 0, from 0 calls (0 hard) in 0 min; 0 min in debriefs

    Debriefs owed: none

Each card also records breaks and requests for support. Its **⋯** menu records time away, extra
recovery or a call that was answered anyway, and corrects the name. **Log** lets you correct, remove
or add an entry, and **Undo** takes back a wrong tap. Press `?` for the keys and for help.

## The rules

**A numbered rule is proved,** by the claims in brackets after it. A plain name is in the file that
the rule's heading links to, and one with a dot, such as `coverage.gaps`, is in the file of that
name in site/src/rules. **The rest is only tested.**

### [The three rules of the brief](site/src/claims/brief.stet)

1. **Someone on a call or in protected recovery is never suggested,** and nor is someone on a break,
   in a debrief or away. While a shift runs, everyone else is free and can be suggested. Within a
   shift, only Undo can cut recovery short. (`Board.order`, `status.of`, `not_sent_straight_back`,
   `recovery_not_cut_short`, `not_called_out_of_a_debrief`)
2. **An owed debrief stays listed until it's marked done,** by its own button or by Finish. No
   correction, new shift or Undo removes it. It changes its name only when a name is corrected, or
   that's undone. (`Board.apply`, `Board.go_back_to`, `not_done_unless_finished`, and the top of
   site/src/app.stet)
3. **Uncovered time is exactly the time when no counselor was available,** since each was on a call,
   recovering, on a break, in a debrief or away. No second is counted twice. (`coverage.gaps`,
   `no_gap_hidden`)

### [Calls and recovery](site/src/claims/calls.stet)

Once it has ended, a light, steady, heavy or harrowing call is worth 4, 10, 25 or 45 points, and one
more for each full five minutes. The last two kinds are **hard** calls. **Load** is the shift's
total. **Strain** is the same points, fading to nothing over three hours, plus 15 while a break is
overdue. The least strained is suggested, and then whoever has been free the longest.

4. **Someone who's waiting for support goes last,** whichever shift they asked in, until that
   debrief is done. (`not_sent_while_waiting`)
5. **Each tap gives just the recovery that it earns.** That's 10 minutes from the end of a heavy
   call, 20 from a harrowing one, and 10 more when it's added by hand. A call that's added or
   corrected later earns what would still be left. Recovery that's been given stays, even if its
   call is corrected or removed. (`entry_gives_just_its_recovery`, `recovery_knows_its_call`)

### [Owing a debrief](site/src/claims/owing.stet)

6. **A debrief is listed for four reasons.** From the gravest, a call lists one if it's harrowing,
   if it's a hard call within 90 minutes of another, from end to start, or if it's answered during
   recovery. A request for support lists one too, and no other entry does. A call that's ended,
   added or corrected lists only its gravest new reason, and each hard call that it's newly close to
   is a new reason. However often a call is corrected, it never breaks recovery that it alone
   earned. (`entry_lists_just_its_debrief`, `not_overlooked`, `no_harrowing_call_slips_in`,
   `no_pair_slips_in`, `not_blamed_for_own_recovery`)
7. **Each person has one row,** with all of their owed reasons and no others. (`debriefs.rows`)

A row has its oldest reason first. Those who are waiting for support head the list, and then whoever
has the oldest reason, or in a tie, was listed first. Each reason is counted, marked done and
reopened by itself. A card that's waiting only from an earlier shift has a **+** to request support
again.

### [Holding a debrief](site/src/claims/holding.stet)

8. **One can start for anyone on the running shift who's owed one, and is free or recovering,** with
   or without an opening. The lead holds it, so only one runs at a time. (`Board.debrief_refusal`)
9. **A debrief is neither rest nor work.** Starting it, finishing it or tapping **Cut short**
   doesn't move their break or change their strain. (`debrief_is_not_a_break`)
10. **Finish marks done just what they were owed when it began,** whatever is tapped meanwhile, and
    whichever name each reason is now under. Undo restores a debrief together with what it would
    mark done. (`only_what_was_owed_is_finished`, `Board.go_back_to`)

Their recovery runs on during it. A call, time away or the end of the shift cuts it short too, and
that marks nothing done. Marking its reasons done by hand doesn't end it. However it ends, it's then
logged and drawn on the timeline, and the handover counts its time, though not as load.

### [Breaks and openings](site/src/claims/queue.stet)

11. **A break is due after two and a half hours.** A break of 10 minutes, or an hour away, starts
    that count again. (`breaks.due_at`)
12. **The plan has one opening for each break that's overdue or due within 45 minutes,** and one for
    each person on the shift who's owed a debrief and isn't away or in one. There's none if all the
    others are away, and no two overlap. As one begins, neither the person nor their cover is away
    or recovering, except that a debrief may begin in the person's own recovery. (`openings.plan`)
13. **There's an opening for right now just when** someone who needs one could go, another is free,
    and nobody is on a break or in a debrief. Taking it leaves someone to answer. (`openings.plan`,
    `line_not_left_empty`)

Openings last 15 minutes, and whoever can go soonest is first. Among those who could go at the same
time, the order is debriefs for those waiting for support, overdue breaks, other debriefs and other
breaks. Within each, the oldest reason of any kind or the earliest due time wins, and then the order
of the cards. A break that's waiting its turn can still be started from the card. While a shift
runs, a debrief's row gives its opening or says why it has none, though not on paper or in the
copied handover.

Later openings are guesses. They take a call to last 20 minutes, a break or a debrief 15, and any
that has overrun 5 more. They wait for the recovery of someone on a break, but not of someone in a
debrief.

### [The log](site/src/claims/log.stet)

14. **The log has what happened.** A call, a break, a debrief or time away runs from the tap that
    began it to the tap that ended it, or to the end of the shift. Each shift's log starts empty.
    (`entry_is_logged`, `finish_is_logged`, `new_shift_has_an_empty_log`, `shift_end_is_logged`)
15. **Only Undo or a correction to the log changes who was available earlier in a shift,** and a
    correction only for the person and times that it names. (`no_tap_removes_the_shift`,
    `marking_done_logs_nothing`, `past_not_rewritten`)
16. **One person's entries never overlap, and are within the shift.** (`shift.Shift`)
17. **A change is refused only for a fixed list of reasons,** and then leaves the board as it was.
    For instance, a shift can't end during a call. (`Board.takes`, `Board.apply`)

An ended shift can be corrected until the next replaces it, with its load, its count of calls and
its uncovered time. A debrief in the log is checked as a break is, so it needs no reason, and may
overlap someone else's. Changing one there never marks a reason done or reopens one.

Typed times have no seconds, so an entry that starts in the minute when another of that person's
ended begins just after it. So does a call in the minute when their recovery ended. Except for time
away, a new end is read as less than a day after its start. A time that comes twice, as the clocks
go back, is read as the one nearer to what's being corrected. A new entry gets the shortest reading,
and then the latest.

### [Names](site/src/claims/names.stet)

A name loses the spaces around it, and has 1 to 24 characters, with something visible. Two names
**match** if they differ only in capitals, invisible characters, or the kind and number of spaces
between words. I, İ, ı and i are one letter, but accents count, and so does having a space.

18. **No two of the four ever have matching names.** (`shift.Shift`)
19. **Correcting a name changes nobody's entries or load, or what they're doing.** Unless it makes
    someone stay on (rule 22), it changes nobody's recovery, strain or break either.
    (`correction_changes_just_that_card`, `still_the_same_person`)
20. **This shift's owed debriefs take a corrected name, and an earlier shift's never do,** whatever
    time they bear, since those may be owed to someone else. The other three's stay as they were,
    none is added, and no two become one. (`debriefs_not_left_behind`,
    `earlier_debrief_not_given_away`)
21. **Undoing a correction at once restores the shift,** and just what was owed, under the old
    names. (`name_is_taken_back`)

A name can be corrected whenever a shift is running, even if only in its capitals, and the new one
is used everywhere. This shift's done debriefs take it too. If an earlier shift left a debrief under
the new name, it's theirs while they have that name. The form warns of any that would be brought or
left behind. It refuses a name that would make two debriefs into one, with the same reason and
second, or that another tab has changed meanwhile. A debrief that's listed after a correction goes
back to the old name with Undo, unless another shift has the very same one there. Cancel, a refusal
and an unchanged name aren't steps for Undo.

### [Staying on](site/src/claims/staying_on.stet)

Someone **stays on** if their card has a name that matches one in the shift just before, from the
start or by a correction. Anyone else starts afresh, apart from their owed debriefs.

22. **Whoever stays on keeps their recovery, their calls of the last three hours and their count
    toward a break.** The count starts again if the shifts are an hour or more apart. A card that's
    corrected gets these from that moment. It loses no recovery, but the calls and the count replace
    any that it brought. (`recovery_is_carried`, `work_is_carried`, `each_name_is_carried`,
    `no_tap_changes_what_was_carried`, and rule 19's claims)
23. **So a change of shift gives them no fresh start.** They're never suggested during the recovery
    that they had left. If they start the shift under their name, a hard call within 90 minutes of
    one in the last shift lists a debrief, and an immediate change never lowers their strain or puts
    off their break, unless they were on a break or away. (`recovery_outlasts_the_shift`,
    `recovery_follows_the_name`, `hard_call_not_forgotten`, `night_not_forgotten`)
24. **Someone who was away when a shift ended starts the next one away,** if it starts with their
    name less than an hour later. Everyone else starts present, and a corrected name never makes
    anyone away. (`absence_is_carried`, `not_brought_back`, and rule 19's claims)

This holds through any number of shifts, and goes by the last one's log as it was finally corrected.
A rest since the shift began still counts after a name is corrected. The time between shifts is one
spell away, which isn't joined to a break or time away on either side of it.

The form for the next shift offers the latest shift's names, from any tab, wherever nothing has been
typed. If it only finds that it's out of date as Start is pressed, it starts nothing and says so.

### [Saving, the sample and the clock](site/src/desk.stet)

25. **What's saved reads back as the same board.** (`board.reads_back`)
26. **The sample night never changes the saved board.** (`save`, and the top of site/src/app.stet)

Tabs of one browser share the board, and the page says so if it can't be saved or read. A saved
board that breaks rule 16 or 18, has its times out of order, has two debriefs running or lacks the
recovery of someone who stays on counts as unreadable. Undo goes back 100 steps, and starts afresh
after a reload, the sample or a change in another tab. The sample lists only its own debriefs, and
its printed or copied handover says that it's a sample.

If the device's clock is put back, the board's time waits at the last tap, and nothing is timed. The
page says so while a minute or more of the wait is left. A new shift starts by the device's clock,
and carries everything over as it stood at the last tap.

Boards that older pages saved still open. If two cards now match, the later one and its debriefs get
a number, as in "Mary Jo (2)". Until such a board's next shift, a corrected name brings nothing, and
a debrief is an earlier shift's if its time is before this one began. On the oldest boards, a hard
call's own recovery is taken to be the one that ends just when its 10 or 20 minutes would.

## What's proved, and what's only tested

A numbered rule holds for every board and every tap that doesn't crash or hang. It's proved of names
and not of people, and of the time that the device gives. These parts are only tested:

- **The screen is only tested.** No claim says what a view draws, such as the whole plan or the
  handover's totals, or that a button sends the change on its label.
- **Storage is only tested.** Saving is proved to run the code that keeps the debriefs, but not that
  it adds no change of its own, is stored or reaches other tabs. Rules 2 and 26 rest partly on
  Stet's experimental model of a page.
- **Undo's history is only tested.** Undo is proved to keep the debriefs whichever board it goes
  back to, but not to pick the right one.
- **Which names match is only tested,** except that the very same spelling always does.
- **Old boards are only tested.** Rules 20 and 22 to 24 are proved of shifts that this version
  started, and rule 24 of a log that wasn't corrected after its shift ended.

The tests read the page back, including the night above. They also compare random nights with plain
models: models.tests for the page, and in rules/, people.tests for strain, breaks and staying on,
queue.tests for the openings, and owners.tests for whose each debrief is.

## Limits

These could mislead a shift lead, and the owner may want them changed.

- **A mistyped name is another person until it's corrected.** They can be suggested during their
  recovery, and have to be marked away again. If the slip outlasts its shift, it stays on that
  shift's debriefs, which have a row of their own and are marked done by hand.
- **A wrong tap can't be wholly taken back.** A debrief that it listed has to be marked done.
  There's no Redo either, so one Undo too many loses a tap.
- **Recovery doesn't move with a corrected call.** If a heavy call is ended at 23:00 and corrected
  to end at 22:10, recovery stays at 23:00–23:10, and uncovered time follows that. A removed call's
  recovery still counts against any call that's put in it.
- **Correcting a call to a hard one doesn't look back.** If a call that ended at 22:10 is corrected
  to heavy at 22:13, picking up at 22:12 lists no debrief for answering during recovery.
- **A typed ten-minute break may not count.** If a call ended at 00:30:40, a break that's added for
  00:30–00:40 is logged as 9 min, and nothing says why one is still due.
- **A shift that nobody ended counts as work,** since its start and end can't be set. Its handover
  counts the day as covered, and shows its times without dates. Those who return that night arrive
  overdue for a break, with 15 more strain.
- **A wrong clock is trusted.** One that jumps ahead ends recovery early. While one that was put
  back has stopped the board's time, no uncovered time is counted, two harrowing calls can be listed
  as one, and a call can be wrongly listed as answered during recovery.
- **A change of the clocks by half an hour isn't handled.** Only Lord Howe Island has one. A missed
  entry from before it is refused as outside the shift.
- **The browser has the only copy,** apart from a handover that's been copied or printed. Clearing
  its data erases the board, debriefs and all.
- **A tab that once couldn't save never catches up if another tab saves first.** The two then show
  different boards, and a reload loses what wasn't saved, even a request for support. A tap may also
  be lost if two tabs save within a few milliseconds.
- **The warning about an unreadable board goes once a shift is started.** Nothing then says that
  owed debriefs may be missing. The old text is still in the browser's storage, but isn't offered.
- **An older page can't read what this one saves,** so reload any tab that still has one open.

## The code

The page is written in Stet, whose pages are experimental, and has been tried only in Chromium.

    stet prove --thorough
    stet test --thorough --scripts
    stet release    # writes the site to site/dist

In site/src, rules/ has the rules as plain functions, desk.stet has the page's state, and views/
draws it. claims/ is only for proofs. The page tests share lead.tests and other_tab.tests, and the
rules' tests share rules/nights.tests.

The page uses Stet's look, icons, data table, undo history, dialogs, toasts, tabs, menus, tooltips
and shortcuts. It leaves out `avatar`, since color here stands for a state and not a person, and
`relative_time`, since the timers show seconds and follow the sample's clock. The timeline is drawn
by hand, as this copy of Stet has no charts.
