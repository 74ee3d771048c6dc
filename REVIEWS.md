# Reviews

## 2027-01-08, of 2e8767a

I found two small bugs, both in which names count as the same. The first two questions for the owner
are likelier to hurt someone than either of them.

**Tried,** all in Chromium: odd names (markup, Arabic, emoji, invisible characters, 24 letters);
swapping two names during a debrief, and undoing back past the start of the shift; slips at a change
of shift; double taps; keys pressed in dialogs and menus; a second tab, also while hidden; full
storage, and a saved board that's cut short; late and missed entries; 600 random steps; a night of
600 calls and 880 owed reasons; and the page on a laptop, a phone and paper.

### Bugs

Each shift starts at 22:00.

1. **A doubled space inside a name makes a second person, who looks just like the first.**
   - Input: start with Mary Jo, Bo, Cy and Di, and correct Bo to `Mary  Jo`, with two spaces.
   - Right: it's refused, since no two of the four may have the same name, and the page draws these
     two alike.
   - Seen: two cards read "Mary Jo", and the banner says "Mary Jo answers next. Level with Mary Jo,
     who's second in line." A no-break space, or a zero-width space after the name, gets through
     too, and a zero-width space alone is taken as a name.
   - It also loses someone who stays on. Mary Jo ends a heavy call at 22:10 and requests support,
     and the next shift starts at once with `Mary  Jo`. She should be recovering until 22:20. She's
     free, with strain 0, and answers next, while Mary Jo's row says "they aren't on this shift".
2. **A name with a dotless ı doesn't match its own capitals.**
   - Input: Aydın ends a heavy call at 22:10 and requests support. At 22:11 the next shift starts
     with `AYDIN`.
   - Right: recovering until 22:20, and waiting for support. README.md says that someone stays on
     "whatever its capitals", as Bo did when he was typed as `BO` in the same run.
   - Seen: "AYDIN answers next", with strain 0, and Aydın's row says "they aren't on this shift".
     Correcting Cy to `Aydın` is then accepted, though the ticket refuses a name that matches another
     "whatever its capitals". `Işık` and `IŞIK` are accepted together too.

### For the owner to decide

README.md names each of these, so they aren't counted as bugs.

1. **Should correcting a name take an absent person's debriefs?** Ed has a harrowing call and
   requests support. The next day the form offers Ed, the lead leaves it in, and then corrects it to
   Flo. With no warning, both reasons become Flo's, and Ed is gone from the list and the handover.
   Finishing Flo's debrief leaves "Debriefs owed: none", though Ed never had his. A plain slip does
   the same: typing Jo for Joe, and mending it, gave Joe a request that Jo had made two shifts before.
2. **Should mending a slip bring back what someone who stays on had?** Bo ends a heavy call at 22:10.
   At 22:11 the next shift starts with `Bp`, which is at once corrected to Bo, with no warning. He's
   free with strain 0, and is suggested as soon as Ann picks up, though his recovery ran to 22:20.
   His next heavy call, at 22:11, lists no debrief. The ticket says that a correction changes
   nobody's strain, but Help says that someone whose name was in the last shift keeps all of this.
3. **Should a tab that once couldn't save be able to catch up?** Ann's request for support is tapped
   while storage is full, and then a second tab saves. The first tab never saves again, and the two
   show different boards. It does say that it couldn't save, but a reload loses her request.
4. **Should the warning about an unreadable board last?** It goes as soon as a shift is started, and
   nothing then says that owed debriefs may be missing. The old text is still in storage, but the
   page doesn't offer it.
5. **Should a typed ten-minute break always count?** Ann's call ends at 00:30:40, and a missed break
   is added for 00:30–00:40. It's logged with those times as "9 min", and she stays overdue, with 15
   more strain. Nothing says why.
6. **Should recovery move with a corrected call?** With the others away, Ann's heavy call is ended at
   23:00 and corrected to end at 22:10. The handover has nobody free at 23:00–23:10, and counts
   22:10–22:20 as covered.

## 2027-01-08, a second look, of 0a939ae

I found two more bugs, both rare. The first two questions for the owner are likelier to come up. The
code hasn't changed since the review above, so its findings stand.

**Tried,** on the released site in Chromium: killing the browser just after a tap, also with the
clock put back and with two tabs; a frozen tab, and one brought back by Back; blocked storage; a slow
load; double taps by touch at three sizes; Enter pressed twice; times typed key by key; sorting,
searching and filtering the log, and correcting a sorted row; typed times across clock changes and
New Year; four other browser languages; and a shift that nobody ended. No owed debrief was lost.
Through three random nights of 120 taps, with reloads, a separate model agreed that whoever was
suggested was free, and agreed with the copied handover's uncovered time to the second.

### Bugs

1. **A tab that slept through a shift offers the names from before it.**
   - Input: in one tab, end a shift of Ann, Bo, Cy and Di, and go to Board, which shows the form.
     Leave that tab for another page. In a second tab, start a shift at 22:00 and correct Ann to
     Anna. She takes a heavy call until 22:10, and that shift ends. At 22:11, press Back in the first
     tab, and start the shift that it offers.
   - Right: it offers Anna, who's then recovering until 22:20, with strain 27. README.md says that
     tabs share the board, and that the form for the next shift uses the new name.
   - Seen: it offers Ann, with no warning, and then says "Ann answers next", with strain 0, during
     her recovery. The same happens if the first tab is frozen, as browsers do to idle ones. A tab
     that's only hidden gets it right.
2. **After the clocks change by half an hour, an earlier time is refused.** Only Lord Howe Island's
   clocks do that.
   - Input: in the zone Australia/Lord_Howe, start a shift at 22:00 on 2027-04-03. At 04:00, add a
     missed call for 23:00–23:10.
   - Right: it's logged, since it's within the shift and overlaps nothing.
   - Seen: "Those times aren’t within the shift so far." Changes of a whole hour worked, in London,
     New York and Santiago.

### For the owner to decide

README.md gives the rule behind each of these, so they aren't counted as bugs. Each shift starts at
22:00.

1. **Should someone who's away still be away after a change of shift?** Di is missing, and is marked
   away, as the form advises. At 23:30 the shift is ended, and another starts at once with the same
   names. Nothing says that she was away, and the banner says "Di answers next". The other three are
   then on calls for 20 minutes, and the handover says "Someone was free the whole time."
2. **Should a shift that nobody ended count as a day's work?** It's left running in the morning, and
   is ended at 21:55 so that the next can start at 22:00. Ann and Bo work both nights. They arrive
   with strain 15, and Bo's break is "overdue by 21 h 30 min", so the two new people are suggested
   first. The old handover counts the whole day as covered, and its end can't be corrected.
3. **Should mending a call's rating notice a call in the recovery that it would have earned?** Ann's
   call ends at 22:10 and is tapped as steady by mistake. She picks up again at 22:12, and at 22:13
   the first call is corrected to heavy. Her recovery is logged as 22:13–22:20, all of it on the
   phone, and no debrief is listed. With the right tap she'd be owed one for answering in recovery.
4. **Should debriefs be kept apart while the board's time is stopped?** The clock is an hour fast for
   one tap, at 23:10, and is then put right. Ann has harrowing calls at 22:11 and 22:55. Just one
   "Harrowing call" is listed, at 23:10, with an "Answered during recovery" that didn't happen. The
   page does warn that nothing is being timed, but not that reasons may merge.
