// Explains how the board decides, from the same numbers that the rules use.
import widgets/dialog
import ../rules/breaks
import ../rules/counselor { Drain }
import ../rules/debriefs
import ../rules/openings { opening_length }
import ../rules/strain
import ../words { length }

// `children` is the list of keys.
pub view Help(on.close, children: view()) {
  weights = Drain.all.map(drain => "{drain.name} {drain.points}").join(", ")

  <dialog.Sheet side={:right} class="help" aria-label="How the board decides" on.close={on.close()}>
    <header>
      <h2>"How the board decides"</h2>
      <button on.click={on.close()}>"Close"</button>
    </header>
    <p class="muted">"These are rules of thumb. You know your team better than the board does."</p>
    <h3 data-tone="free">"Who’s next"</h3>
    <p>
      "Of those who are free, it’s the least strained, and then whoever has been free the longest. Anyone who’s waiting for support goes last."
    </p>
    <h3 data-tone="heavy">"Strain"</h3>
    <p>
      "A call adds points for how draining it was ({weights}), and one for every {length(strain.time_per_point)}. "
      "They fade over {length(strain.fade_time)}. An overdue break adds {strain.overdue_points}."
    </p>
    <h3 data-tone="recovery">"Recovery"</h3>
    <p>
      "A heavy call earns {length(Drain.heavy.recovery)}, and a harrowing one {length(Drain.harrowing.recovery)}. "
      "They won’t be suggested during it, even if nobody else is free."
    </p>
    <h3 data-tone="on_break">"Breaks"</h3>
    <p>
      "One is due after {length(breaks.work_limit)}, and counts if it lasts {length(breaks.shortest_break)}. "
      "Openings are {length(opening_length)} long, one at a time, and begin with someone else free."
    </p>
    <h3 data-tone="harrowing">"Debriefs"</h3>
    <p>
      "One is owed after a harrowing call, two hard calls within {length(debriefs.hard_run)}, a call during recovery, or a request for support. "
      "It stays listed, from shift to shift, until you mark it done. If they’re still waiting from an earlier shift, the + on their card requests support again. "
      "Each person has one row. Those who are waiting for support come first, and then whoever has the oldest reason."
    </p>
    <h3 data-tone="debrief">"Holding a debrief"</h3>
    <p>
      "Start one from their row while they’re free or recovering, with or without an opening. You hold it, so only one runs at a time. "
      "They aren’t suggested and don’t count as cover. Their recovery runs on, and so does their count toward a break. It adds no strain or load."
    </p>
    <p>
      "Finish, on their card, marks done all that they were owed when it began. "
      "Cut short marks nothing done, and a call, time away or the end of the shift cuts it short too. "
      "Marking reasons done by hand doesn’t end it. Undo takes back a start or an end."
    </p>
    <p>
      "Either way it’s in the log, the timeline and the handover. Correcting, removing or adding one there never marks a reason done or reopens one."
    </p>
    <h3 data-tone="debrief">"Openings"</h3>
    <p>
      "Each person who’s owed a debrief gets {length(opening_length)} for it, with someone else free. It may begin during their own recovery. "
      "There’s none if they’re away or not on this shift, or if everyone else is away."
    </p>
    <p>
      "Debriefs and breaks share one queue, and none is offered for now while either is going on. "
      "Whoever can go soonest is first. Then it’s debriefs for those waiting for support, overdue breaks, other debriefs and other breaks. "
      "Within each, it’s the oldest reason or the earliest due time, and then the order of the cards. "
      "So a break may wait behind a debrief, but you can still start it from the card."
    </p>
    <h3 data-tone="away">"Staying on"</h3>
    <p>
      "Someone whose name was in the last shift keeps their strain, their recovery, their recent hard calls and their count toward a break. "
      "The time between the shifts counts as time away. "
      "If they were away when it ended, less than an hour ago, they start away. Everyone else starts present, and a break or a debrief ends with its shift."
    </p>
    <h3 data-tone="away">"Names"</h3>
    <p>
      "Capitals, extra spaces and invisible characters don’t make another name, and I, İ, ı and i are one letter. "
      "The form for the next shift offers the latest shift’s name wherever you haven’t typed. If it finds that it’s out of date as you press Start, it says so and starts nothing."
    </p>
    <h3 data-tone="away">"Correcting a name"</h3>
    <p>
      "Choose “Correct the name” from the ⋯ on their card, even during a call. It can’t be empty, or match another of the four. "
      "This shift’s calls and debriefs stay with the card, and the handover and the next shift use the new name. A debrief from an earlier shift stays under its old name. "
      "Finish still marks done all that was owed when that debrief began."
    </p>
    <p>
      "If the new name was in the last shift, they stay on from that moment. They get what’s left of its recovery, and its recent calls and count toward a break replace any that the card brought. "
      "No other correction changes anyone’s times or strain. One Undo takes it all back."
    </p>
    <h3>"Keys"</h3>
    children()
  </dialog.Sheet>
}
