// The board, as it is while a shift is running.
import ../desk
import ../rules/breaks
import ../rules/shift { Shift, seats }
import ../rules/turns
import ./break_list { BreakList }
import ./card { Card }
import ./debrief_list { DebriefList }
import ./next_up { NextUp }
import ./timeline { Timeline }

pub view Tonight(shift: Shift) {
  live order = turns.order(shift, desk.owed, desk.now)
  live openings = breaks.plan(shift, desk.now)

  <div class="tonight">
    <div class="floor">
      <NextUp shift={shift} order={@order}/>
      <div class="team">
        for seat in seats {
          <Card shift={shift} seat={seat} is_next={@order.first() == seat}/>
        }
      </div>
    </div>
    <aside>
      <DebriefList/>
      <BreakList shift={shift} openings={@openings}/>
    </aside>
  </div>
  <Timeline shift={shift} openings={@openings}/>
}
