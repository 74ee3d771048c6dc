// The board, as it is while a shift is running.
import ../desk
import ../rules/openings { plan }
import ../rules/shift { Shift, seats }
import ./break_list { BreakList }
import ./card { Card }
import ./debrief_list { DebriefList }
import ./next_up { NextUp }
import ./timeline { Timeline }

pub view Tonight(shift: Shift) {
  live openings = plan(shift, desk.now)

  <div class="tonight">
    <div class="floor">
      <NextUp shift={shift} order={desk.order}/>
      <div class="team">
        for seat in seats {
          <Card shift={shift} seat={seat} is_next={desk.order.first() == seat}/>
        }
      </div>
    </div>
    <aside>
      <DebriefList/>
      <BreakList shift={shift} openings={@openings}/>
    </aside>
  </div>
  <Timeline shift={shift} openings={@openings}/>
}
