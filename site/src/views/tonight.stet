// The board, as it is while a shift is running.
import ../desk
import ../rules/shift { Shift, seats }
import ./break_list { BreakList }
import ./card { Card }
import ./debrief_list { DebriefList }
import ./next_up { NextUp }
import ./timeline { Timeline }

pub view Tonight(shift: Shift) {
  <div class="tonight">
    <div class="floor">
      <NextUp shift={shift} order={desk.order}/>
      <div class="team">
        for seat in seats {
          <Card shift={shift} seat={seat} is_next={desk.order.first() == seat}/>
        }
      </div>
    </div>
    <aside>
      <DebriefList/>
      <BreakList shift={shift} openings={desk.openings.filter(it => it.purpose == :rest)}/>
    </aside>
  </div>
  <Timeline shift={shift} openings={desk.openings}/>
}
