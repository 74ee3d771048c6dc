// The board, as it is while a shift is running.
import ../desk
import ../rules/shift { Seat, Shift, seats }
import ./break_list { BreakList }
import ./card { Card }
import ./debrief_list { DebriefList }
import ./next_up { NextUp }
import ./rename { Rename }
import ./timeline { Timeline }

pub view Tonight(shift: Shift) {
  var renaming: Seat? = none

  <div class="tonight">
    <div class="floor">
      <NextUp shift={shift} order={desk.order}/>
      <div class="team">
        for seat in seats {
          <Card
            shift={shift}
            seat={seat}
            is_next={desk.order.first() == seat}
            on.rename={@renaming = seat}
          />
        }
      </div>
    </div>
    <aside>
      <DebriefList/>
      <BreakList shift={shift} openings={desk.openings.filter(it => it.purpose == :rest)}/>
    </aside>
  </div>
  <Timeline shift={shift} openings={desk.openings}/>
  if @renaming is some(seat) {
    <Rename shift={shift} seat={seat} on.close={@renaming = none}/>
  }
}
