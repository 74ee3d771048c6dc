// The board, as it is while a shift is running.
import ../rules/shift { Shift, seats }
import ./card { Card }

pub view Tonight(shift: Shift) {
  <div class="tonight">
    <div class="team">
      for seat in seats { <Card shift={shift} seat={seat}/> }
    </div>
  </div>
}
