import ./nights { call, night, step }
import ./period { minute }

test "only the recovery that someone has really had is counted" {
  shift = night([
    call(0, 0, 10, :harrowing), call(0, 12, 15, :light), step(0, 19, :start(:call)),
    call(1, 0, 20, :heavy),
  ])
  expect of(shift, 23 * minute).map(load => load.recovery_time / minute) == [6, 3, 0, 0]
}
