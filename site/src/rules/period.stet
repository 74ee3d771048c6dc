// The rules count time in whole seconds. A point in time is the seconds since 1970.
import json { Json }

pub const minute = 60
pub const hour = 60 * minute

// A stretch of time, which includes `from` and stops just short of `to`.
pub data Period { from: Int, to: Int } where from <= to
Period is Json

// It's empty if `to` is too early, as it can be after the device's clock is put back.
pub fn Period.until(from: Int, to: Int) -> Period {
  claim result.from == from and result.to == if to < from { from } else { to }

  Period { from, to: max(from, to) }
}

pub fn Period.length(self) -> Int { @to - @from }

pub fn Period.has(self, time: Int) -> Bool {
  claim result == any second in @from..@to { second == time }

  @from <= time < @to
}

// An empty period overlaps one that it's in the middle of.
pub fn Period.overlaps(self, other: Period) -> Bool {
  claim result == not (@to <= other.from or other.to <= @from)
  claim every time: Int {
    if @has(time) and other.has(time) { result }
  }

  @from < other.to and other.from < @to
}

// The number of seconds that are in both periods.
pub fn Period.shared_with(self, other: Period) -> Int {
  max(0, min(@to, other.to) - max(@from, other.from))
}

expect Period { from: 2, to: 5 }.has(2) and not Period { from: 2, to: 5 }.has(5)
expect not Period { from: 2, to: 5 }.overlaps(Period { from: 5, to: 9 })
expect Period { from: 2, to: 6 }.overlaps(Period { from: 5, to: 9 })
expect Period { from: 2, to: 7 }.shared_with(Period { from: 5, to: 9 }) == 2
expect Period { from: 2, to: 4 }.shared_with(Period { from: 5, to: 9 }) == 0
