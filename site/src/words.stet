// How the page writes times and lengths of time.
import locale
import ./rules/period { Period, hour, minute }
import ./rules/shift { Shift }

pub const day = 24 * hour

// The seconds since midnight on the device's clock.
pub fn time_of_day(time: Int) -> Int {
  offset = locale.utc_offset(Moment.from_seconds(time)) else 0s
  (time + offset.ms() / 1000).floor_mod(day)
}

pub fn clock(time: Int) -> Text {
  seconds = time_of_day(time)
  "{(seconds / hour).zero_pad(2)}:{(seconds % hour / minute).zero_pad(2)}"
}

pub fn date(time: Int) -> Text {
  locale.moment_date(Moment.from_seconds(time), :month_and_day)
}

pub fn span(period: Period) -> Text { "{clock(period.from)}–{clock(period.to)}" }

pub fn shift_hours(shift: Shift, now: Int) -> Text {
  hours = "{date(shift.started_at)}, {span(shift.so_far(now))}"
  if shift.is_over { hours } else { "{hours}, still running" }
}

// Rounds down to whole minutes, unless that would make something look like nothing.
pub fn length(seconds: Int) -> Text {
  exact_length(if seconds < minute { seconds } else { seconds - seconds % minute })
}

pub fn exact_length(seconds: Int) -> Text {
  if seconds == 0 { return "0 min" }
  parts = [(seconds / hour, "h"), (seconds % hour / minute, "min"), (seconds % minute, "s")]
  parts.filter(part => part.0 > 0).map(((count, unit)) => "{count} {unit}").join(" ")
}

pub fn timer(seconds: Int) -> Text {
  (minutes, rest) = (seconds % hour / minute, (seconds % minute).zero_pad(2))
  if seconds < hour { "{minutes}:{rest}" } else { "{seconds / hour}:{minutes.zero_pad(2)}:{rest}" }
}

expect [0, 59, 119, 3600, 3725].map(length) == ["0 min", "59 s", "1 min", "1 h", "1 h 2 min"]
expect [61, 3605, 3725].map(exact_length) == ["1 min 1 s", "1 h 5 s", "1 h 2 min 5 s"]
expect [5, 600, 3725].map(timer) == ["0:05", "10:00", "1:02:05"]
