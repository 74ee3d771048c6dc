// The board as it was saved while names were matched only by their capitals. Two of its four names
// may match now, and then one of them needs a number.
import json { Json }
import unicode
import ./debriefs { Debrief, Ledger }
import ./shift { Names, Team, longest_name, seats, team_size }
import ./spelling { is_same_name }

pub type BoardV1 {
  pub readonly shift: ShiftV1? = none,
  pub readonly debriefs: Ledger = Ledger(),
  pub readonly agenda: List<Debrief> = [],
}
  claim if @shift is some(shift) {
    every later in 0..team_size {
      every earlier in 0..later {
        not (shift.team[earlier].is_in_debrief() and shift.team[later].is_in_debrief())
      }
    }
  }

pub BoardV1 is Json

pub type ShiftV1 {
  pub readonly team: Team,
  pub readonly started_at: Int,
  pub readonly changed_at: Int,
  pub readonly is_over: Bool = false,
}
  claim @started_at <= @changed_at
  claim every counselor in @team { counselor.does_one_thing_at_a_time() }
  claim every counselor in @team { counselor.is_recorded_within(@started_at, @changed_at) }
  claim every counselor in @team { counselor.recovers_in_one_stretch(@changed_at) }
  claim if @is_over {
    every counselor in @team { counselor.ongoing is none }
  }

pub ShiftV1 is Json

// Its names, with a number after each that matches an earlier card's.
pub fn ShiftV1.names_apart(self, listed: [Debrief]) -> Names {
  var names = @team.map(counselor => counselor.name)
  for seat in seats {
    if names[..seat].any(earlier => is_same_name(earlier, names[seat])) {
      names[seat] = numbered(names[seat], names, listed)
    }
  }

  // The numbers aren't proved to part every name, and reading a board mustn't panic.
  Names.of(names) else ["1", "2", "3", "4"]
}

// Such as "Mary Jo (2)". It's cut to fit, and isn't a name that's taken.
fn numbered(name: Str, names: [Text], listed: [Debrief]) -> Text {
  taken = names + listed.map(debrief => debrief.name)
  var choice = Text(name)
  for number in 2..taken.size + 3 {
    suffix = " ({number})"
    choice = ""
    for char in name.chars {
      if choice.char_count() + suffix.size < longest_name { choice.push_char(char) }
    }

    choice += suffix
    if not taken.any(other => is_same_name(other, choice)) { break }
  }

  choice
}

// If a card has been given a number, so has each debrief that the older page took to be theirs.
pub fn ShiftV1.with_number(self, debrief: Debrief, names: Names) -> Debrief {
  for seat in seats {
    was = @team[seat].name
    if names[seat] != was and unicode.name_key(debrief.name) == unicode.name_key(was) {
      return Debrief { ..debrief, name: names[seat] }
    }
  }

  debrief
}
