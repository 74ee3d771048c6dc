// What the shift lead can record about one counselor.
import ./counselor { Activity, Counselor, Drain, Grant, Ongoing, Spell }
import ./period { Period, minute }
import ./refusal { Refusal }

pub const extra_recovery = 10 * minute

pub type Entry =
  | start(Activity)
  | end_call(Drain)
  | come_back
  | give_recovery
  | ask_for_support
  // With no `wrong` this adds a spell that was missed, and with no `right` it removes one.
  | correct(wrong: Spell?, right: Spell?)

// Whether it's a correction of what was going on at that time.
pub spec fn Entry.corrects(self, time: Int) -> Bool {
  :correct(wrong, right) = self else return false
  is_removed = wrong is some(removed) and removed.period.has(time)
  is_removed or (right is some(added) and added.period.has(time))
}

// The spells that a correction leaves alone.
pub spec fn without(spells: [Spell], wrong: Spell?) -> [Spell] {
  if wrong is some(spell) and spells.find(spell) is some(at) {
    spells[..at] + spells[at + 1..]
  } else {
    spells
  }
}

// Whether an entry makes sense, given what the counselor is doing and has done.
pub spec fn fits(counselor: Counselor, entry: Entry) -> Bool {
  match entry {
    :start(_) | :give_recovery => not counselor.is_on_call()
    :end_call(_) => counselor.is_on_call()
    :come_back => counselor.ongoing is not none and not counselor.is_on_call()
    :ask_for_support => true
    :correct(wrong, right) => {
      if wrong is some(spell) and not counselor.spells.has(spell) { return false }
      added = right else return true
      if counselor.ongoing is some(ongoing) and added.period.to > ongoing.since { return false }
      every other in without(counselor.spells, wrong) { not other.period.overlaps(added.period) }
    }
  }
}

pub fn enter(edit counselor: Counselor, entry: Entry, now: Int) {
  claim succeeds == fits(old counselor, entry)
  claim if fails { identical(counselor, old counselor) }

  // The past stays as it was, apart from what a correction names.
  claim every time: Int {
    if time < now {
      counselor.is_protected(time) == (old counselor).is_protected(time)
    }
  }

  claim every time: Int {
    if time < now and not entry.corrects(time) {
      counselor.is_occupied(time) == (old counselor).is_occupied(time)
    }
  }

  // Nothing that the lead records takes protected time away.
  claim every recovery in old counselor.recoveries { counselor.recoveries.has(recovery) }
  claim if succeeds and entry is :start(activity) {
    counselor.ongoing == Ongoing { activity, since: now }
  }

  // A call goes on until the lead ends it.
  claim if old counselor.is_on_call() and entry is not :end_call(_) { counselor.is_on_call() }
  claim if succeeds and entry is :end_call(drain) and drain.is_hard() {
    any recovery in counselor.recoveries { recovery.to >= now + drain.recovery }
  }

  match entry {
    :start(activity) => {
      if counselor.is_on_call() { fail Refusal.on_call }
      end_absence(edit counselor, now)
      counselor.ongoing = Ongoing { activity, since: now }
    }
    :end_call(drain) => {
      some(Ongoing { activity: :call, since }) = counselor.ongoing else fail Refusal.not_on_call
      counselor.ongoing = none
      counselor.record(Spell { kind: :call(drain), period: Period.until(since, now) }, now)
    }
    :come_back => {
      if counselor.ongoing?.activity is not some(:absent(_)) { fail Refusal.not_absent }
      end_absence(edit counselor, now)
    }
    :give_recovery => {
      if counselor.is_on_call() { fail Refusal.on_call }
      recovered = counselor.recovered_at(now)
      counselor.protect(recovered, recovered + extra_recovery)
    }
    :ask_for_support => {}  // This changes only the list of debriefs.
    :correct(wrong, right) => correct(edit counselor, wrong, right, now)
  }
}

pub fn end_absence(edit counselor: Counselor, now: Int) {
  some(Ongoing { activity: :absent(absence), since }) = counselor.ongoing else return
  counselor.ongoing = none
  counselor.record(Spell { kind: :absent(absence), period: Period.until(since, now) }, now)
}

fn correct(edit counselor: Counselor, wrong: Spell?, right: Spell?, now: Int) {
  // The work is done on a copy, so that a refusal changes nothing.
  var corrected = counselor
  if wrong is some(spell) {
    _ = corrected.spells.remove(corrected.spells.find(spell) else fail Refusal.changed_meanwhile)

    // It's still the same call, so the recovery that it earned is still its own.
    corrected.grants = corrected.grants.map(grant => {
      if grant.call == spell { Grant { ..grant, call: right } } else { grant }
    })
  }

  if right is some(spell) {
    if not corrected.has_room_for(spell.period) { fail Refusal.overlap }
    corrected.record(spell, now)
  }

  counselor = corrected
}
