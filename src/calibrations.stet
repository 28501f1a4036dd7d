// One machine's calibrations, and which of them applies to a tree.
import sorted { SortedMap }
import ./stems { Calibration, Scale, Time }

pub type History { scales: SortedMap<Time, Scale> }
  claim @scales.is_valid()

pub spec fn History.has(self, made: Calibration) -> Bool { @scales.get(made.at) == made.scale }

pub fn History.new() -> History {
  claim every made: Calibration { not result.has(made) }

  History { scales: SortedMap.new() }
}

// Adds a calibration, or does nothing if it's a repeat. Returns false if a different one was made
// at the same time, since nothing says which of the two is right.
pub fn History.add(edit self, added: Calibration) -> Bool {
  claim result == every known: Calibration {
    if (old self).has(known) { known.at != added.at or known == added }
  }

  claim every made: Calibration {
    @has(made) == ((old self).has(made) or result and made == added)
  }

  if @scales.get(added.at) is some(known) {
    prove @has(Calibration { at: added.at, scale: known })
    return known == added.scale
  }

  _ = @scales.put(added.at, added.scale)
  true
}

// Returns the last calibration that was made before a tree was measured. It replaces the earlier
// ones, and isn't added to them.
pub fn History.in_force(self, measured: Time) -> Calibration? {
  claim (result is none) == every known: Calibration {
    if @has(known) { known.at >= measured }
  }

  claim if result is some(chosen) {
    @has(chosen) and chosen.at < measured and every known: Calibration {
      if @has(known) { known.at <= chosen.at or known.at >= measured }
    }
  }

  var earlier = @scales.iter().less_than(measured).descending()
  last = try earlier.next()
  Calibration { at: last.key, scale: last.value }
}

// Calibrating a machine never changes the wood that it has already measured.
pub proof fn later_calibrations_change_nothing(before: History, after: History, measured: Time) {
  require every known: Calibration {
    if before.has(known) { after.has(known) }
  }

  require every known: Calibration {
    if after.has(known) { before.has(known) or known.at >= measured }
  }

  claim after.in_force(measured) == before.in_force(measured)
}
