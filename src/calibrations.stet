// One machine's calibrations, and which of them applies to a tree.
import ./stems { Calibration, Time }

pub type History { pub readonly entries: List<Calibration> = [] }
  claim every i in 0..@entries.size, j in i + 1..@entries.size { @entries[i].at < @entries[j].at }

pub fn History.new() -> History { History {} }

// Adds a calibration, or does nothing if it's a repeat. Returns false if a different one was made
// at the same time, since nothing says which of the two is right.
pub fn History.add(edit self, added: Calibration) -> Bool {
  claim result == every known in old @entries { known.at != added.at or known == added }
  claim every calibration: Calibration {
    @entries.has(calibration)
      == ((old @entries).has(calibration) or result and calibration == added)
  }

  position = @entries.partition_point(known => known.at < added.at)
  if @entries.get(position) is some(known) and known.at == added.at { return known == added }
  @entries.insert(position, added)
  true
}

// Returns the last calibration that was made before a tree was measured. It replaces the earlier
// ones, and isn't added to them.
pub fn History.in_force(self, measured: Time) -> Calibration? {
  claim (result is none) == every known in @entries { known.at >= measured }
  claim if result is some(chosen) {
    @entries.has(chosen)
      and chosen.at < measured
      and every known in @entries { known.at <= chosen.at or known.at >= measured }
  }

  earlier_count = @entries.partition_point(known => known.at < measured)
  if earlier_count == 0 { none } else { @entries[earlier_count - 1] }
}

// Calibrating a machine never changes the wood that it has already measured.
pub proof fn later_calibrations_change_nothing(before: History, after: History, measured: Time) {
  require every known in before.entries { after.entries.has(known) }
  require every known in after.entries { before.entries.has(known) or known.at >= measured }

  claim after.in_force(measured) == before.in_force(measured)
}
