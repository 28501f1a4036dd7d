// Merges stem files, so that each tree is held once however many files repeat it.
import ./calibrations { History }
import ./stems { Calibration, MachineId, Name, StemFile, Time, Tree, TreeNumber }

pub data TreeId { machine: MachineId, number: TreeNumber }
pub TreeId is Ordered

// All that one file says about one tree.
pub data Stem { machine: MachineId, site: Name, landing: Name, tree: Tree }

pub fn Stem.id(self) -> TreeId { TreeId { machine: @machine, number: @tree.number } }

pub data Entry {
  stem: Stem,
  saved: Time,               // When the file that this copy came from was saved.
  is_revised: Bool = false,  // Whether some other copy was different.
}

pub type Harvest {
  pub readonly entries: Map<TreeId, Entry> = Map(),
  histories: Map<MachineId, History> = Map(),
}
  // Each tree is filed under its own id, so no tree can be here twice.
  claim every id, entry in @entries { entry.stem.id() == id }

// Two different calibrations of one machine have the same time.
pub data Contradiction { machine: MachineId, at: Time }

pub fn Harvest.new() -> Harvest { Harvest {} }

pub fn Harvest.add_file(edit self, take file: StemFile) {
  StemFile { machine, saved, calibrations, sites } = take file
  for calibration in calibrations {
    if not @histories.get_or_insert(machine, History.new()).add(calibration) {
      fail Contradiction { machine, at: calibration.at }
    }
  }

  for site in take sites {
    for tree in take site.trees {
      @add_stem(Stem { machine, site: site.name, landing: site.landing, tree }, saved)
    }
  }
}

// Of two copies of a tree, this keeps the one that was saved later, or else the one added later.
fn Harvest.add_stem(edit self, take stem: Stem, saved: Time) {
  spec id = old stem.id()
  claim every other: TreeId {
    other == id or @entries.get(other) == (old @entries).get(other)
  }

  claim @entries.has(id)
  claim match (old @entries).get(id) {
    none => @entries[id] == Entry { stem: old stem, saved }
    some(held) => @entries[id].stem == (if saved < held.saved { held.stem } else { old stem })
      and @entries[id].saved == max(saved, held.saved)
      and @entries[id].is_revised == (held.is_revised or held.stem != old stem)
  }

  key = stem.id()
  if edit @entries.get(key) is some(held) {
    if held.stem != stem { held.is_revised = true }
    if saved >= held.saved {
      held.stem = stem
      held.saved = saved
    }
  } else {
    @entries[key] = Entry { stem, saved }
  }
}

// Returns none if the stem's machine hadn't been calibrated when it measured the stem.
pub fn Harvest.calibration_for(self, stem: Stem) -> Calibration? {
  claim result == match @histories.get(stem.machine) {
    none => none
    some(history) => history.in_force(stem.tree.measured)
  }

  history = try @histories.get(stem.machine)
  history.in_force(stem.tree.measured)
}
