// Merges stem files, so that each tree is held once however many files repeat it.
import ./calibrations { History }
import ./stems { Calibration, MachineId, Name, Site, StemFile, Time, Tree, TreeNumber }

pub data TreeId { machine: MachineId, number: TreeNumber }
pub TreeId is Ordered

// All that one file says about one tree.
pub data Stem { machine: MachineId, site: Name, landing: Name, tree: Tree }

pub fn Stem.id(self) -> TreeId {
  claim result.machine == @machine and result.number == @tree.number

  TreeId { machine: @machine, number: @tree.number }
}

pub data Entry {
  stem: Stem,
  saved: Time,               // When the file that this copy came from was saved.
  is_revised: Bool = false,  // Whether some other copy was different.
}

// One appearance of a tree in a file.
pub data Mention { stem: Stem, saved: Time }

pub spec fn mentions_in(file: StemFile) -> [Mention] {
  file.sites.flat_map(site => mentions_at(site, file.machine, file.saved))
}

spec fn mentions_at(site: Site, machine: MachineId, saved: Time) -> [Mention] {
  site.trees.map(tree => Mention {
    stem: Stem { machine, site: site.name, landing: site.landing, tree },
    saved,
  })
}

pub type Harvest {
  pub readonly entries: Map<TreeId, Entry> = Map(),
  histories: Map<MachineId, History> = Map(),
  // All of those that were added.
  pub readonly mentions: ProofOnly<List<Mention>> = proof_only([]),
}
  // Each tree is filed under its own id, so no tree can be here twice.
  claim every id, entry in @entries { entry.stem.id() == id }

  // No tree is made up.
  claim every _, entry in @entries {
    @mentions.has(Mention { stem: entry.stem, saved: entry.saved })
  }

  // No tree is lost, and no copy of it was saved later than the one that's held.
  claim every mention in @mentions {
    @entries.get(mention.stem.id()) is some(entry) and mention.saved <= entry.saved
  }

  claim every id, entry in @entries {
    entry.is_revised
      == any mention in @mentions { mention.stem.id() == id and mention.stem != entry.stem }
  }

// Two different calibrations of one machine have the same time.
pub data Contradiction { machine: MachineId, at: Time }

// One of the files that were added has this calibration of this machine.
pub spec fn Harvest.knows(self, machine: MachineId, made: Calibration) -> Bool {
  @histories.get(machine) is some(history) and history.has(made)
}

pub fn Harvest.new() -> Harvest {
  claim result.mentions.is_empty()
  claim every machine: MachineId, made: Calibration { not result.knows(machine, made) }

  Harvest {}
}

pub fn Harvest.add_file(edit self, take file: StemFile) {
  claim @mentions == if succeeds { old @mentions + mentions_in(old file) } else { old @mentions }
  claim if succeeds {
    every id: MachineId, made: Calibration {
      @knows(id, made)
        == ((old self).knows(id, made)
          or id == (old file).machine and (old file).calibrations.has(made))
    }
  }

  // A file is refused just when one of its calibrations contradicts another.
  claim succeeds == every made in (old file).calibrations {
    every other: Calibration {
      if (old self).knows((old file).machine, other) or (old file).calibrations.has(other) {
        other.at != made.at or other == made
      }
    }
  }

  StemFile { machine, saved, calibrations, sites } = take file
  for done, calibration in calibrations {
    invariant every id: MachineId, made: Calibration {
      @knows(id, made)
        == ((old self).knows(id, made) or id == machine and calibrations[..done].has(made))
    }

    prove if @histories.get(machine) is some(history) {
      every known: Calibration {
        if history.has(known) { @knows(machine, known) }
      }
    }

    if not @histories.get_or_insert(machine, History.new()).add(calibration) {
      fail Contradiction { machine, at: calibration.at }
    }
  }

  for site in take sites {
    for tree in take site.trees {
      @add_stem(Stem { machine, site: site.name, landing: site.landing, tree }, saved)
    }
  }
}

// Of two copies of a tree, this keeps the one that was saved later, or else the one added later.
fn Harvest.add_stem(edit self, take stem: Stem, saved: Time) {
  spec id = old stem.id()
  claim every other: TreeId {
    other == id or @entries.get(other) == (old @entries).get(other)
  }

  claim @mentions == old @mentions + [Mention { stem: old stem, saved }]
  claim identical(@histories, old @histories)
  claim @entries.has(id)
  claim match (old @entries).get(id) {
    none => @entries[id] == Entry { stem: old stem, saved }
    some(held) => @entries[id].stem == (if saved < held.saved { held.stem } else { old stem })
      and @entries[id].saved == max(saved, held.saved)
      and @entries[id].is_revised == (held.is_revised or held.stem != old stem)
  }

  @mentions = proof_only(@mentions + [Mention { stem, saved }])
  key = stem.id()
  if edit @entries.get(key) is some(held) {
    if held.stem != stem { held.is_revised = true }
    if saved >= held.saved {
      held.stem = stem
      held.saved = saved
    }
  } else {
    @entries[key] = Entry { stem, saved }
  }
}

// Returns none if the stem's machine hadn't been calibrated when it measured the stem.
pub fn Harvest.calibration_for(self, stem: Stem) -> Calibration? {
  claim result == match @histories.get(stem.machine) {
    none => none
    some(history) => history.in_force(stem.tree.measured)
  }

  claim (result is none) == every made: Calibration {
    if @knows(stem.machine, made) { made.at >= stem.tree.measured }
  }

  claim if result is some(chosen) {
    @knows(stem.machine, chosen) and chosen.at < stem.tree.measured and every made: Calibration {
      if @knows(stem.machine, made) and made.at < stem.tree.measured {
        made.at < chosen.at or made == chosen
      }
    }
  }

  history = try @histories.get(stem.machine)
  history.in_force(stem.tree.measured)
}

// The order of the files doesn't matter, and nor does how often each is given, unless two different
// copies of a tree were saved in the same second.
pub proof fn order_and_repeats_change_no_tree(a: Harvest, b: Harvest) {
  require every mention in a.mentions { b.mentions.has(mention) }
  require every mention in b.mentions { a.mentions.has(mention) }
  require every one in a.mentions, other in a.mentions {
    if one.stem.id() == other.stem.id() and one.saved == other.saved { one == other }
  }

  claim every id: TreeId { a.entries.get(id) == b.entries.get(id) }
}

// Even then, a file that only repeats what has been read adds no tree, and marks none as changed.
pub proof fn repeats_add_no_tree(a: Harvest, b: Harvest) {
  require every mention in a.mentions { b.mentions.has(mention) }
  require every mention in b.mentions { a.mentions.has(mention) }

  claim every id: TreeId {
    a.entries.get(id)?.is_revised == b.entries.get(id)?.is_revised
  }
}

// A tree's calibration depends on nothing but those that its own machine made before measuring it.
pub proof fn other_calibrations_change_nothing(a: Harvest, b: Harvest, stem: Stem) {
  require every made: Calibration {
    if made.at < stem.tree.measured { a.knows(stem.machine, made) == b.knows(stem.machine, made) }
  }

  claim a.calibration_for(stem) == b.calibration_for(stem)
}
