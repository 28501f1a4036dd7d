// Judges and grades every log of a harvest. A sound log goes in the pile for its landing and grade,
// and a faulty one in the list of those that are left out.
//
// It also applies half of the emptying rule, since only it sees when each tree was measured: a pile
// keeps the volume that was measured after its latest emptying. The other half is in stock.stet,
// which takes just the later pickups off that volume.
import ./cuts { Fault }
import ./harvest { Entry, Harvest, Stem, TreeId }
import ./mill { Grade, Mill }
import ./pickups { Pickups, PileName, Second, is_since }
import ./stems { Cut, Name, Scale, Tree }
import ./trunk { Dimensions, Trunk, length_of, scale_of, taper, top_of, volume_of }
import ./volumes { CubicCm }

// A sound log that no row of the table takes has no grade.
pub type Verdict = left_out(Fault) | counted(dimensions: Dimensions, grade: Grade?)

spec fn grade_of(tree: Tree, scale: Scale, cut: Cut, mill: Mill) -> Grade? {
  mill.grade_for(tree.species, length_of(scale, cut), top_of(tree.readings, scale, cut))
}

pub fn judge(stem: Stem, trunk: Trunk, at: Size, mill: Mill) -> Verdict {
  require at < stem.tree.cuts.size
  proved require trunk.readings == stem.tree.readings

  spec cut = stem.tree.cuts[at]
  claim (result is :counted(_, _)) == cuts.is_sound(stem.tree.cuts, at, trunk.end())
  claim if result is :left_out(fault) { cuts.has_fault(stem.tree.cuts, at, trunk.end(), fault) }
  claim if result is :counted(dimensions, grade) {
    dimensions.volume == volume_of(stem.tree.readings, trunk.scale, cut)
      and grade == grade_of(stem.tree, trunk.scale, cut, mill)
  }

  // The mill is never sent a log that's too short or too thin for its grade, even by a fraction.
  claim if result is :counted(_, some(grade)) {
    any row in mill.rows {
      row.grade == grade.name
        and (cut.end - cut.start) * trunk.scale.length >= row.min_length_cm * 1000
        and taper(stem.tree.readings, cut.end) * trunk.scale.diameter >= row.min_top_mm * 10_000
    }
  }

  if cuts.fault(stem.tree.cuts, at, trunk.end()) is some(fault) { return :left_out(fault) }
  dimensions = trunk.measure(stem.tree.cuts[at])
  row = mill.row_for(stem.tree.species, dimensions)
  :counted(dimensions, row.map(position => mill.rows[position].as_grade()))
}

pub data PileId { landing: Name, grade: Grade? }

pub fn PileId.name(self) -> PileName {
  claim result.landing == @landing and result.grade == @grade?.name

  PileName { landing: @landing, grade: @grade?.name }
}

// All that was cut for a pile, whether or not it has been hauled.
pub data Pile {
  logs: Int = 0,
  volume: CubicCm = 0,
  emptied: Second? = none,    // Its latest emptying.
  volume_since: CubicCm = 0,  // What was measured after that, or all of it if there was none.
} where volume_since <= volume

pub data LeftOut { tree: TreeId, site: Name, landing: Name, at: Size, cut: Cut, fault: Fault }

pub data Tally {
  piles: Map<PileId, Pile> = Map(),
  left_out: List<LeftOut> = [],
  revised: List<TreeId> = [],
  landings: Set<Text> = Set(),  // Each one that has a tree, even if it has no pile.
}

// The amounts that a Pile adds up. One claim covers all three.
spec type Amount = logs | volume | volume_since

spec fn Tally.amount_in(self, id: PileId, amount: Amount) -> Int {
  pile = @piles.get(id) else return 0
  match amount {
    :logs => pile.logs
    :volume => pile.volume
    :volume_since => pile.volume_since
  }
}

// Each pile has its latest emptying among these pickups.
pub spec fn Tally.is_counted_with(self, pickups: Pickups) -> Bool {
  every id, pile in @piles { pile.emptied == pickups.last_emptied(id.name()) }
}

// No pickup can name two piles.
pub spec fn Tally.has_distinct_names(self) -> Bool {
  every id, _ in @piles {
    every other, _ in @piles {
      if id.name() == other.name() { id == other }
    }
  }
}

// The measured trunk ends at its last diameter, and the diameters are 10 cm apart.
spec fn trunk_cm(tree: Tree) -> Int { (tree.readings.size - 1) * 10 }

spec fn is_sound(tree: Tree, at: Int) -> Bool { cuts.is_sound(tree.cuts, at, trunk_cm(tree)) }

// The log is sound, and has this pile's landing and grade.
spec fn belongs(id: PileId, stem: Stem, scale: Scale, at: Int, mill: Mill) -> Bool {
  is_sound(stem.tree, at)
    and id.landing == stem.landing
    and id.grade == grade_of(stem.tree, scale, stem.tree.cuts[at], mill)
}

// What one of a pile's own logs adds to it.
spec fn due_from_log(
  id: PileId,
  amount: Amount,
  tree: Tree,
  scale: Scale,
  cut: Cut,
  pickups: Pickups,
) -> Int {
  volume = volume_of(tree.readings, scale, cut)
  match amount {
    :logs => 1
    :volume => volume
    :volume_since => if pickups.spares(id.name(), tree.measured) { volume } else { 0 }
  }
}

// What the stem's first `count` logs add to a pile.
spec fn due_from_stem(
  id: PileId,
  amount: Amount,
  stem: Stem,
  scale: Scale,
  count: Int,
  mill: Mill,
  pickups: Pickups,
) -> Int {
  range_list(0, count).sum(at => if belongs(id, stem, scale, at, mill) {
    due_from_log(id, amount, stem.tree, scale, stem.tree.cuts[at], pickups)
  } else {
    0
  })
}

// What all of these trees add to a pile, each under its own calibration.
spec fn due(
  id: PileId,
  amount: Amount,
  entries: [MapEntry<TreeId, Entry>],
  harvest: Harvest,
  mill: Mill,
  pickups: Pickups,
) -> Int {
  entries.sum(entry => {
    stem = entry.value.stem
    scale = scale_of(harvest.calibration_for(stem))
    due_from_stem(id, amount, stem, scale, stem.tree.cuts.size, mill, pickups)
  })
}

// The report names one of this stem's logs, and a fault that it has.
spec fn LeftOut.is_true_of(self, stem: Stem) -> Bool {
  @tree == stem.id()
    and @site == stem.site
    and @landing == stem.landing
    and stem.tree.cuts.get(@at) == @cut
    and cuts.has_fault(stem.tree.cuts, @at, trunk_cm(stem.tree), @fault)
}

spec fn Tally.times_reported(self, tree: TreeId, at: Int) -> Int {
  @left_out.count(log => log.tree == tree and log.at == at)
}

spec fn reports_for(tree: Tree, at: Int) -> Int {
  if 0 <= at < tree.cuts.size and not is_sound(tree, at) { 1 } else { 0 }
}

spec fn reports_due(id: TreeId, at: Int, harvest: Harvest) -> Int {
  if harvest.entries.get(id) is some(entry) { reports_for(entry.stem.tree, at) } else { 0 }
}

// The pile's grade, hauler and load are those of a row of the table.
pub spec fn PileId.follows(self, mill: Mill) -> Bool {
  if @grade is some(grade) {
    any row in mill.rows {
      row.grade == grade.name and row.hauler == grade.hauler and row.load_m3 == grade.load
    }
  }
}

// No pile is empty, and each one follows the table.
pub spec fn Tally.follows(self, mill: Mill) -> Bool {
  every id, pile in @piles { pile.logs > 0 and id.follows(mill) }
}

pub fn count(harvest: Harvest, mill: Mill, pickups: Pickups) -> Tally {
  // Each pile has the sound logs of its landing and grade, once each, as calibrated, and no others.
  // An emptying removes the wood that was measured up to its second, and none that came later.
  spec entries = harvest.entries.entry_list()
  claim every id: PileId, amount: Amount {
    result.amount_in(id, amount) == due(id, amount, entries, harvest, mill, pickups)
  }

  claim result.is_counted_with(pickups)
  claim result.follows(mill)
  claim result.has_distinct_names()

  // Each faulty log is reported once, with a fault that it has, and no other log is.
  claim every id: TreeId, at: Size {
    result.times_reported(id, at) == reports_due(id, at, harvest)
  }

  claim every log in result.left_out {
    harvest.entries.get(log.tree) is some(entry) and log.is_true_of(entry.stem)
  }

  claim result.revised == entries.filter(entry => entry.value.is_revised).map(entry => entry.key)
  claim every name: Text {
    result.landings.has(name) == any _, entry in harvest.entries { entry.stem.landing == name }
  }

  var tally = Tally {}
  for id, entry in harvest.entries {
    invariant every pile: PileId, amount: Amount {
      tally.amount_in(pile, amount) + due(pile, amount, _rest.entry_list(), harvest, mill, pickups)
        == due(pile, amount, entries, harvest, mill, pickups)
    }

    invariant tally.is_counted_with(pickups)
    invariant tally.follows(mill)
    invariant every tree: TreeId, at: Size {
      tally.times_reported(tree, at)
        == if _rest.has(tree) { 0 } else { reports_due(tree, at, harvest) }
    }

    invariant every log in tally.left_out {
      harvest.entries.get(log.tree) is some(done) and log.is_true_of(done.stem)
    }

    invariant every name in tally.landings {
      any _, done in harvest.entries { done.stem.landing == name }
    }

    trunk = Trunk.new(entry.stem.tree, harvest.calibration_for(entry.stem))
    tally.add(entry.stem, trunk, mill, pickups)
    tally.landings.add(entry.stem.landing)
    if entry.is_revised { tally.revised.push(id) }
  }

  tally
}

fn Tally.add(edit self, stem: Stem, trunk: Trunk, mill: Mill, pickups: Pickups) {
  proved require trunk.readings == stem.tree.readings
  proved require @is_counted_with(pickups)

  claim every id: PileId, amount: Amount {
    @amount_in(id, amount)
      == (old self).amount_in(id, amount)
        + due_from_stem(id, amount, stem, trunk.scale, stem.tree.cuts.size, mill, pickups)
  }

  claim @is_counted_with(pickups)
  claim if (old self).follows(mill) { @follows(mill) }
  claim every id: TreeId, at: Size {
    @times_reported(id, at)
      == (old self).times_reported(id, at)
        + if id == stem.id() { reports_for(stem.tree, at) } else { 0 }
  }

  claim every log in @left_out { (old @left_out).has(log) or log.is_true_of(stem) }
  claim @revised == old @revised
  claim identical(@landings, old @landings)

  for at, cut in stem.tree.cuts {
    invariant if (old self).follows(mill) { @follows(mill) }
    invariant every id: TreeId, other: Size {
      @times_reported(id, other)
        == (old self).times_reported(id, other)
          + if id == stem.id() and other < at { reports_for(stem.tree, other) } else { 0 }
    }

    invariant every log in @left_out { (old @left_out).has(log) or log.is_true_of(stem) }
    invariant every id: PileId, amount: Amount {
      @amount_in(id, amount)
        == (old self).amount_in(id, amount)
          + due_from_stem(id, amount, stem, trunk.scale, at, mill, pickups)
    }

    invariant @is_counted_with(pickups)

    match judge(stem, trunk, at, mill) {
      :left_out(fault) => @left_out.push(LeftOut {
        tree: stem.id(),
        site: stem.site,
        landing: stem.landing,
        at,
        cut,
        fault,
      })
      :counted(dimensions, grade) => {
        id = PileId { landing: stem.landing, grade }
        edit pile =
          @piles.get_or_insert_by(id, () => Pile { emptied: pickups.last_emptied(id.name()) })
        pile.logs += 1
        pile.volume += dimensions.volume
        if is_since(pile.emptied, stem.tree.measured) { pile.volume_since += dimensions.volume }
      }
    }
  }
}
