// Sorts every log of a harvest into a pile, or into the list of those that are left out.
import ./cuts { Fault }
import ./harvest { Harvest, Stem, TreeId }
import ./mill { Grade, Load, Mill }
import ./stems { Cut, Name }
import ./trunk { Dimensions, Trunk, Volume }

// A sound log that no row of the table takes has no grade.
pub type Verdict = left_out(Fault) | counted(dimensions: Dimensions, grade: Grade?)

pub fn judge(stem: Stem, trunk: Trunk, at: Size, mill: Mill) -> Verdict {
  require at < stem.tree.cuts.size

  claim (result is :counted(_, _)) == cuts.is_sound(stem.tree.cuts, at, trunk.end())

  if cuts.fault(stem.tree.cuts, at, trunk.end()) is some(fault) { return :left_out(fault) }
  dimensions = trunk.measure(stem.tree.cuts[at])
  row = mill.row_for(stem.tree.species, dimensions)
  :counted(dimensions, row.map(position => mill.rows[position].as_grade()))
}

pub data PileId { landing: Name, grade: Grade? }
pub data Pile { logs: Int = 0, volume: Volume = 0 }
pub data LeftOut { tree: TreeId, site: Name, at: Size, cut: Cut, fault: Fault }

pub data Tally {
  piles: Map<PileId, Pile> = Map(),
  left_out: List<LeftOut> = [],
  revised: List<TreeId> = [],
}

spec fn Tally.piled_logs(self) -> Int { @piles.values().sum(pile => pile.logs) }

// How many of the stem's first `count` logs are sound.
spec fn sound_logs(stem: Stem, count: Int) -> Int {
  if count <= 0 { return 0 }
  trunk_cm = (stem.tree.readings.size - 1) * 10
  sound_logs(stem, count - 1)
    + if cuts.is_sound(stem.tree.cuts, count - 1, trunk_cm) { 1 } else { 0 }
}

pub fn count(harvest: Harvest, mill: Mill) -> Tally {
  // The piles have as many logs as the harvest has sound ones, and all the others are reported.
  claim result.piled_logs()
    == harvest.entries.values().sum(entry => sound_logs(entry.stem, entry.stem.tree.cuts.size))
  claim result.piled_logs() + result.left_out.size
    == harvest.entries.values().sum(entry => entry.stem.tree.cuts.size)

  var tally = Tally {}
  for id, entry in harvest.entries {
    tally.add(entry.stem, Trunk.new(entry.stem.tree, harvest.calibration_for(entry.stem)), mill)
    if entry.is_revised { tally.revised.push(id) }
  }

  tally
}

fn Tally.add(edit self, stem: Stem, trunk: Trunk, mill: Mill) {
  proved require trunk.end() == (stem.tree.readings.size - 1) * 10

  claim @piled_logs() == (old self).piled_logs() + sound_logs(stem, stem.tree.cuts.size)
  claim @piled_logs() + @left_out.size
    == (old self).piled_logs() + (old @left_out).size + stem.tree.cuts.size

  for at, cut in stem.tree.cuts {
    invariant @piled_logs() == (old self).piled_logs() + sound_logs(stem, at)
    invariant @piled_logs() + @left_out.size == (old self).piled_logs() + (old @left_out).size + at

    match judge(stem, trunk, at, mill) {
      :left_out(fault) =>
        @left_out.push(LeftOut { tree: stem.id(), site: stem.site, at, cut, fault })
      :counted(dimensions, grade) => {
        edit pile = @piles.get_or_insert(PileId { landing: stem.landing, grade }, Pile {})
        pile.logs += 1
        pile.volume += dimensions.volume
      }
    }
  }
}

// All the loads but the last are full.
pub data Loads { count: Int, last: Volume }

pub fn Pile.loads(self, capacity: Load) -> Loads {
  // Nothing is left behind, no truck is overloaded, and none goes empty.
  claim if @volume == 0 {
    result.count == 0 and result.last == 0
  } else {
    result.count >= 1
      and (result.count - 1) * capacity.units + result.last == @volume
      and 0 < result.last <= capacity.units
  }

  if @volume == 0 { return Loads { count: 0, last: 0 } }
  earlier_loads = (@volume - 1) / capacity.units
  Loads { count: earlier_loads + 1, last: @volume - earlier_loads * capacity.units }
}
