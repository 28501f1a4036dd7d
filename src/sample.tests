import ./fixtures { harvest_of }
import ./mill
import ./pickups { Pickups }
import ./tally

type FewTrees = Int where 10 <= it <= 60

test "any sample has repeats and both kinds of fault, and each tree is counted once" (
  tree_count: FewTrees,
  seed: Int,
) {
  [(_, early), (_, late), (_, table)] = files(tree_count, seed) else panic("there are three files")
  decoded = [stem_file.decode(early), stem_file.decode(late)]
  copies = decoded.sum(file => file.sites.sum(site => site.trees.size))
  merged = harvest_of(decoded)
  counted = tally.count(merged, mill.parse(table.utf8_lossy()), Pickups.new())
  expect copies > tree_count
  expect merged.entries.size == tree_count
  expect counted.revised.is_empty()
  expect counted.left_out.map(log => log.fault) == [:overlaps(1), :overlaps(0), :beyond_trunk]
}
