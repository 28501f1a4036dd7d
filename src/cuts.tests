import ./fixtures { cut }

// The trunk is 10 m long.
fn faults(cuts: [Cut]) -> List<Fault?> { List.filled_by(cuts.size, at => fault(cuts, at, 1000)) }

test "logs may meet, leave gaps, come in any order and end at the last diameter" {
  expect faults([cut(700, 1000), cut(0, 300), cut(300, 650)]) == [none, none, none]
}

test "both of two overlapping logs are at fault, and their neighbor isn't" {
  expect faults([cut(0, 301), cut(300, 600), cut(600, 900)]) == [:overlaps(1), :overlaps(0), none]
  expect faults([cut(0, 300), cut(0, 300)]) == [:overlaps(1), :overlaps(0)]
  expect faults([cut(0, 900), cut(100, 200), cut(500, 600)])
    == [:overlaps(1), :overlaps(0), :overlaps(0)]
}

test "a log that runs beyond the trunk still spoils one that it overlaps" {
  expect faults([cut(0, 500), cut(500, 1001)]) == [none, :beyond_trunk]
  expect faults([cut(0, 500), cut(499, 1001)]) == [:overlaps(1), :beyond_trunk]
}

test "a log with no length spoils no other" {
  expect faults([cut(0, 500), cut(200, 200), cut(400, 100)]) == [none, :no_length, :no_length]
}
