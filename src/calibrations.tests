import ./fixtures { calibration }

test "a calibration starts to apply in the second after it's made, whatever order they come in" {
  var history = History.new()
  expect history.in_force(500) is none
  expect history.add(calibration(200, 990))
  expect history.add(calibration(0xffff_ffff, 1500))
  expect history.add(calibration(100, 1020))

  expect history.in_force(0) is none
  expect history.in_force(100) is none
  expect history.in_force(101) == calibration(100, 1020)
  expect history.in_force(200) == calibration(100, 1020)
  expect history.in_force(201) == calibration(200, 990)
  expect history.in_force(0xffff_ffff) == calibration(200, 990)
}

test "a repeat is kept once, and a contradiction is refused" {
  var history = History.new()
  expect history.add(calibration(100, 1020))
  expect history.add(calibration(100, 1020))
  expect not history.add(calibration(100, 1021))
  expect history.scales.pairs().list() == [(100, calibration(100, 1020).scale)]
}
