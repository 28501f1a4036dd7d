import ./fixtures { emptying, pickup, pickups_of, saw_pile }

test "a waybill is held once, and each hauler has its own numbers" {
  var held = Pickups.new()
  for hauler in ["berg", "Berg", "berg"] {
    expect held.add(Waybill { hauler, number: "1" }, pickup(10, 40))
  }

  expect held.by_waybill.keys().map(waybill => waybill.hauler) == ["berg", "Berg"]
}

test "a repeat that differs in any value is refused, and changes nothing" {
  (waybill, first) = (Waybill { hauler: "berg", number: "1" }, pickup(10, 40))
  changed = each(
    pickup(11, 40),
    pickup(10, 41),
    emptying(10, 40),
    Pickup { ..first, pile: PileName { landing: "Bridge ", grade: "saw" } },
    Pickup { ..first, pile: PileName { landing: "Bridge", grade: none } },
  )

  var held = Pickups.new()
  expect held.add(waybill, first)
  expect not held.add(waybill, changed)
  expect held.by_waybill.values() == [first]
  expect held.last_emptied(saw_pile) is none
}

test "a pile's latest emptying goes by time, and not by the order of the rows" {
  held = pickups_of([emptying(10, 1), emptying(30, 1), emptying(20, 1), pickup(40, 1)])
  expect held.last_emptied(saw_pile) == 30
  expect held.last_emptied(PileName { ..saw_pile, landing: "Gate" }) is none
}
