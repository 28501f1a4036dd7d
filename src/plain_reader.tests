// A slow reader that's written from FORMAT.md, and shares no code with the real one.
import ./stems { Calibration, Cut, Name, PerMille, Reading, Scale, Site, Species, StemFile, Tree }

// Returns none for a file that FORMAT.md doesn't allow.
pub fn read(bytes: [u8]) -> StemFile? {
  if bytes.size < 4 { return none }
  var input = Input { rest: bytes[..bytes.size - 4] }, trailer = Input { rest: bytes.last_items(4) }
  if trailer.number(4) != checksum(input.rest) or not input.rest.starts_with("STEM\u{1}") {
    return none
  }

  input.rest = input.rest[5..]
  (machine, saved) = (u32(try input.number(4)), u32(try input.number(4)))
  var file = StemFile { machine, saved, calibrations: [], sites: [] }
  while input.number(1) is some(tag) {
    match u8(tag) {
      'C' => file.calibrations.push(try input.calibration())
      'S' => file.sites.push(try input.site())
      else => return none
    }
  }

  file
}

fn checksum(bytes: [u8]) -> Int {
  var sum = 0xffff_ffff
  for byte in bytes {
    sum ^= byte
    for _ in 0..8 {
      sum = if sum % 2 == 1 { (sum / 2) ^ 0xedb8_8320 } else { sum / 2 }
    }
  }

  sum ^ 0xffff_ffff
}

type Input { rest: [u8] }

fn Input.number(edit self, size: Size) -> Int? {
  var number = 0
  for byte in reverse try @rest.slice(0, size) { number = number * 256 + byte }
  @rest = @rest[size..]
  number
}

// A varint has at most ten bytes.
fn Input.varint(edit self) -> i128? {
  var number: i128 = 0, place: i128 = 1
  for _ in 0..10 {
    byte = try @number(1)
    number += place * (byte % 128)
    place *= 128
    if byte < 128 { return number }
  }

  none
}

fn Input.name(edit self) -> Name? {
  var bytes = List<u8>()
  for _ in 0..try @number(1) { bytes.push(u8(try @number(1))) }
  Name.of(try bytes.into_text())
}

fn Input.calibration(edit self) -> Calibration? {
  (at, diameter, length) = (try @number(4), try @number(2), try @number(2))
  if not (500 <= diameter <= 1500 and 500 <= length <= 1500) { return none }
  Calibration {
    at: u32(at),
    scale: Scale { diameter: PerMille(diameter), length: PerMille(length) },
  }
}

fn Input.site(edit self) -> Site? {
  var site = Site { name: try @name(), landing: try @name(), trees: [] }
  count = try @varint()
  while site.trees.size < count { site.trees.push(try @tree()) }
  site
}

fn Input.tree(edit self) -> Tree? {
  (number, measured) = (u32(try @number(4)), u32(try @number(4)))
  species = try [Species.pine, :spruce, :birch, :aspen, :other].get(try @number(1))

  var readings = List<Reading>(), diameter: i128 = 0
  for _ in 0..try @number(2) {
    step = try @varint()
    diameter += if step % 2 == 0 { step / 2 } else { -(step + 1) / 2 }
    if not (1 <= diameter <= 4000) { return none }
    readings.push(Reading(diameter))
  }

  if not (1 <= readings.size <= 1001) { return none }

  var cuts = List<Cut>()
  for _ in 0..try @number(1) {
    cuts.push(Cut { start: u16(try @number(2)), end: u16(try @number(2)) })
  }

  Tree { number, measured, species, readings, cuts }
}
