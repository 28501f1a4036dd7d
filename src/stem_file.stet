// Reads and writes the harvester's binary file, which FORMAT.md describes.
must not panic

import crc
import cursor { Cursor }
import leb128
import ./stems { Calibration, Cut, Cuts, Name, PerMille, Reading, Readings, Scale, Site, Species }
import ./stems { StemFile, Tree }

const magic = "STEM"
const version: u8 = 1
const checksum_size = 4
const calibration_tag: u8 = 'C'
const site_tag: u8 = 'S'

pub table Damage    | message: Str {
  not_a_stem_file   | "it isn't a stem file"
  unknown_version   | "it's in a version of the format that this program can't read"
  wrong_checksum    | "it's damaged or incomplete: its checksum is wrong"
  broken_record     | "a record is cut short or malformed"
  unknown_record    | "a record is of an unknown kind"
  bad_name          | "a site's or a landing's name is empty or isn't UTF-8"
  bad_scale         | "a calibration is outside 500 to 1500 per mille"
  bad_species       | "a tree is of an unknown species"
  bad_reading_count | "a tree doesn't have 1 to 1001 diameters"
  bad_diameter      | "a diameter is outside 1 to 4000 mm"
}

pub fn decode(bytes: [u8]) -> StemFile {
  claim never panics

  // A file is only accepted if its last four bytes are the checksum of all the others.
  claim if succeeds {
    bytes.size >= 4 and bytes.le32(bytes.size - 4) == crc.crc32(0, bytes[..bytes.size - 4])
  }

  var input = cursor.new(checked_contents(bytes))
  read_file(edit input) catch cursor.Error(_) { fail Damage.broken_record }
}

// Returns what's between the version and the checksum.
fn checked_contents(bytes: [u8]) -> [u8] {
  if not bytes.starts_with(magic) { fail Damage.not_a_stem_file }
  start = magic.size + 1
  end = bytes.size - checksum_size
  if end < start { fail Damage.wrong_checksum }
  if bytes[magic.size] != version { fail Damage.unknown_version }
  if bytes.le32(end) != crc.crc32(0, bytes[..end]) { fail Damage.wrong_checksum }
  bytes[start..end]
}

fn read_file(edit input: Cursor) -> StemFile {
  var file = StemFile { machine: input.le32(), saved: input.le32(), calibrations: [], sites: [] }
  while not input.is_at_end() {
    match input.u8() {
      stem_file.calibration_tag => file.calibrations.push(read_calibration(edit input))
      stem_file.site_tag => file.sites.push(read_site(edit input))
      else => fail Damage.unknown_record
    }
  }

  file
}

fn read_calibration(edit input: Cursor) -> Calibration {
  at = input.le32()
  diameter = PerMille.of(input.le16()) else fail Damage.bad_scale
  length = PerMille.of(input.le16()) else fail Damage.bad_scale
  Calibration { at, scale: Scale { diameter, length } }
}

fn read_site(edit input: Cursor) -> Site {
  var site = Site { name: read_name(edit input), landing: read_name(edit input), trees: [] }
  for _ in 0..input.varint_size() { site.trees.push(read_tree(edit input)) }
  site
}

fn read_name(edit input: Cursor) -> Name {
  size = input.u8()
  text = input.bytes(size).utf8() else fail Damage.bad_name
  Name.of(text) else fail Damage.bad_name
}

fn read_tree(edit input: Cursor) -> Tree {
  number = input.le32()
  measured = input.le32()
  species = Species.all.get(input.u8()) else fail Damage.bad_species
  readings = read_readings(edit input)
  Tree { number, measured, species, readings, cuts: read_cuts(edit input) }
}

fn read_readings(edit input: Cursor) -> Readings {
  count = Int(input.le16())
  if not (1 <= count <= stems.max_readings) { fail Damage.bad_reading_count }

  var readings = List<Reading>(), previous: u16 = 0
  readings.reserve(count)
  for _ in 0..count {
    diameter = input.zigzag_varint().checked_add(previous) else fail Damage.bad_diameter
    reading = Reading.of(diameter) else fail Damage.bad_diameter
    readings.push(reading)
    previous = reading
  }

  readings
}

fn read_cuts(edit input: Cursor) -> Cuts {
  var cuts = List<Cut>()
  for _ in 0..Int(input.u8()) { cuts.push(Cut { start: input.le16(), end: input.le16() }) }
  cuts
}

pub fn encode(file: StemFile) -> List<u8> {
  claim never panics

  var out = copy magic.bytes
  out.push(version)
  out.put_le32(file.machine)
  out.put_le32(file.saved)
  for calibration in file.calibrations { write_calibration(edit out, calibration) }
  for site in file.sites { write_site(edit out, site) }
  out.put_le32(crc.crc32(0, out))
  out
}

fn write_calibration(edit out: List<u8>, calibration: Calibration) {
  out.push(calibration_tag)
  out.put_le32(calibration.at)
  out.put_le16(calibration.scale.diameter)
  out.put_le16(calibration.scale.length)
}

fn write_site(edit out: List<u8>, site: Site) {
  out.push(site_tag)
  write_name(edit out, site.name)
  write_name(edit out, site.landing)
  leb128.put(edit out, u64(site.trees.size))
  for tree in site.trees { write_tree(edit out, tree) }
}

fn write_name(edit out: List<u8>, name: Name) {
  out.push(u8(name.size))
  out.extend(name)
}

fn write_tree(edit out: List<u8>, tree: Tree) {
  out.put_le32(tree.number)
  out.put_le32(tree.measured)
  out.push(u8(Int(tree.species)))

  out.put_le16(u16(tree.readings.size))
  var previous: u16 = 0
  for reading in tree.readings {
    leb128.put_zigzag(edit out, Int(reading) - previous)
    previous = reading
  }

  out.push(u8(tree.cuts.size))
  for cut in tree.cuts {
    out.put_le16(cut.start)
    out.put_le16(cut.end)
  }
}
