import codec
import ./plain_reader

// The example in FORMAT.md, without its checksum.
const example_hex = """
  53 54 45 4d 01  07 00 00 00  e8 03 00 00
  43  64 00 00 00  fc 03  e8 03
  53  01 41  01 4c  01
  05 00 00 00  c8 00 00 00  01
  03 00  d8 04  03  02
  01  00 00  14 00
  """

fn example_contents() -> List<u8> {
  codec.from_hex(example_hex.words().list().join("")) else panic("that's hex")
}

fn with_checksum(take contents: List<u8>) -> List<u8> {
  contents.put_le32(crc.crc32(0, contents))
  contents
}

// Changes some of the example's bytes, as a faulty writer would, so that the checksum is right.
fn rewritten(at: Size, bytes: [u8]) -> List<u8> {
  var contents = example_contents()
  contents[at..at + bytes.size].copy_from(bytes)
  with_checksum(contents)
}

test "the example in FORMAT.md is read and written byte for byte" {
  tree = Tree {
    number: 5,
    measured: 200,
    species: :spruce,
    readings: [300, 298, 299],
    cuts: [Cut { start: 0, end: 20 }],
  }

  file = StemFile {
    machine: 7,
    saved: 1000,
    calibrations: [Calibration { at: 100, scale: Scale { diameter: 1020, length: 1000 } }],
    sites: [Site { name: "A", landing: "L", trees: [tree] }],
  }

  expect decode(with_checksum(example_contents())) == file
  expect encode(file) == with_checksum(example_contents())
}

test "what's written reads back the same" (file: StemFile) { expect decode(encode(file)) == file }

test "the largest tree reads back the same" {
  readings = List.filled_by(1001, i => Reading(if i % 2 == 0 { 4000 } else { 1 }))
  cuts = List.filled(255, Cut { start: 65535, end: 65535 })
  tree = Tree { number: 0xffff_ffff, measured: 0xffff_ffff, species: :other, readings, cuts }
  site = Site { name: "n".repeat(255), landing: "Åsen", trees: [tree] }
  file = StemFile { machine: 0, saved: 0, calibrations: [], sites: [site] }
  expect decode(encode(file)) == file
}

test "a file that's cut short anywhere is refused" {
  bytes = with_checksum(example_contents())
  expect decode(bytes[..each(0..bytes.size)]) fails
}

test "a file with any bit changed is refused" {
  var bytes = with_checksum(example_contents())
  at = each(0..bytes.size)
  bytes[at] ^= u8(1 << each(0..8))
  expect decode(bytes) fails
}

test "each kind of damage is named" {
  expect decode("grade,species") fails :not_a_stem_file
  expect decode(rewritten(4, [2])) fails :unknown_version
  expect decode(example_contents()) fails :wrong_checksum
  expect decode(rewritten(13, ['X'])) fails :unknown_record
  expect decode(rewritten(18, [0xf3, 0x01])) fails :bad_scale
  expect decode(rewritten(20, [0xdd, 0x05])) fails :bad_scale
  expect decode(rewritten(23, [0])) fails :bad_name
  expect decode(rewritten(26, [0xff])) fails :bad_name
  expect decode(rewritten(27, [2])) fails :broken_record
  expect decode(rewritten(36, [5])) fails :bad_species
  expect decode(rewritten(37, [0, 0])) fails :bad_reading_count
  expect decode(rewritten(37, [0xea, 0x03])) fails :bad_reading_count
  expect decode(rewritten(39, [0xc2, 0x3e])) fails :bad_diameter
  expect decode(rewritten(41, [0xd7, 0x04])) fails :bad_diameter
}

// The checksum is right, as it would be from a faulty writer, so only the records can be refused.
fn expect_plain_reading(contents: [u8]) {
  bytes = with_checksum(copy contents)
  decoded: StemFile? = decode(bytes) catch _ { none }
  expect decoded == plain_reader.read(bytes)
}

test "any records under a right checksum are read as FORMAT.md says, or refused" (rest: List<u8>) {
  // The drawn bytes begin at the header, a record, a site's name, a tree, a diameter or a log.
  expect_plain_reading(example_contents()[..each(5, 13, 23, 28, 39, 44)] + rest)
}

test "so is the example with any one byte changed, or with its end cut off" {
  var contents = example_contents()
  at = each(0..contents.size)
  expect_plain_reading(contents[..at])
  for value in 0..256 {
    contents[at] = u8(value)
    expect_plain_reading(contents)
  }
}

type Slip = change(at: u16, to: u8) | insert(at: u16, byte: u8) | drop(at: u16) | stop(at: u16)
type Slips = List<Slip> where it.size <= 3

test "so is any file with a few slips in it" (file: StemFile, slips: Slips) {
  var contents = encode(file)
  contents.truncate(contents.size - 4)
  for slip in slips {
    // Positions count back from the end, so that small numbers reach the trees and not the header.
    last = contents.size - 1
    if last < 0 { break }
    match slip {
      :change(at, to) => contents[last - at % contents.size] = to
      :insert(at, byte) => contents.insert(last + 1 - at % contents.size, byte)
      :drop(at) => _ = contents.remove(last - at % contents.size)
      :stop(at) => contents.truncate(last - at % contents.size)
    }
  }

  expect_plain_reading(contents)
}

test "a number that's too large for its field is refused, and doesn't wrap around" {
  example = example_contents()
  largest = List.filled(8, u8(0xff)) + [0xff, 0x01]
  expect decode(with_checksum(example[..27] + largest + example[28..])) fails :broken_record

  // The second diameter is 2^63 - 1 more than the first, and then 65536 more.
  step: List<u8> = each([0xfe] + largest[1..], [0x80, 0x80, 0x08])
  expect decode(with_checksum(example[..41] + step + example[42..])) fails :bad_diameter
}
