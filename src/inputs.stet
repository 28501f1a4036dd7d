// Reads the files that a command names: the mill's table, the lists of pickups and the stem files.
// One that can't be used is refused as bad input, with its name in the message.
import cli
import io
import ./csv_input { BadCsv }
import ./failure { Failure }
import ./harvest { Harvest, mentions_in }
import ./mill { Mill }
import ./pickup_list
import ./pickups { Pickup, Pickups, Waybill }
import ./stem_file
import ./stems { Calibration, MachineId }

fn refusal(file: cli.File, reason: Str) -> Failure { :bad_input("{file.text()}: {reason}") }

pub fn read_mill(file: cli.File) -> Mill {
  // The table is what was parsed from the whole of this file, and no refusal is passed over.
  claim if succeeds {
    last io.read_text(path, _) returned whole
      and path == file.path()
      and last mill.parse(parsed) returned table
      and parsed == whole
      and table == result
  }

  claim if succeeds { io.read_text never failed and mill.parse never failed }

  text = io.read_text(file.path()) catch e { fail Failure.bad_input(e.unquoted()) }
  mill.parse(text) catch e { fail refusal(file, e.message) }
}

spec fn lists(rows: [pickup_list.Row], waybill: Waybill, pickup: Pickup) -> Bool {
  any row in rows { row.waybill.unpadded() == waybill and row.pickup == pickup }
}

spec fn was_listed(waybill: Waybill, pickup: Pickup) -> Bool {
  any pickup_list.parse returned rows { lists(rows, waybill, pickup) }
}

pub fn read_pickups(files: [cli.File]) -> Pickups {
  // Each file is read and parsed in turn.
  claim before io.read(path, _) {
    io.read.calls.size < files.size and path == files[io.read.calls.size].path()
  }

  claim before pickup_list.parse(bytes) {
    last io.read returned read
      and read == bytes
      and io.read.calls.size == pickup_list.parse.calls.size + 1
  }

  claim if succeeds { pickup_list.parse.calls.size == files.size }
  claim if succeeds { io.read never failed and pickup_list.parse never failed }

  // What's held depends only on which rows there are, and not on their order or their repeats.
  claim if succeeds {
    every waybill: Waybill, pickup: Pickup {
      (result.by_waybill.get(waybill) == pickup) == was_listed(waybill, pickup)
    }
  }

  var merged = Pickups.new()
  for file in files {
    bytes = io.read(file.path()) catch e { fail Failure.bad_input(e.unquoted()) }
    rows = pickup_list.parse(bytes) catch e { fail refusal(file, e.message) }
    spec earlier = merged.by_waybill
    for done, row in rows {
      invariant every waybill: Waybill, pickup: Pickup {
        (merged.by_waybill.get(waybill) == pickup)
          == (earlier.get(waybill) == pickup or lists(rows[..done], waybill, pickup))
      }

      if not merged.add(row.waybill, row.pickup) {
        waybill = "waybill {row.waybill.number} of {row.waybill.hauler}"
        reason = "an earlier row gives {waybill} other values"
        fail refusal(file, BadCsv.on_line(row.line, reason).message)
      }
    }
  }

  merged
}

pub fn read_harvest(files: [cli.File]) -> Harvest {
  // Each file is read and decoded in turn, and the harvest is made of just what they have.
  claim before io.read(path, _) {
    io.read.calls.size < files.size and path == files[io.read.calls.size].path()
  }

  claim before stem_file.decode(bytes) {
    last io.read returned read
      and read == bytes
      and io.read.calls.size == stem_file.decode.calls.size + 1
  }

  claim if succeeds { stem_file.decode.calls.size == files.size }
  claim if succeeds {
    result.mentions == stem_file.decode.calls.flat_map(call => if call.result is some(file) {
      mentions_in(file)
    } else {
      []
    })
  }

  claim if succeeds {
    every machine: MachineId, made: Calibration {
      result.knows(machine, made) == any stem_file.decode returned file {
        file.machine == machine and file.calibrations.has(made)
      }
    }
  }

  var merged = Harvest.new()
  for file in files {
    bytes = io.read(file.path()) catch e { fail Failure.bad_input(e.unquoted()) }
    decoded = stem_file.decode(bytes) catch e { fail refusal(file, e.message) }
    merged.add_file(decoded) catch e {
      reason = "machine {e.machine} has two different calibrations at {stems.time_text(e.at)}"
      fail refusal(file, reason)
    }
  }

  merged
}
