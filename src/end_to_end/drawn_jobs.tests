// Tallies of drawn inputs, which are compared with the slow model or damaged.
import server/scenarios { read_file, run_command, write_file }
import ../drawn { Job }
import ../main { with_tool }
import ../model
import ../stem_file
import ./setup { files_on_disk, left_over_advice, no_tree_refusal, refusal, save }

// Saves a drawn job's inputs, and returns the command that tallies them.
fn save_job(job: Job) -> Text {
  write_file("mill.csv", drawn.table_text(job.rows))
  for at, file in job.files { save("f{at}", file) }
  "tally {List.filled_by(job.files.size, at => "f{at}").join(" ")} --mill mill.csv --out o"
}

// Saves the trips as drawn lists, and returns the options that name them.
fn save_lists(seed: Int, trips: [drawn.Trip]) -> Text {
  var options = ""
  for at, list in drawn.lists(seed, trips) {
    write_file("p{at}", list)
    options.add(" --pickups p{at}")
  }

  options
}

fn expect_as_modeled(command: Str, job: Job, expected: model.Expected, landings: List<Text> = []) {
  result = run_command(command)
  listed = if landings.is_empty() { expected } else { expected.only_at(landings) }
  expect result.stdout.lines().map(line => line.words().list().join(" "))
    == listed.printed(job.rows)
  expect (result.exit_code, result.stderr) == (listed.exit_code(), "")
  for hauler in drawn.haulers {
    expect read_file("o/{hauler}.csv") == expected.hauler_file(hauler, job.rows)
  }
}

test "what's printed and each hauler's file are the model's" (seed: Int) with scenarios {
  with_tool(() => {
    job = drawn.job(seed)
    expect_as_modeled(save_job(job), job, model.expected_of(job.files, job.rows))
  })
}

test "pickups come off as in the model, however their lists are ordered or repeated" (
  seed: Int,
  trips_seed: Int,
  lists_seed: Int,
) with scenarios {
  with_tool(() => {
    job = drawn.job(seed)
    expected = model.with_drawn_trips(job, trips_seed)
    expect_as_modeled(save_job(job) + save_lists(lists_seed, expected.trips), job, expected)
  })
}

test "--landing narrows the report as in the model, and leaves the haulers' files whole" (
  seed: Int,
  trips_seed: Int,
) with scenarios {
  with_tool(() => {
    job = drawn.job(seed)
    expected = model.with_drawn_trips(job, trips_seed)
    whole = save_job(job) + save_lists(seed, expected.trips)
    choices: List<List<Text>> = [["Gate"], ["Bridge"], ["Gate", "Bridge", "Gate"]]
    for landings in choices {
      command = whole + landings.map(name => " --landing {name}").join("")
      unknown = Set.of(landings).keys().filter(name => not expected.tree_landings.has(name))
      if unknown.is_empty() {
        expect_as_modeled(command, job, expected, landings)
      } else {
        before = files_on_disk()
        expect run_command(command)
          == no_tree_refusal(unknown.map(name => "\"{name}\"").join(" or "))
        expect files_on_disk() == before
      }
    }
  })
}

test "a run replaces only haulers' files and leaves no piles but its own, or changes nothing" (
  seed: Int,
  later_seed: Int,
) with scenarios {
  with_tool(() => {
    for (name, contents) in drawn.folder(seed) { write_file("o/{name}", contents) }
    for job in [drawn.job(seed), drawn.job(later_seed)] {
      command = save_job(job)
      written = job.rows.map(row => "{row.hauler}.csv")
      before = files_on_disk()
      result = run_command(command)
      after = files_on_disk()

      var problems = Set.of(written).keys().filter_map(name => {
        "o/{name}: {try model.obstacle_at("o/{name}", before)}, so move or remove it"
      })

      left_over = model.files_with_piles("o", before).filter(name => not written.has(name))
      if not left_over.is_empty() { problems.push("{left_over_advice}: {left_over.join(", ")}") }
      if problems.is_empty() {
        expected = model.expected_of(job.files, job.rows)
        expect result.exit_code == expected.exit_code()
        var wanted = before
        for row in job.rows {
          text = expected.hauler_file(row.hauler, job.rows) else panic("the hauler has a row")
          wanted["o/{row.hauler}.csv"] = text.into_bytes()
        }

        expect after == wanted
      } else {
        expect after == before
        expect result == refusal(problems.join("; "))
      }
    }
  })
}

test "damage to any of the files stops the run before it prints or saves" (
  seed: Int,
  which: u8,
  position: u16,
  is_cut_short: Bool,
) with scenarios {
  with_tool(() => {
    job = drawn.job(seed)
    command = save_job(job)
    at = which % job.files.size
    var bytes = stem_file.encode(job.files[at])
    damaged_at = position % bytes.size
    if is_cut_short { bytes.truncate(damaged_at) } else { bytes[damaged_at] ^= 0x10 }
    write_file("f{at}", bytes)

    result = run_command(command)
    expect (result.exit_code, result.stdout) == (2, "")
    expect result.stderr.starts_with("stemtally: f{at}: ")
    expect drawn.haulers.all(hauler => read_file("o/{hauler}.csv") is none)
  })
}
