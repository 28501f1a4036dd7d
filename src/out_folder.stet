// Saves files in the --out folder, which is the only place where the program writes.
//
// The haulers' files are saved only if two checks find no reason to refuse. `check_replaced` looks
// at each path that would be saved to, for anything that would be lost. `check_kept` looks at each
// path that would stay, for an old hauler's file that would go on sending trucks.
import cli
import io
import unicode
import ./failure { Failure }
import ./haulers { HaulerFile }

fn path_in(folder: Path, name: Str) -> Path { "{folder}/{name}" }
fn path_of(file: HaulerFile, folder: Path) -> Path { path_in(folder, file.name()) }

pub fn save_hauler_files(folder: Path, files: [HaulerFile], inputs: [cli.File]) {
  // Each file is saved under its own name, and nothing else is written.
  claim before io.save(path, contents, _) {
    any file in files {
      path == path_of(file, folder) and contents == file.contents()
    }
  }

  claim if succeeds {
    every file in files {
      any io.save(path, contents, _) returned _ {
        path == path_of(file, folder) and contents == file.contents()
      }
    }
  }

  // No file is saved until it has been found to be none of the inputs.
  claim before io.save(path, _, _) { found_no_input(path, inputs) }

  // Nor until the folder has been locked, and then found to have nothing to lose or left over.
  claim before check_replaced(_, _, _) { io.Folder.lock returned _ }
  claim before check_kept(_, _) { io.Folder.lock returned _ }
  claim before io.save(_, _, _) {
    (every file in files { found_nothing_to_lose(path_of(file, folder)) })
      and last check_kept(checked, written) returned refusals
      and refusals.is_empty()
      and checked == folder
      and written == files
  }

  claim if fails Failure(_) { io.save never called }
  claim never uses files except [
    files.read,
    io.make_folders,
    io.Folder.open_to_edit,
    io.Folder.lock,
    io.save,
  ]

  io.make_folders(folder)

  // Without this, two runs at once could leave the haulers with files from different tallies, or
  // each miss the files that the other leaves over.
  _lock = io.Folder.open_to_edit(folder).lock()
  refusals = check_replaced(folder, files, inputs) + check_kept(folder, files)
  if not refusals.is_empty() { fail Failure.bad_input(refusals.join("; ")) }
  for file in files { io.save(path_of(file, folder), file.contents()) }
}

// The system has said that the path is none of these inputs.
spec fn found_no_input(path: Path, inputs: [cli.File]) -> Bool {
  every input in inputs {
    any io.is_same_file(a, b) returned false { a == path and b == input.path() }
  }
}

// The path had nothing at it, or an ordinary file that may be replaced.
spec fn found_nothing_to_lose(path: Path) -> Bool {
  any io.stat_no_follow(seen) returned found {
    seen == path
      and if found is some(stat) {
        stat.kind == :file and any may_replace(checked) returned true { checked == path }
      }
  }
}

// Returns a refusal for each thing that saving these files would replace, but mustn't.
fn check_replaced(folder: Path, files: [HaulerFile], inputs: [cli.File]) -> List<Text> {
  claim if result.is_empty() {
    every file in files {
      found_no_input(path_of(file, folder), inputs) and found_nothing_to_lose(path_of(file, folder))
    }
  }

  var refusals = List<Text>()
  for file in files {
    obstacle = obstacle_at(path_of(file, folder), inputs) catch e { some(e.unquoted()) }
    if obstacle is some(reason) { refusals.push("{reason}, so move or remove it") }
  }

  refusals
}

// Returns what's in the way of saving a hauler's file here, if anything is.
fn obstacle_at(path: Path, inputs: [cli.File]) -> Text? {
  claim if succeeds and result is none {
    found_no_input(path, inputs) and found_nothing_to_lose(path)
  }

  found = io.stat_no_follow(path)
  if found is some(stat) and stat.kind != :file {
    return "{path.display()}: it isn't an ordinary file"
  }

  for input in inputs {
    if io.is_same_file(path, input.path()) {
      return "{input.text()}: a hauler's file would overwrite this input"
    }
  }

  if found is none or may_replace(path) { return none }
  "{path.display()}: it isn't a hauler's file"
}

// Only an empty file or a hauler's file may be replaced.
fn may_replace(path: Path) -> Bool {
  claim never uses files except [files.read]
  claim every contents: List<u8> {
    if succeeds and io.holds(path.display(), contents) {
      result == (contents.is_empty() or haulers.begins_with_header(contents))
    }
  }

  start = read_start(io.open(path))
  start.is_empty() or haulers.after_header(start) is not none
}

spec fn found_no_piles(path: Path) -> Bool {
  any has_piles(checked) returned false { checked == path }
}

// Returns refusals for the other files that would still list piles once these have been saved, and
// for any that can't be read to find out.
fn check_kept(folder: Path, files: [HaulerFile]) -> List<Text> {
  claim if result.is_empty() {
    last names_kept(listed, written) returned kept
      and listed == folder
      and written == files
      and every name in kept {
        if name.ends_with(".csv") { found_no_piles(path_in(folder, name)) }
      }
  }

  names = names_kept(folder, files) catch e { return [e.unquoted()] }
  var left_over = List<Text>(), refusals = List<Text>()
  for done, name in names {
    invariant if left_over.is_empty() and refusals.is_empty() {
      every earlier in names[..done] {
        if earlier.ends_with(".csv") { found_no_piles(path_in(folder, earlier)) }
      }
    }

    if not name.ends_with(".csv") { continue }
    is_left_over = has_piles(path_in(folder, name)) catch e {
      refusals.push("can't tell whether a file is left over: {e.unquoted()}")
      continue
    }

    if is_left_over { left_over.push(name) }
  }

  if not left_over.is_empty() {
    advice = "haulers' files are left over in the --out folder, so move or remove them"
    refusals.push("{advice}: {left_over.join(", ")}")
  }

  refusals
}

// One of these files is saved under this name, or under one that the disk takes for it.
spec fn is_replaced(folder: Path, name: Str, files: [HaulerFile]) -> Bool {
  any file in files {
    file.name() == name or any io.is_same_file(a, b) returned true {
      a == path_in(folder, name) and b == path_of(file, folder)
    }
  }
}

// Returns the names in the folder that saving these files wouldn't replace, in order.
fn names_kept(folder: Path, files: [HaulerFile]) -> List<Text> {
  claim if succeeds {
    last io.list_names(path) returned listed
      and path == folder
      and every name in listed { result.has(name) or is_replaced(folder, name, files) }
  }

  names = io.list_names(folder)
  written = Set.of(files.map(file => file.name()))

  // A disk that ignores case may list one of these files under another spelling.
  unlisted = written.difference(Set.of(names))
  spellings = Map.of(unlisted.keys(), name => (unicode.name_key(name), name))
  var kept = List<Text>()
  for done, name in names {
    invariant every earlier in names[..done] {
      kept.has(earlier) or is_replaced(folder, earlier, files)
    }

    is_respelled = spellings.get(unicode.name_key(name)) is some(spelling)
      and io.is_same_file(path_in(folder, name), path_in(folder, spelling))
    if not written.has(name) and not is_respelled { kept.push(name) }
  }

  kept
}

// Whether the path leads to a hauler's file that lists any pile.
fn has_piles(path: Path) -> Bool {
  if io.stat(path) is some(stat) and stat.kind != :file { return false }

  file = io.open(path)
  haulers.after_header(read_start(file)) is not none and haulers.lists_piles(file.read_all())
}

// Reads enough to tell a hauler's file by. Any other file may be huge.
fn read_start(file: io.File) -> List<u8> {
  file.read_exact(0, min(file.size(), haulers.max_header_bytes)) else fail file.error(:changed)
}

// This never replaces a file, since the folder may have a real mill.csv.
pub fn save_sample(folder: Path, files: [(Text, List<u8>)]) {
  claim never uses files except [files.read, io.make_folders, io.save_new]

  for (name, _) in files {
    path = path_in(folder, name)
    if io.exists(path) { fail io.error(path, :exists) }
  }

  io.make_folders(folder)
  for (name, contents) in files { io.save_new(path_in(folder, name), contents) }
}
