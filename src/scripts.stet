// Reads the scripts that the command line names, and those in its folders.
import cli
import io
import system
import ./calls
import ./programs { without_folder }
import ./survey { Script }

// Returns one script for each name. Fails if one of the paths itself can't be opened.
pub fn read_all(paths: [cli.File], tool: Str) -> List<Script> {
  // Folders come last, so that a file which can't be opened is refused even if it's in one.
  var by_name = Map<Text, Script>(), folders = List<cli.File>()
  for path in paths.sorted_by(given => given.text()) {
    if io.stat(path.path())?.kind is some(:folder) {
      folders.push(path)
    } else if not by_name.has(path.text()) {
      by_name[path.text()] = script_of(path.text(), io.read(path.path()), tool)
    }
  }

  for path in folders { search(path, tool, edit by_name) }
  by_name.values()
}

fn search(path: cli.File, tool: Str, edit by_name: Map<Text, Script>) {
  var top = path.text()
  while top.strip_suffix("/") is some(shorter) { top = shorter }

  folder = io.Folder.open_to_read(path.path())
  entries = folder.walk(enter: _ => true, on_failure: (below, _) => {
    by_name["{top}/{below}"] = unreadable("{top}/{below}")
  })

  for entry in entries {
    name = "{top}/{entry.name}"
    if entry.stat.kind is not :file or by_name.has(name) { continue }

    contents = read_if_script(folder, entry.name) catch _ {
      by_name[name] = unreadable(name)
      continue
    }

    if contents is some(bytes) { by_name[name] = script_of(name, bytes, tool) }
  }
}

// Only the start of any other file is read, since it may be huge.
fn read_if_script(folder: io.Folder, name: Str) -> List<u8>? {
  file = folder.open(name)
  if not name.ends_with(".sh") {
    start = try file.read_exact(0, "#!sh".size)
    if not (start.starts_with("#!") or start.starts_with("\u{feff}#")) { return none }

    var reader = folder.open(name).into_reader()
    if not runs_shell((try reader.read_line()).utf8_lossy()) { return none }
  }

  file.read_all()
}

fn runs_shell(first_line: Str) -> Bool {
  words = (first_line.strip_prefix("#!") else return false).words().list()
  first = words.first() else return false
  program = if without_folder(first) == "env" { program_after_env(words[1..]) } else { first }
  program is some(name) and without_folder(name) is "sh" | "bash" | "dash"
}

fn program_after_env(words: [Str]) -> Str? {
  var is_value = false
  for written in words {
    word = written.trim_prefix("-S").trim_prefix("--split-string=")
    if not (is_value or word.is_empty() or word.starts_with("-") or word.has('=')) { return word }
    is_value = word is "-u" | "--unset" | "-C" | "--chdir"
  }

  none
}

fn unreadable(name: Str) -> Script {
  Script { file: system.raw_name_bytes(name), sightings: none }
}

fn script_of(name: Str, contents: [u8], tool: Str) -> Script {
  sightings = if contents.utf8() is some(text) { calls.find(text, tool) } else { none }
  Script { file: system.raw_name_bytes(name), sightings }
}
