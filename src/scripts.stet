// Reads the scripts that the command line names.
import cli
import io
import system
import ./calls
import ./survey { Script }

// Fails if one of the paths itself can't be opened.
pub fn read_all(paths: [cli.File], tool: Str) -> List<Script> {
  var distinct = paths.sorted_by(path => path.text())
  distinct.dedup_by(path => path.text())
  distinct.map(path => script_of(path.text(), io.read(path.path()), tool))
}

fn script_of(name: Str, contents: [u8], tool: Str) -> Script {
  sightings = if contents.utf8() is some(text) { calls.find(text, tool) } else { none }
  Script { file: system.raw_name_bytes(name), sightings }
}
