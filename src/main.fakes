// Runs the whole program on a fake machine, for main.tests and the tests in end_to_end/.
import system { FakeDisk, FakeEnv, FakeLog, FakeStdout }

fn sample_files() -> FakeDisk {
  var disk = FakeDisk.new()
  disk.write_file("old", "verbose none -v --verbose\n")
  disk.write_file("new", "verbose none -v --verbose\nversion none --?\n")
  disk.write_file("bad", "# It's neither a table nor a command.\nverbose 'flag -v\n")
  disk
}

with Env = FakeEnv.new(),
  Fs, Disk, FileInfo, FileControl = sample_files(),
  Log = FakeLog.new(),
  Stdout, Console = FakeStdout.new()

pub fn flagcheck(line: Str) -> u8 {
  Env.arguments = line.words().map(word => Text(word))
  Stdout.out.clear()
  main()
}

// Runs a command line that has to be refused, and returns the explanation.
pub fn refusal(line: Str) -> Text {
  Log.lines.clear()
  expect flagcheck(line) == 2
  expect Stdout.out == ""
  [explanation] = Log.lines else panic("a refusal is explained in one line")
  explanation.strip_prefix("flagcheck: ") else panic("a refusal begins with the program's name")
}

// Replaces the sample tables with larger ones. Each has `stop-at-operand` if it's asked for.
pub fn write_tables(old_stops: Bool = false, new_stops: Bool = false) {
  lines = "verbose none -v --verbose\noutput required -o --output\ncolor optional --color\n"
  stop = "stop-at-operand\n"
  Fs.write_file("old", "{lines}{if old_stops { stop } else { "" }}")
  Fs.write_file("new", "{lines}new none --?\n{if new_stops { stop } else { "" }}")
}
