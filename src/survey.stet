// Gathers what was found in the scripts: the calls to try, their places, and what can't be checked.
import ./calls { Sighting }
import ./glibc { Command }
import ./lists { distinct_in_order }
import ./meanings
import ./options { Table }
import ./variables

// A file's name needn't be UTF-8. There are no sightings if it can't be read.
pub data Script { file: List<u8>, sightings: List<(Size, Sighting)>? }

pub data Place { file: List<u8>, line: Size }
pub Place is Ordered
pub const whole_file = 0  // This stands in for a line.

pub type Survey {
  pub readonly scripts_read: Size,
  pub readonly calls_checked: Size,
  pub readonly places: Map<Command, List<Place>>,
  pub readonly unchecked: List<(Place, Text)>,
}

pub fn Survey.new(old_table: Table, scripts: [Script]) -> Survey {
  claim if succeeds {
    meanings.interpret never failed and meanings.outcomes never failed
  }

  // All that's in the scripts is gathered, each with its own file and line, and nothing else is.
  claim if succeeds {
    any gather(given, _, _) returned made { made == result and are_placed(scripts, given) }
  }

  all = scripts.flat_map(script => script.placed())
  hidden = variables.that_may_hide_options(old_table, calls_in(all))
  gather(all, hidden, scripts.count(script => script.sightings is not none))
}

fn calls_in(all: [(Place, Sighting)]) -> List<read Command> {
  var commands = List<read Command>()
  for (_, sighting) in all {
    if sighting is :call(command) { commands.push(command) }
  }

  commands
}

spec fn are_placed(scripts: [Script], all: [(Place, Sighting)]) -> Bool {
  every place: Place, sighting: Sighting {
    all.has((place, sighting)) == any script in scripts { script.has(place, sighting) }
  }
}

spec fn Script.has(self, place: Place, sighting: Sighting) -> Bool {
  place.file == @file and match @sightings {
    some(all) => all.has((place.line, sighting))
    none => place.line == whole_file and sighting is :unchecked(:unreadable_script)
  }
}

pub spec fn Survey.has_call(self, command: Command, place: Place) -> Bool {
  @places.get(command) is some(its) and its.has(place)
}

fn gather(all: [(Place, Sighting)], hidden: Set<Command>, scripts_read: Size) -> Survey {
  // Nothing that was found goes missing: it's to be tried, or its place is listed as not checked.
  claim every (place, sighting) in all {
    (sighting is :call(command) and result.has_call(command, place))
      or any (listed, _) in result.unchecked { listed == place }
  }

  // A call's places are exactly where it was found.
  claim every command: Command, place: Place {
    result.has_call(command, place)
      == (all.has((place, :call(command))) and not hidden.has(command))
  }

  claim every _, its in result.places { not its.is_empty() }
  claim result.unchecked.strictly_sorted((a, b) => a < b)

  var places = Map<Command, List<Place>>(), unchecked = List<(Place, Text)>(), calls_checked = 0
  for (place, sighting) in all {
    match sighting {
      :call(command) if not hidden.has(command) => {
        places.get_or_insert(command, []).push(place)
        calls_checked += 1
      }
      :call(_) => unchecked.push((place, calls.Reason.variable.message))
      :unchecked(reason) => unchecked.push((place, reason.message))
    }
  }

  Survey { scripts_read, calls_checked, places, unchecked: distinct_in_order(unchecked) }
}

// Returns the commands to try, which are `listed` and the calls.
pub fn Survey.commands_with(self, listed: [Command]) -> List<Command> {
  claim result.strictly_sorted((a, b) => a < b)
  claim every command: Command {
    result.has(command) == (listed.has(command) or @places.has(command))
  }

  distinct_in_order(listed + @places.keys())
}

pub fn Survey.places_of(self, commands: [Command]) -> List<Place> {
  claim result.strictly_sorted((a, b) => a < b)
  claim every place: Place {
    result.has(place) == any command in commands { @has_call(command, place) }
  }

  distinct_in_order(commands.flat_map(command => @places.get(command) else []))
}

fn Script.placed(self) -> List<(Place, Sighting)> {
  claim every place: Place, sighting: Sighting {
    result.has((place, sighting)) == @has(place, sighting)
  }

  all = @sightings else [(whole_file, Sighting.unchecked(:unreadable_script))]
  all.map(((line, sighting)) => (Place { file: @file, line }, sighting))
}
