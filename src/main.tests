// What the tests in end_to_end/ share. They run the real main on a simulated machine.
import server/scenarios { CommandResult }

// Runs the scene on a machine whose one file, r.rules, has this source.
pub fn with_rules(source: [u8], scene: fn()) {
  files: [(Str, [u8])] = [("r.rules", source)]
  scenarios.run(main, autostart: false, files: files, scene)
}

pub fn refusal(message: Str) -> CommandResult {
  CommandResult { exit_code: 2, stderr: "{message}\n" }
}

pub fn verdict_lines(result: CommandResult) -> List<Text> {
  lines = result.stdout.lines().filter(line => not line.is_empty() and not line.starts_with(" "))
  lines.map(line => "{line}")
}

// Rules with no operation, to which a test adds some of the three below, or its own.
pub const homes = """
  kind Address
  relation resides(person: Person, address: Address)
  condition one_home: all p: Person | at most 1 a: Address | resides(p, a)

  """

// Both are clean, and `evict` takes two people.
pub const departures = """
  operation leave(p: Person) \{ remove resides(p, _) }
  operation evict(a, b: Person) \{ require a != b remove resides(b, _) }

  """

// Breaks `one_home` if there are two addresses.
pub const careless_move = "operation move(p: Person, to: Address) \{ add resides(p, to) }\n"

// Is clean, but changes nothing unless there are two addresses.
pub const careful_move = """
  operation move(p: Person, to: Address) \{
    require resides(p, _)
    remove resides(p, _)
    add resides(p, to)
  }

  """

// No valid world has more people than codes, and `appoint` breaks `three_wards` with four people.
pub const coded_wards = """
  kind Code
  relation has_code(person: Person, code: Code)
  relation guardian(guardian, ward: Person)
  condition one_code: all p: Person | exactly 1 c: Code | has_code(p, c)
  condition own_code: all c: Code | at most 1 p: Person | has_code(p, c)
  condition three_wards: all g: Person | at most 3 w: Person | guardian(g, w)
  operation appoint(g, w: Person) \{ add guardian(g, w) }
  """
