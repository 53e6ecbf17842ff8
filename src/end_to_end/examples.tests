// Tests the files in examples/.
import server/scenarios { run_command }
import ../main { verdict_lines, with_rules }

const registry: [u8] = embed "../../examples/registry.rules"
const drafts: [u8] = embed "../../examples/drafts.rules"
const first_example: [u8] = embed "../../examples/homes.rules"
const readme: [u8] = embed "../../README.md"

test "the example registry is clean" with scenarios {
  with_rules(registry, () => {
    result = run_command("r.rules --people 3")
    expect result.exit_code == 0
    expect verdict_lines(result).count(line => line.starts_with("CLEAN")) == 6
  })
}

test "the example registry's promises catch a birth that forgets the mother" with scenarios {
  with_rules(registry.utf8_lossy().replace("  add parent(mother, child)\n", ""), () => {
    expect verdict_lines(run_command("r.rules --people 3 --operation register_birth")) == [
      "BROKEN    register_birth breaks mother_is_recorded in a world of 2 people and 1 Address record",
    ]
  })
}

test "each faulty draft is caught at its smallest size, and the run exits with 1" with scenarios {
  with_rules(drafts, () => {
    result = run_command("r.rules")
    expect result.exit_code == 1
    expect verdict_lines(result) == [
      "BROKEN    marry breaks one_spouse in a world of 3 people",
      "CLEAN     divorce keeps all 4 conditions in every world of up to 4 people",
      "BROKEN    register_death breaks marriage_is_mutual in a world of 2 people",
      "BROKEN    appoint_guardian breaks no_guardianship_cycle in a world of 3 people",
      "BROKEN    hand_over breaks handed_over in a world of 3 people",
    ]
  })
}

// Whether README.md has these lines, as an indented block.
fn is_in_readme(text: Str) -> Bool {
  lines = text.trim_end().lines().map(line => if line.is_empty() { "" } else { "    {line}" })
  readme.contains("\n\n{lines.join("\n")}\n\n")
}

test "README.md shows its first example, and what each command prints for it" with scenarios {
  faulty = first_example.utf8_lossy()
  expect is_in_readme(faulty)

  mended = faulty.replace("  add ", "  remove resides(p, _)\n  add ")
  (source, command, exit_code) =
    each((faulty, "r.rules", 1), (mended, "r.rules", 0), (faulty, "r.rules --skip one_home", 0))
  with_rules(source, () => {
    result = run_command(command)
    expect result.exit_code == exit_code and is_in_readme(result.stdout)
  })
}
