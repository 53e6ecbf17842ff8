// Tests what --help explains.
import server/scenarios { run_command }
import ../main { with_rules }
import ../population { max_others }

test "--help gives the default for other kinds" with scenarios {
  with_rules("", () => {
    expect run_command("--help").stdout.contains("as --people, or 3 if that's more")
  })
}

test "--help gives the highest limit for other kinds" with scenarios {
  with_rules("", () => {
    expect run_command("--help").stdout.contains("above {max_others.with_commas()}")
  })
}

test "--help explains promises" with scenarios {
  with_rules("", () => {
    expect run_command("--help").stdout.contains("before code(p, c) implies code(p, c)")
  })
}

test "--help explains --skip" with scenarios {
  with_rules("", () => {
    help = run_command("--help").stdout
    expect help.contains("--skip NAME") and help.contains("still meets a skipped condition")
  })
}
