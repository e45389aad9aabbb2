// Options, operands and exit codes.
import server/scenarios { run_command }
import ../main { with_example }
import ./helpers { failure, replace_in_file }

test "each kind of failure has its message and exit code" with scenarios {
  with_example(() => {
    expect run_command("pairs x") == failure(2, `"x/parents.csv": no such file or folder`)
    expect run_command("pairs . -w color=1 -w color=2")
      == failure(2, "--weight names a trait twice (see --help)")

    replace_in_file("parents.csv", "Late Gold", "Late\u{1b}Gold")
    expect run_command("pairs .") == failure(
      1,
      `parents.csv, line 6: parent is "Late\x1bGold", but should be a name, with no control characters`,
    )
  })
}

test "--per-parent takes and refuses the same values as --crosses" with scenarios {
  value = each("0", "+1", "72057594037927936", "72057594037927937", "-1", "1.5", "many", `""`, "")
  with_example(() => {
    (capped, limited) =
      (run_command("plan . --per-parent {value}"), run_command("plan . --crosses {value}"))
    expect capped.exit_code == limited.exit_code
    expect capped.stderr == limited.stderr.replace("--crosses", "--per-parent")
  })
}

test "explain needs two of the season's parents" with scenarios {
  with_example(() => {
    expect run_command(`explain . "Late Gold" Nobody`)
      == failure(2, `"Nobody" isn't in parents.csv`)
    expect run_command(`explain . "Late Gold" "Night velvet"`)
      == failure(2, `"Night velvet" isn't in parents.csv`)
    expect run_command(`explain . "Late Gold" "Late Gold"`)
      == failure(2, "name two different parents")
  })
}

test "spaces around a name on the command line make no difference" with scenarios {
  command = each(
    `explain . "<Ivory Bell>" "Late Gold"`,
    `explain . "Ivory Bell" "<Late Gold>"`,
    `explain . "<Late Gold>" "Late Gold"`,
    `pairs . -w "<color>=2"`,
    `pairs . -w "<color>=2" -w color=3`,
  )

  (before, after) = each((" ", ""), ("", "  "))
  with_example(() => {
    expect run_command(command.replace("<", before).replace(">", after))
      == run_command(command.replace("<", "").replace(">", ""))
  })
}
