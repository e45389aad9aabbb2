// What `explain` prints. status.tests has more.
import server/scenarios { CommandResult, run_command }
import ../main { with_example }

test "explain describes any pair" with scenarios {
  expected = """
    Expected 42.00, spread 12.12, best 65, potential 110
    Collect pollen from Ivory Bell on 2027-04-22, and pollinate Late Gold on 2027-05-04.

    Ivory Bell is better by 23 at 2 segments
    Segment  Version  Margin
    4a       B           +14
    3a       B            +9

    Late Gold is better by 22 at 2 segments
    Segment  Version  Margin
    1b       B           +16
    3b       B            +6

    """
  with_example(() => {
    expect run_command(`explain . "Ivory Bell" "Late Gold"`) == CommandResult { stdout: expected }
  })
}

test "explain says so if a parent is better nowhere" with scenarios {
  with_example(() => {
    expect run_command(`explain . "Ivory Bell" "Late Gold" -w color=0 -w virus_resistance=0`).stdout
      .ends_with("\n\nIvory Bell is better at no segment\n\nLate Gold is better at no segment\n")
  })
}
