// What `pairs` prints. status.tests and names.tests have more.
import server/scenarios { CommandResult, run_command }
import ../main { with_example }
import ../plain
import ../ranking { Criterion }
import ../samples { Sample }
import ./helpers { replace_in_file, with_sample }

test "pairs lists every pair of the example" with scenarios {
  expected = """
    rank,parent,partner,expected,spread,best,potential,status
    1,Night Velvet,Late Gold,47.00,10.44,64,116,possible
    2,Early Ember,Night Velvet,44.50,7.76,57,114,possible
    3,Ivory Bell,Late Gold,42.00,12.12,65,110,possible
    4,Early Ember,Red Lantern,36.50,9.07,53,106,possible
    5,Ivory Bell,Night Velvet,47.00,10.49,65,102,possible
    6,Ivory Bell,Red Lantern,39.00,11.49,61,102,incompatible
    7,Early Ember,Ivory Bell,39.50,9.91,58,98,possible
    8,Red Lantern,Late Gold,39.00,11.45,60,88,possible
    9,Red Lantern,Night Velvet,44.00,9.70,60,84,possible
    10,Early Ember,Late Gold,39.50,9.86,57,82,pollen expires

    """
  with_example(() => {
    expect run_command("pairs .") == CommandResult { stdout: expected }
  })
}

test "pairs follows the weights and the criterion, and shows a lack of blooms" with scenarios {
  with_example(() => {
    replace_in_file("parents.csv", "04-27,2", "04-27,0")
    expect run_command("pairs . -w color=2 --rank-by upside").stdout.lines()[1]
      == "1,Red Lantern,Night Velvet,81.50,19.09,114,148,no blooms"
  })
}

test "pairs prints what the plain version does" (seed: u64, criterion: Criterion) with scenarios {
  sample = Sample.of(seed, samples.any_shape(seed, 20))
  with_sample(sample, () => {
    expect run_command("pairs . --rank-by {criterion.name}")
      == CommandResult { stdout: plain.pairs_output(sample, criterion) }
  })
}
