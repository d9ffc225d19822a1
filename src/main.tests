// These tests run the real main on a simulated host.
import server/scenarios { CommandResult, run_command }

fn with_tool(scene: fn()) { scenarios.run(main, autostart: false, scene) }

test "the smallest machine runs the smallest workload" with scenarios {
  with_tool(() => {
    result = run_command("--memory 4K --tlb 1 --chains 1 --moves 0 --neighbor 0")
    expect result.exit_code == 0 and result.stderr == ""
    expect result.stdout.starts_with("Folded 1 chain in 0 moves, with seed 1.\n")
    expect result.stdout.contains("The winning chain ended with 0 contacts.\n  p-p-H-p-p-H-H-")
  })
}

test "a seed decides the report" with scenarios {
  with_tool(() => {
    arguments = "-m 64K -m 1M --chains 4 --moves 200 --neighbor 64K"
    first = run_command(arguments)
    expect first.exit_code == 0 and run_command(arguments) == first
    expect run_command("{arguments} --seed 2").stdout.lines()[1..] != first.stdout.lines()[1..]
  })
}

test "--every-word changes only the report's second line" with scenarios {
  with_tool(() => {
    arguments = "-m 4K -m 1M --chains 4 --moves 200 --neighbor 64K --tlb 3 --seed 5"
    ordinary = run_command(arguments).stdout
    (usual, full) = ("the checksum of its pages was right.", "every word that it read was right.")
    expect ordinary.lines()[1].ends_with(" accesses, and {usual}")
    expect run_command("{arguments} --every-word")
      == CommandResult { exit_code: 0, stdout: ordinary.replace(usual, full) }
  })
}

const help = """
  usage: superpages [options]
  Measures how many translation misses superpages save, as memory gets tight.
    -m, --memory SIZE     physical memory (64M, 28M, 22M and 12M by default) (can be repeated)
    --tlb N               entries in the translation cache (at least 1) (32 by default)
    --chains N            proteins to fold, at about 20K of memory each (1 to 65536) (1024 by default)
    --moves N             moves to try in all, at about 40 accesses each (at least 0) (1000000 by default)
    --neighbor SIZE       another program's size, about half of it in use (8M by default)
    --seed N              the same seed gives the same report (1 by default)
    --every-word          check every word that's read (slower)
    --policy NAME         a way of making superpages to race and price (one of reserve, eager, copy) (can be repeated)
    --cost NAME=CYCLES    a price, in place of miss=30, fault=2000, zero=500, copy=1000 or transfer=50000 (can be repeated)
    --promote-at PERCENT  promote a reserved extent once it's this full (100 by default) (1 to 100)
    -h, --help
  """

test "the help lists every option, with the policies and the default prices" with scenarios {
  with_tool(() => {
    expect run_command("--help") == CommandResult { exit_code: 0, stdout: "{help}\n" }
  })

  // The help's prices are written by hand.
  for charge in Charge.all {
    expect help.replace(",", " ").contains(" {charge.name}={charge.default_price} ")
  }
}

const tiny_race = "--chains 4 --moves 0 --neighbor 0 -m 1M"

test "a race is priced before the fold" with scenarios {
  with_tool(() => {
    printed = run_command("{tiny_race} --policy reserve --policy eager --policy copy").stdout
    expect printed.contains("""
      Cost in cycles, at miss=30 fault=2000 zero=500 copy=1000 transfer=50000
      memory  manager  misses  faults  zeroing  copying  transfers   total   saved
          1M      off     510  34,000    8,500        0          0  43,010       -
              reserve     510  34,000    8,500        0          0  43,010    0.0%
                eager      60   4,000    8,500        0          0  12,560   70.8%
                 copy     510  34,000    8,500   16,000          0  59,010  -37.2%

      The winning chain
      """)
  })
}

test "--cost by itself races today's manager" with scenarios {
  with_tool(() => {
    result = run_command("{tiny_race} --cost miss=30")
    expect result.exit_code == 0 and result == run_command("{tiny_race} --policy reserve")
  })
}

test "the prices change only the Cost table" with scenarios {
  with_tool(() => {
    arguments = "{tiny_race} -m 32K --policy copy --policy eager"
    (usual, usual_costs) = run_command(arguments).stdout.cut_text("Cost in cycles")
    (other, other_costs) = run_command("{arguments} --cost copy=100000000 --cost zero=0").stdout
      .cut_text("Cost in cycles")
    expect usual == other and usual_costs != other_costs
  })
}

test "--promote-at 100 only adds the report's third line" with scenarios {
  options = each("", "--every-word", "--cost miss=1", "--policy copy --policy reserve")
  with_tool(() => {
    arguments = "-m 96K -m 1M --chains 4 --moves 200 --neighbor 64K {options}"
    var lines = run_command(arguments).stdout.lines()
    lines.insert(2, "Reserved extents were promoted once 100% full.")
    expect run_command("{arguments} --promote-at 100")
      == CommandResult { exit_code: 0, stdout: "{lines.join("\n")}\n" }
  })
}

test "--promote-at saves reserve's faults, with either check" with scenarios {
  check = each("", "--every-word")
  with_tool(() => {
    arguments = "{tiny_race} --policy reserve --policy eager --promote-at 25 {check}"
    printed = run_command(arguments).stdout
    expect printed.contains("""
      was right.
      Reserved extents were promoted once 25% full.

      Translation, with a cache of 32 entries
      memory  manager  misses  saved
          1M      off      17      -
              reserve       5  70.6%
                eager       2  88.2%
      """)
  })
}

// The chain has had better folds than its last, as the average shows.
test "the winner's last fold isn't called the best" with scenarios {
  with_tool(() => {
    printed = run_command("-m 64K --chains 1 --moves 1000 --neighbor 0").stdout
    expect printed.lines().first_where(line => line.contains("contacts"))
      == "The winning chain ended with 6 contacts. The traces average 6.4."
  })
}

table Mistake         | arguments: Str                                 | option: Str {
  no_memory           | "-m 0"                                         | "--memory"
  later_no_memory     | "-m 1M -m 0"                                   | "--memory"
  part_page           | "-m 5000"                                      | "--memory"
  part_byte           | "-m 4.0001K"                                   | "--memory must be a multiple of 4K"
  odd_neighbor        | "--neighbor 8.0000001M"                        | "--neighbor must be a multiple of 4K"
  flag_value          | "--every-word=yes"                             | "--every-word"
  huge_memory         | "-m 5G"                                        | "--memory"
  no_cache            | "--tlb 0"                                      | "--tlb"
  no_chains           | "--chains 0"                                   | "--chains"
  many_chains         | "--chains 65537"                               | "--chains"
  huge_neighbor       | "--neighbor 2G"                                | "--neighbor"
  neighbor_page_over  | "--neighbor 1048580K"                          | "--neighbor"
  negative            | "--moves=-1"                                   | "--moves"
  no_such_policy      | "--policy lazy"                                | "--policy"
  off_as_policy       | "--policy off"                                 | "--policy"
  policy_twice        | "--policy eager --policy copy --policy eager"  | "--policy"
  no_such_price       | "--cost hit=1"                                 | "--cost"
  price_twice         | "--cost miss=1 --cost zero=1 --cost miss=1"    | "--cost"
  same_price_twice    | "--cost zero=1 --cost miss=2 --cost zero=1"    | "--cost"
  high_price          | "--cost miss=100000001"                        | "--cost"
  huge_price          | "--cost miss=99999999999999999999"             | "--cost"
  negative_price      | "--cost miss=-1"                               | "--cost"
  part_cycle          | "--cost miss=1.5"                              | "--cost"
  empty_price         | "--cost miss="                                 | "--cost"
  no_price            | "--cost miss"                                  | "--cost"
  zero_percent        | "--promote-at 0"                               | "--promote-at"
  high_percent        | "--promote-at 101"                             | "--promote-at"
  part_percent        | "--promote-at 12.5"                            | "--promote-at"
  percent_sign        | "--promote-at 25%"                             | "--promote-at"
  no_percent          | "--promote-at"                                 | "--promote-at"
  no_reserve          | "--policy eager --policy copy --promote-at 50" | "--promote-at"
  even_at_100         | "--policy eager --promote-at 100"              | "--promote-at"
  percent_twice       | "--promote-at 0 --promote-at 50"               | "--promote-at"
  cache_twice         | "--tlb 16 --tlb 64 -m 64M"                     | "--tlb"
  neighbor_twice      | "--neighbor 2G --neighbor 0"                   | "--neighbor"
  same_seed_twice     | "--seed=2 --chains 4 --seed 2"                 | "--seed"
  twice_around_flag   | "--chains 4 --every-word --moves 10 --chains 8" | "--chains"
  twice_around_policy | "--moves 100 --policy copy --moves 200"        | "--moves"
}

test "a bad or repeated option is refused by name" with scenarios {
  mistake = each(Mistake.all)
  with_tool(() => expect_refused(mistake.arguments, mistake.option))
}

// Expects status 2 and no output, with a message that names the option.
fn expect_refused(arguments: Str, option: Str) {
  result = run_command(arguments)
  expect result == CommandResult { exit_code: 2, stderr: result.stderr }
  expect result.stderr.contains(option)
}

// Each value is valid, and keeps the run short.
const single_options: [(Str, Str)] = [
  ("--tlb", "32"),
  ("--chains", "1"),
  ("--moves", "0"),
  ("--neighbor", "0"),
  ("--seed", "1"),
  ("--promote-at", "100"),
]

test "an option that has one value can't be repeated, however it's written" with scenarios {
  (option, value) = each(single_options)
  (first_joiner, second_joiner) = (each(" ", "="), each(" ", "="))
  with_tool(() => {
    once = single_options.map(((name, given)) => "{name}{first_joiner}{given}").join(" ")
    expect run_command(once).exit_code == 0
    expect_refused("{once} {option}{second_joiner}{value}", option)
  })
}

test "-m, --policy, --cost and --every-word can be repeated" with scenarios {
  with_tool(() => {
    arguments = "{tiny_race} --memory 1M --policy copy --policy eager --cost miss=1 --cost zero=2"
    once = run_command("{arguments} --every-word")
    expect once.exit_code == 0 and run_command("--every-word {arguments} --every-word") == once
  })
}
