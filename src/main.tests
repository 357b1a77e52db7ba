import server/scenarios { run_command }

fn with_tool(scene: fn()) { scenarios.run(main, autostart: false, scene) }

test "compare has a row for each noise and word size" with scenarios {
  with_tool(() => {
    run = run_command("compare --sittings 10 --noise 0 --word-size 1 --word-size 3 --seed 9")
    expect run.exit_code == 0
    expect run.stdout == """
      Sittings in each row: 10, of one random word each.
      Words are accepted at over 1,000 to 1. Seed 9.

      noise  word size  knocks  per letter  at capacity  efficiency  wrong words
         0%          1      50        5.00         5.00      100.0%            0
         0%          3     150        5.00         5.00      100.0%            0

      Efficiency is the knocks a letter needs at capacity, over the knocks it took.

      """

    expect run_command("compare --sittings 1").stdout.lines().count(line => line.count("%") == 2)
      == 15
  })
}

test "a number that's out of range is refused" with scenarios {
  with_tool(() => {
    for option in [
      "--noise 50", "--noise -1", "--noise 0.1", "--word-size 0", "--word-size 9", "--odds 0",
      "--odds 1000001", "--sittings 0",
    ] {
      run = run_command("compare {option}")
      expect run.exit_code == 2 and run.stdout == ""
      expect run.stderr.contains(option.cut(' ').0)
    }
  })
}
