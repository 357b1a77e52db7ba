import tasks
import server/scenarios { run_command, start_command }

fn with_tool(scene: fn()) { scenarios.run(main, autostart: false, scene) }

test "compare has a row for each noise and word size" with scenarios {
  with_tool(() => {
    run = run_command("compare --sittings 10 --noise 0 --word-size 1 --word-size 3 --seed 9")
    expect run.exit_code == 0
    expect run.stdout == """
      Sittings in each row: 10, of one random word each.
      Words are accepted at over 1,000 to 1. Seed 9.

      noise  word size  knocks  per letter  at capacity  efficiency  wrong words
         0%          1      50        5.00         5.00      100.0%            0
         0%          3     150        5.00         5.00      100.0%            0

      Efficiency is the knocks a letter needs at capacity, over the knocks it took.

      """

    expect run_command("compare --sittings 1").stdout.lines().count(line => line.count("%") == 2)
      == 15
  })
}

test "a number that's out of range is refused" with scenarios {
  with_tool(() => {
    for option in [
      "--noise 50", "--noise -1", "--noise 0.1", "--word-size 0", "--word-size 9", "--odds 0",
      "--odds 1000001", "--sittings 0",
    ] {
      run = run_command("compare {option}")
      expect run.exit_code == 2 and run.stdout == ""
      expect run.stderr.contains(option.cut(' ').0)
    }
  })
}

test "a message gets through the noise, and its printed seed repeats the sitting" with scenarios {
  with_tool(() => {
    first = run_command("watch hello --odds 1000000")
    expect first.exit_code == 0 and first.stdout.contains(`The sitters wrote  "HELLO"`)
    after_seed = first.stdout.cut_text("Seed ").1 else panic("the seed is printed")
    expect run_command("watch hello --odds 1000000 --seed {after_seed.cut('.').0}") == first
  })
}

test "a long transcript is the same on all cores as a line at a time" with scenarios {
  set_time_limit(120s)
  message = "IS THERE ANYBODY THERE? ".repeat(9) + "YES"
  (words, conditions) = (board.spell(message, 5), Conditions { noise: 22, odds: 20 })
  expect watch.suits_parallel(words, conditions)

  var expected = ""
  watch.stage(words, conditions, 3, line => expected.add("{line.utf8_lossy()}\n"))
  expect expected.contains("WRONG")
  with_tool(() => {
    run = run_command("watch '{message}' --word-size 5 --noise 22 --odds 20 --seed 3")
    expect run.exit_code == 0 and run.stdout == expected
  })
}

test "a message that can't be spelled is refused before any knock" with scenarios {
  with_tool(() => {
    digit = run_command("watch room101")
    expect digit.exit_code == 2 and digit.stdout == "" and digit.stderr.contains("has no 1")
    empty = run_command("watch ''")
    expect empty.exit_code == 2 and empty.stdout == "" and empty.stderr.contains("empty")
  })
}

test "on a terminal, the knocks come one at a time" with scenarios {
  with_tool(() => {
    seance = start_command("watch ab --noise 0", has_terminal: true)
    _ = tasks.sleep(1s)
    expect 1 <= seance.terminal_output().count("]") < 10
    expect seance.wait_for_exit(5s) == 0
    expect seance.terminal_output().count("]") == 10
  })
}
