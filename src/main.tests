import tasks
import server/scenarios { run_command, start_command }

fn with_tool(scene: fn()) { scenarios.run(main, autostart: false, scene) }

test "compare has a row for each noise and word size" with scenarios {
  with_tool(() => {
    run = run_command("compare --sittings 10 --noise 0 --word-size 1 --word-size 3 --seed 9")
    expect run.exit_code == 0
    expect run.stdout == """
      Sittings in each row: 10, of one random word each.
      Words are accepted at over 1,000 to 1. Seed 9.

      noise  word size  knocks  per letter  at capacity  efficiency  wrong words
         0%          1      50        5.00         5.00      100.0%            0
         0%          3     150        5.00         5.00      100.0%            0

      Efficiency is the knocks a letter needs at capacity, over the knocks it took.

      """

    expect run_command("compare --sittings 1").stdout.lines().count(line => line.count("%") == 2)
      == 15
  })
}

test "a number that's out of range is refused" with scenarios {
  with_tool(() => {
    for option in [
      "--noise 50", "--noise 101", "--noise -1", "--noise 0.1", "--word-size 0", "--word-size 9",
      "--odds 0", "--odds 1000001", "--sittings 0",
    ] {
      run = run_command("compare {option}")
      expect run.exit_code == 2 and run.stdout == ""
      expect run.stderr.contains(option.cut(' ').0)
    }
  })
}

test "a message gets through the noise, and its printed seed repeats the sitting" with scenarios {
  with_tool(() => {
    first = run_command("watch hello --odds 1000000")
    expect first.exit_code == 0 and first.stdout.contains(`The sitters wrote  "HELLO"`)
    after_seed = first.stdout.cut_text("Seed ").1 else panic("the seed is printed")
    expect run_command("watch hello --odds 1000000 --seed {after_seed.cut('.').0}") == first
  })
}

test "a long transcript is the same on all cores as a line at a time" with scenarios {
  set_time_limit(120s)
  message = "IS THERE ANYBODY THERE? ".repeat(9) + "YES"
  noise = each(22, 78)
  (words, conditions) = (board.spell(message, 5), Conditions { noise, odds: 20 })
  expect watch.suits_parallel(words, conditions)

  var expected = ""
  watch.stage(words, :seeing, conditions, 3, line => expected.add("{line.utf8_lossy()}\n"))
  expect expected.contains("WRONG")
  with_tool(() => {
    run = run_command("watch '{message}' --word-size 5 --noise {noise} --odds 20 --seed 3")
    expect run.exit_code == 0 and run.stdout == expected
  })
}

test "a message that can't be spelled is refused before any knock" with scenarios {
  with_tool(() => {
    digit = run_command("watch room101")
    expect digit.exit_code == 2 and digit.stdout == "" and digit.stderr.contains("has no 1")
    empty = run_command("watch ''")
    expect empty.exit_code == 2 and empty.stdout == "" and empty.stderr.contains("empty")
  })
}

test "on a terminal, the knocks come one at a time" with scenarios {
  with_tool(() => {
    seance = start_command("watch ab --noise 0", has_terminal: true)
    _ = tasks.sleep(1s)
    expect 1 <= seance.terminal_output().count("]") < 10
    expect seance.wait_for_exit(5s) == 0
    expect seance.terminal_output().count("]") == 10
  })
}

test "a blind ghost's short last word has fewer knocks for each bit" with scenarios {
  with_tool(() => {
    run = run_command("watch 'no go' --ghost blind --noise 20 --word-size 3 --odds 2 --seed 1")
    expect run.exit_code == 0
    expect run.stdout == """
      The lamp is turned down. The sitters mishear 20% of the knocks.
      Words are accepted at over 2 to 1. Seed 1.
      The ghost is blind, and repeats each bit. * marks a wrong bit.

      Word 1 of 2, one of 32,768 candidates
      Knocks for each bit: 9
      bit  ghost  heard low  heard high  taken  message
        1  low            7           2  low    [···]
        2  high           1           8  high   [···]
        3  high           2           7  high   [···]
        4  high           1           8  high   [···]
        5  low            7           2  low    [N··]
        6  low            9           0  low    [N··]
        7  high           0           9  high   [N··]
        8  high           1           8  high   [N··]
        9  high           1           8  high   [N··]
       10  high           1           8  high   [NO·]
       11  low            9           0  low    [NO·]
       12  low            6           3  low    [NO·]
       13  low            8           1  low    [NO·]
       14  low            7           2  low    [NO·]
       15  low            4           5  high*  [NOA]
      The sitters accept "NOA". They are WRONG: the ghost meant "NO ".

      Word 2 of 2, one of 1,024 candidates
      Knocks for each bit: 7
      bit  ghost  heard low  heard high  taken  message
        1  low            4           3  low    NOA[··]
        2  low            7           0  low    NOA[··]
        3  high           0           7  high   NOA[··]
        4  high           3           4  high   NOA[··]
        5  high           2           5  high   NOA[G·]
        6  low            6           1  low    NOA[G·]
        7  high           1           6  high   NOA[G·]
        8  high           3           4  high   NOA[G·]
        9  high           1           6  high   NOA[G·]
       10  high           1           6  high   NOA[GO]
      The sitters accept "GO".

      The table falls still.
        The ghost meant    "NO GO"
        The sitters wrote  "NOAGO"
        Wrong words        1 of 2
        Knocks             205, with 37 misheard
        Knocks per letter  41.00, against 17.98 at capacity

      """
  })
}

test "a prompted ghost repeats a bit until one side leads" with scenarios {
  with_tool(() => {
    run = run_command("watch 'no go' --ghost prompted --noise 20 --word-size 3 --odds 2 --seed 6")
    expect run.exit_code == 0
    expect run.stdout == """
      The lamp is turned down. The sitters mishear 20% of the knocks.
      Words are accepted at over 2 to 1. Seed 6.
      The ghost is prompted, and repeats each bit. * marks a wrong bit.

      Word 1 of 2, one of 32,768 candidates
      Lead for each bit: 3
      bit  ghost  heard low  heard high  taken  message
        1  low            3           0  low    [···]
        2  high           3           0  low*   [···]
        3  high           1           4  high   [···]
        4  high           0           3  high   [···]
        5  low           13          10  low    [F··]
        6  low            4           1  low    [F··]
        7  high           1           4  high   [F··]
        8  high           0           3  high   [F··]
        9  high           1           4  high   [F··]
       10  high           0           3  high   [FO·]
       11  low            5           2  low    [FO·]
       12  low            3           0  low    [FO·]
       13  low            3           0  low    [FO·]
       14  low            4           1  low    [FO·]
       15  low            3           0  low    [FO_]
      The sitters accept "FO ". They are WRONG: the ghost meant "NO ".

      Word 2 of 2, one of 1,024 candidates
      Lead for each bit: 3
      bit  ghost  heard low  heard high  taken  message
        1  low            3           0  low    FO [··]
        2  low            4           1  low    FO [··]
        3  high           1           4  high   FO [··]
        4  high           0           3  high   FO [··]
        5  high           1           4  high   FO [G·]
        6  low            3           0  low    FO [G·]
        7  high           0           3  high   FO [G·]
        8  high           1           4  high   FO [G·]
        9  high           1           4  high   FO [G·]
       10  high           0           3  high   FO [GO]
      The sitters accept "GO".

      The table falls still.
        The ghost meant    "NO GO"
        The sitters wrote  "FO GO"
        Wrong words        1 of 2
        Knocks             119, with 25 misheard
        Knocks per letter  23.80, against 17.98 at capacity

      """
  })
}

test "a blind ghost's lines show the end of a long message" with scenarios {
  with_tool(() => {
    run = run_command("watch 'IS ANYBODY THERE?' --ghost blind --word-size 8 --seed 4")
    expect run.exit_code == 0
    expect run.stdout == """
      The lamp is turned down. The sitters mishear 10% of the knocks.
      Words are accepted at over 1,000 to 1. Seed 4.
      The ghost is blind, and repeats each bit. * marks a wrong bit.

      Word 1 of 3, one of 1,099,511,627,776 candidates
      Knocks for each bit: 17
      bit  ghost  heard low  heard high  taken  message
        1  low           15           2  low    [········]
        2  high           2          15  high   [········]
        3  low           15           2  low    [········]
        4  low           13           4  low    [········]
        5  high           3          14  high   [I·······]
        6  high           1          16  high   [I·······]
        7  low           16           1  low    [I·······]
        8  low           16           1  low    [I·······]
        9  high           3          14  high   [I·······]
       10  high           1          16  high   [IS······]
       11  low           14           3  low    [IS······]
       12  low           14           3  low    [IS······]
       13  low           15           2  low    [IS······]
       14  low           15           2  low    [IS······]
       15  low           16           1  low    [IS_·····]
       16  low           16           1  low    [IS_·····]
       17  low           14           3  low    [IS_·····]
       18  low           16           1  low    [IS_·····]
       19  low           17           0  low    [IS_·····]
       20  high           2          15  high   [IS_A····]
       21  low           15           2  low    [IS_A····]
       22  high           3          14  high   [IS_A····]
       23  high           1          16  high   [IS_A····]
       24  high           0          17  high   [IS_A····]
       25  low           15           2  low    [IS_AN···]
       26  high           2          15  high   [IS_AN···]
       27  high           1          16  high   [IS_AN···]
       28  low           13           4  low    [IS_AN···]
       29  low           16           1  low    [IS_AN···]
       30  high           2          15  high   [IS_ANY··]
       31  low           14           3  low    [IS_ANY··]
       32  low           17           0  low    [IS_ANY··]
       33  low           14           3  low    [IS_ANY··]
       34  high           1          16  high   [IS_ANY··]
       35  low           16           1  low    [IS_ANYB·]
       36  low           16           1  low    [IS_ANYB·]
       37  high           1          16  high   [IS_ANYB·]
       38  high           3          14  high   [IS_ANYB·]
       39  high           1          16  high   [IS_ANYB·]
       40  high           3          14  high   [IS_ANYBO]
      The sitters accept "IS ANYBO".

      Word 2 of 3, one of 1,099,511,627,776 candidates
      Knocks for each bit: 17
      bit  ghost  heard low  heard high  taken  message
        1  low           16           1  low    IS ANYBO[········]
        2  low           16           1  low    IS ANYBO[········]
        3  high           3          14  high   IS ANYBO[········]
        4  low           14           3  low    IS ANYBO[········]
        5  low           15           2  low    IS ANYBO[D·······]
        6  high           5          12  high   IS ANYBO[D·······]
        7  high           2          15  high   IS ANYBO[D·······]
        8  low           13           4  low    IS ANYBO[D·······]
        9  low           17           0  low    IS ANYBO[D·······]
       10  high           4          13  high   IS ANYBO[DY······]
       11  low           17           0  low    IS ANYBO[DY······]
       12  low           17           0  low    IS ANYBO[DY······]
       13  low           16           1  low    IS ANYBO[DY······]
       14  low           16           1  low    IS ANYBO[DY······]
       15  low           15           2  low    IS ANYBO[DY_·····]
       16  high           1          16  high   IS ANYBO[DY_·····]
       17  low           15           2  low    IS ANYBO[DY_·····]
       18  high           2          15  high   IS ANYBO[DY_·····]
       19  low           15           2  low    IS ANYBO[DY_·····]
       20  low           16           1  low    IS ANYBO[DY_T····]
       21  low           16           1  low    IS ANYBO[DY_T····]
       22  high           2          15  high   IS ANYBO[DY_T····]
       23  low           16           1  low    IS ANYBO[DY_T····]
       24  low           15           2  low    IS ANYBO[DY_T····]
       25  low           17           0  low    IS ANYBO[DY_TH···]
       26  low           17           0  low    IS ANYBO[DY_TH···]
       27  low           14           3  low    IS ANYBO[DY_TH···]
       28  high           2          15  high   IS ANYBO[DY_TH···]
       29  low           15           2  low    IS ANYBO[DY_TH···]
       30  high           1          16  high   IS ANYBO[DY_THE··]
       31  high           4          13  high   IS ANYBO[DY_THE··]
       32  low           13           4  low    IS ANYBO[DY_THE··]
       33  low           15           2  low    IS ANYBO[DY_THE··]
       34  high           2          15  high   IS ANYBO[DY_THE··]
       35  low           16           1  low    IS ANYBO[DY_THER·]
       36  low           17           0  low    IS ANYBO[DY_THER·]
       37  low           13           4  low    IS ANYBO[DY_THER·]
       38  high           5          12  high   IS ANYBO[DY_THER·]
       39  low           17           0  low    IS ANYBO[DY_THER·]
       40  high           1          16  high   IS ANYBO[DY_THERE]
      The sitters accept "DY THERE".

      Word 3 of 3, one of 32 candidates
      Knocks for each bit: 13
      bit  ghost  heard low  heard high  taken  message
        1  high           2          11  high   S ANYBODY THERE[·]
        2  high           2          11  high   S ANYBODY THERE[·]
        3  high           0          13  high   S ANYBODY THERE[·]
        4  low           12           1  low    S ANYBODY THERE[·]
        5  high           0          13  high   S ANYBODY THERE[?]
      The sitters accept "?".

      The table falls still.
        The ghost meant    "IS ANYBODY THERE?"
        The sitters wrote  "IS ANYBODY THERE?"
        Wrong words        0 of 3
        Knocks             1,425, with 152 misheard
        Knocks per letter  83.82, against 9.42 at capacity

      """
  })
}

test "a prompted ghost's counts have commas" with scenarios {
  with_tool(() => {
    run = run_command("watch \"'\" --ghost prompted --noise 49 --odds 1000000 --seed 2")
    expect run.exit_code == 0
    expect run.stdout == """
      The lamp is turned down. The sitters mishear 49% of the knocks.
      Words are accepted at over 1,000,000 to 1. Seed 2.
      The ghost is prompted, and repeats each bit. * marks a wrong bit.

      Word 1 of 1, one of 32 candidates
      Lead for each bit: 386
      bit  ghost  heard low  heard high  taken  message
        1  high      12,559      12,945  high   [·]
        2  high      10,722      11,108  high   [·]
        3  high       8,375       8,761  high   [·]
        4  high       5,536       5,922  high   [·]
        5  high       8,758       9,144  high   [']
      The sitters accept "'".

      The table falls still.
        The ghost meant    "'"
        The sitters wrote  "'"
        Wrong words        0 of 1
        Knocks             93,830, with 45,950 misheard
        Knocks per letter  93830.00, against 17327.52 at capacity

      """
  })
}

test "the seeing ghost is the default, and an unknown one is refused" with scenarios {
  with_tool(() => {
    expect run_command("watch BOO --ghost seeing --seed 1") == run_command("watch BOO --seed 1")
    for command in ["watch BOO --ghost deaf", "compare --ghost blind --ghost deaf"] {
      run = run_command(command)
      expect run.exit_code == 2 and run.stdout == "" and run.stderr.contains("ghost")
    }
  })
}

test "a repeating ghost pauses after each line" with scenarios {
  with_tool(() => {
    seance = start_command("watch ab --ghost blind --pause 1s", has_terminal: true)
    _ = tasks.sleep(8500ms)
    expect seance.terminal_output().count("]") == 3
    expect seance.wait_for_exit(20s) == 0
    expect seance.terminal_output().count("]") == 10
  })
}

test "each noise and word size has a row for each ghost" with scenarios {
  with_tool(() => {
    run = run_command("compare --noise 10 --ghost seeing --ghost prompted --ghost blind --seed 1")
    expect run.exit_code == 0
    expect run.stdout == """
      Sittings in each row: 1,000, of one random word each.
      Words are accepted at over 1,000 to 1. Seed 1.

      noise  word size     ghost   knocks  per letter  at capacity  efficiency  wrong words
        10%          1    seeing   15,287       15.29         9.42       61.6%            0
        10%          1  prompted   25,150       25.15         9.42       37.4%            0
        10%          1     blind   65,000       65.00         9.42       14.5%            0
        10%          4    seeing   43,850       10.96         9.42       85.9%            1
        10%          4  prompted  125,300       31.32         9.42       30.1%            1
        10%          4     blind  300,000       75.00         9.42       12.6%            0
        10%          8    seeing   81,931       10.24         9.42       91.9%            1
        10%          8  prompted  249,866       31.23         9.42       30.1%            1
        10%          8     blind  680,000       85.00         9.42       11.1%            0

      Efficiency is the knocks a letter needs at capacity, over the knocks it took.
      Repeating is the simplest code, not the best. Feedback doesn't raise capacity.

      """
  })
}

test "ghosts come in the order given, and the note on repeating comes last" with scenarios {
  with_tool(() => {
    run = run_command(
      "compare --noise 0 --noise 30 --word-size 2 --odds 1 --sittings 200 --ghost blind --ghost seeing --ghost prompted --seed 7"
    )
    expect run.exit_code == 0
    expect run.stdout == """
      Sittings in each row: 200, of one random word each.
      Words are accepted at over 1 to 1. Seed 7.

      noise  word size     ghost  knocks  per letter  at capacity  efficiency  wrong words
         0%          2     blind   2,000        5.00         5.00      100.0%            0
         0%          2    seeing   2,000        5.00         5.00      100.0%            0
         0%          2  prompted   2,000        5.00         5.00      100.0%            0
        30%          2     blind  26,000       65.00        42.12       64.8%           94
        30%          2    seeing  11,192       27.98        42.12      150.5%           94
        30%          2  prompted  18,774       46.94        42.12       89.7%           53

      Efficiency is the knocks a letter needs at capacity, over the knocks it took.
      Over 100% doesn't beat Shannon: it comes from wrong words, or a short run's luck.
      Repeating is the simplest code, not the best. Feedback doesn't raise capacity.

      """
  })
}

test "repeating ghosts get through the worst noise at the longest odds" with scenarios {
  with_tool(() => {
    run = run_command(
      "compare --noise 49 --word-size 8 --odds 1000000 --sittings 1 --ghost blind --ghost prompted --seed 3"
    )
    expect run.exit_code == 0
    expect run.stdout == """
      Sittings in each row: 1, of one random word each.
      Words are accepted at over 1,000,000 to 1. Seed 3.

      noise  word size     ghost     knocks  per letter  at capacity  efficiency  wrong words
        49%          8     blind  2,971,080   371385.00     17327.52        4.7%            0
        49%          8  prompted    877,308   109663.50     17327.52       15.8%            0

      Efficiency is the knocks a letter needs at capacity, over the knocks it took.
      Repeating is the simplest code, not the best. Feedback doesn't raise capacity.

      """
  })
}

test "a seeing ghost that's asked for has its column, and no note on repeating" with scenarios {
  with_tool(() => {
    run = run_command("compare --noise 10 --word-size 1 --ghost seeing --seed 1")
    expect run.exit_code == 0
    expect run.stdout == """
      Sittings in each row: 1,000, of one random word each.
      Words are accepted at over 1,000 to 1. Seed 1.

      noise  word size   ghost  knocks  per letter  at capacity  efficiency  wrong words
        10%          1  seeing  15,287       15.29         9.42       61.6%            0

      Efficiency is the knocks a letter needs at capacity, over the knocks it took.

      """
  })
}

test "a ghost's row is the same whichever others are asked for" with scenarios {
  ghost = each(GhostKind.all)
  with_tool(() => {
    common = "compare --sittings 50 --odds 2 --noise 20 --word-size 2 --seed 5"
    alone = run_command("{common} --ghost {ghost.name}").stdout
    all_three = "--noise 5 --word-size 1 --ghost seeing --ghost prompted --ghost blind"
    together = run_command("{common} {all_three}").stdout
    expect alone.lines()[4].words().list() == together.lines()[4 + Int(ghost)].words().list()
  })
}

test "a liar carries as much as the table that it mirrors" with scenarios {
  with_tool(() => {
    run = run_command("compare --noise 10 --noise 90 --word-size 4 --seed 1")
    expect run.exit_code == 0
    expect run.stdout == """
      Sittings in each row: 1,000, of one random word each.
      Words are accepted at over 1,000 to 1. Seed 1.

      noise  word size  knocks  per letter  at capacity  efficiency  wrong words
        10%          4  43,850       10.96         9.42       85.9%            1
        90%          4  43,400       10.85         9.42       86.8%            0

      Efficiency is the knocks a letter needs at capacity, over the knocks it took.

      """
  })
}

test "a table that always lies is as good as one that never does" with scenarios {
  with_tool(() => {
    run = run_command(
      "compare --noise 0 --noise 100 --word-size 1 --word-size 8 --sittings 100 --seed 2"
    )
    expect run.exit_code == 0
    expect run.stdout == """
      Sittings in each row: 100, of one random word each.
      Words are accepted at over 1,000 to 1. Seed 2.

      noise  word size  knocks  per letter  at capacity  efficiency  wrong words
         0%          1     500        5.00         5.00      100.0%            0
         0%          8   4,000        5.00         5.00      100.0%            0
       100%          1     500        5.00         5.00      100.0%            0
       100%          8   4,000        5.00         5.00      100.0%            0

      Efficiency is the knocks a letter needs at capacity, over the knocks it took.

      """
  })
}

test "at 100%, every line of the transcript has its mishearing" with scenarios {
  with_tool(() => {
    run = run_command("watch HI --noise 100 --word-size 2 --seed 1")
    expect run.exit_code == 0
    expect run.stdout == """
      The lamp is turned down. The sitters mishear 100% of the knocks.
      Words are accepted at over 1,000 to 1. Seed 1.
      The bars show their belief about the letter in lower case. * marks a mishearing.

      Word 1 of 1, one of 1,024 candidates
      knock  ghost  heard  _ABCDEFGHIJKLMNOPQRSTUVWXYZ.,?!'  bits  message
          1  low    high*  ▂▂▂▂▂▂▂▂▂▂▂▂▂▂▂▂                   9.0  [_·]
          2  high   low*           ▃▃▃▃▃▃▃▃                   8.0  [h·]
          3  low    high*          ▄▄▄▄                       7.0  [h·]
          4  low    high*          ▆▆                         6.0  [h·]
          5  low    high*  ▁▁▁▁▁▁▁▁▁▁▁▁▁▁▁▁▁▁▁▁▁▁▁▁▁▁▁▁▁▁▁▁   5.0  [H_]
          6  low    high*  ▂▂▂▂▂▂▂▂▂▂▂▂▂▂▂▂                   4.0  [H_]
          7  high   low*           ▃▃▃▃▃▃▃▃                   3.0  [Hh]
          8  low    high*          ▄▄▄▄                       2.0  [Hh]
          9  low    high*          ▆▆                         1.0  [Hh]
         10  high   low*            █                         0.0  [Hi]
      The sitters accept "HI".

      The table falls still.
        The ghost meant    "HI"
        The sitters wrote  "HI"
        Wrong words        0 of 1
        Knocks             10, with 10 misheard
        Knocks per letter  5.00, against 5.00 at capacity

      """
  })
}

test "a liar's transcript shows what was really heard" with scenarios {
  with_tool(() => {
    run = run_command("watch NO --noise 90 --word-size 1 --seed 3")
    expect run.exit_code == 0
    expect run.stdout == """
      The lamp is turned down. The sitters mishear 90% of the knocks.
      Words are accepted at over 1,000 to 1. Seed 3.
      The bars show their belief about the letter in lower case. * marks a mishearing.

      Word 1 of 2, one of 32 candidates
      knock  ghost  heard  _ABCDEFGHIJKLMNOPQRSTUVWXYZ.,?!'  bits  message
          1  low    high*  ▂▂▂▂▂▂▂▂▂▂▂▂▂▂▂▂▁▁▁▁▁▁▁▁▁▁▁▁▁▁▁▁   4.5  [_]
          2  high   low*   ▁▁▁▁▁▁▁▁▁▃▃▃▃▃▃▃▁▁▁▁▁▁▁▁▁▁▁▁▁▁▁▁   4.2  [i]
          3  high   low*            ▁▁▁▁▃▃▃▁▁▁▁▁▁▁▁▁▁▁▁▁▁▁▁   3.9  [m]
          4  low    high*  ▁▁▁▁▁▁▁▁▁▂▂▂▂▅▅▂▁▁▁▁▁▁▁▁▁▁▁▁▁▁▁▁   2.8  [m]
          5  high   low*            ▁▁▁▁▂▇▂▁▁▁▁▁▁▁▁▁▁▁▁▁▁▁▁   2.2  [n]
          6  low    high*           ▁▁▁▁▂▇▁                   1.2  [n]
          7  high   low*                ▁█▁                   0.5  [n]
          8  low    high*               ▁█                    0.2  [n]
          9  high   high            ▁▁▁▁▂▇                    0.9  [n]
         10  high   low*                ▁█                    0.2  [n]
         11  high   high            ▁▁▁▁▂▇                    0.9  [n]
         12  high   low*                ▁█                    0.2  [n]
         13  high   low*                 █                    0.1  [n]
         14  low    high*                █                    0.0  [n]
         15  high   low*                 █                    0.0  [n]
      The sitters accept "N".

      Word 2 of 2, one of 32 candidates
      knock  ghost  heard  _ABCDEFGHIJKLMNOPQRSTUVWXYZ.,?!'  bits  message
          1  low    high*  ▂▂▂▂▂▂▂▂▂▂▂▂▂▂▂▂▁▁▁▁▁▁▁▁▁▁▁▁▁▁▁▁   4.5  N[_]
          2  high   low*   ▁▁▁▁▁▁▁▁▁▃▃▃▃▃▃▃▁▁▁▁▁▁▁▁▁▁▁▁▁▁▁▁   4.2  N[i]
          3  high   low*            ▁▁▁▁▃▃▃▁▁▁▁▁▁▁▁▁▁▁▁▁▁▁▁   3.9  N[m]
          4  high   low*            ▁▁▁▁▂▂▅▂▂▂▂▂▂▂▂▂▂▂▂▂▂▂▂   3.8  N[o]
          5  low    high*           ▁▁▁▁▂▂▆▂▂▁▁▁▁▁▁▁▁▁▁▁▁▁▁   2.5  N[o]
          6  low    high*           ▁▁▁▁▂▂▇▁▁                 1.5  N[o]
          7  high   low*                ▁▁█▁▁                 0.6  N[o]
          8  low    high*               ▁▁█                   0.3  N[o]
          9  high   low*                  █                   0.1  N[o]
         10  low    low                   █▁▁                 0.4  N[o]
         11  low    low                   ▇▂▂▁▁▁▁▁▁▁▁▁▁▁▁▁▁   1.8  N[o]
         12  low    high*                 █▁▁                 0.4  N[o]
         13  low    low                   ▇▂▂▁▁▁▁▁▁▁▁▁▁▁▁▁▁   1.8  N[o]
         14  low    high*                 █▁▁                 0.4  N[o]
         15  low    high*                 █                   0.1  N[o]
         16  low    high*                 █                   0.0  N[o]
         17  high   low*                  █                   0.0  N[o]
      The sitters accept "O".

      The table falls still.
        The ghost meant    "NO"
        The sitters wrote  "NO"
        Wrong words        0 of 2
        Knocks             32, with 27 misheard
        Knocks per letter  16.00, against 9.42 at capacity

      """
  })
}

test "hasty sitters' wrong words are counted at a liar's table" with scenarios {
  with_tool(() => {
    run = run_command(
      "compare --noise 70 --noise 99 --word-size 2 --odds 2 --sittings 300 --ghost seeing --seed 7"
    )
    expect run.exit_code == 0
    expect run.stdout == """
      Sittings in each row: 300, of one random word each.
      Words are accepted at over 2 to 1. Seed 7.

      noise  word size   ghost  knocks  per letter  at capacity  efficiency  wrong words
        70%          2  seeing  19,971       33.28        42.12      126.5%           91
        99%          2  seeing   3,081        5.13         5.44      105.9%           19

      Efficiency is the knocks a letter needs at capacity, over the knocks it took.
      Over 100% doesn't beat Shannon: it comes from wrong words, or a short run's luck.

      """
  })
}

test "a word gets through a table that lies only just more often than not" with scenarios {
  with_tool(() => {
    run = run_command("compare --noise 55 --word-size 3 --sittings 4 --seed 5")
    expect run.exit_code == 0
    expect run.stdout == """
      Sittings in each row: 4, of one random word each.
      Words are accepted at over 1,000 to 1. Seed 5.

      noise  word size  knocks  per letter  at capacity  efficiency  wrong words
        55%          3  10,201      850.08       691.99       81.4%            0

      Efficiency is the knocks a letter needs at capacity, over the knocks it took.

      """
  })
}

test "a noise that can't be run is refused before anything is printed" with scenarios {
  command = each("watch BOO", "compare --noise 10")
  with_tool(() => {
    for noise in [50, 101] {
      for ghost in GhostKind.all {
        run = run_command("{command} --noise {noise} --ghost {ghost.name}")
        expect run.exit_code == 2 and run.stdout == "" and run.stderr.contains("--noise")
      }
    }
  })
}

test "the help gives the range of the noise" with scenarios {
  command = each("watch", "compare")
  with_tool(() => {
    help = run_command("{command} --help").stdout
    expect help.lines()
      .any(line => line.contains("--noise") and line.contains("0 to 100, but not 50"))
  })
}

// K is letter 11, which is 01011 in binary.
test "at 100%, a repeating ghost's bits are all misheard, and none is wrong" with scenarios {
  ghost = each("blind", "prompted")
  with_tool(() => {
    run = run_command("watch K --ghost {ghost} --noise 100 --seed 1")
    expect run.exit_code == 0
    expect run.stdout.ends_with("""
       for each bit: 1
      bit  ghost  heard low  heard high  taken  message
        1  low            0           1  low    [·]
        2  high           1           0  high   [·]
        3  low            0           1  low    [·]
        4  high           1           0  high   [·]
        5  high           1           0  high   [K]
      The sitters accept "K".

      The table falls still.
        The ghost meant    "K"
        The sitters wrote  "K"
        Wrong words        0 of 1
        Knocks             5, with 5 misheard
        Knocks per letter  5.00, against 5.00 at capacity

      """)
  })
}

test "an unlucky seed's word reaches the sitters of a prompted ghost" with scenarios {
  with_tool(() => {
    run = run_command("watch '   BOO  ' --ghost prompted --noise 43 --word-size 8 --seed 6329")
    expect run.exit_code == 0
    expect run.stdout == """
      The lamp is turned down. The sitters mishear 43% of the knocks.
      Words are accepted at over 1,000 to 1. Seed 6329.
      The ghost is prompted, and repeats each bit. * marks a wrong bit.

      Word 1 of 1, one of 1,099,511,627,776 candidates
      Lead for each bit: 38
      bit  ghost  heard low  heard high  taken  message
        1  low          785         747  low    [········]
        2  low          142         104  low    [········]
        3  low          120          82  low    [········]
        4  low          142         104  low    [········]
        5  low           81          43  low    [_·······]
        6  low          211         173  low    [_·······]
        7  low          103          65  low    [_·······]
        8  low           85          47  low    [_·······]
        9  low          263         225  low    [_·······]
       10  low          103          65  low    [__······]
       11  low          119          81  low    [__······]
       12  low           89          51  low    [__······]
       13  low          106          68  low    [__······]
       14  low          258         220  low    [__······]
       15  low          110          72  low    [___·····]
       16  low          202         164  low    [___·····]
       17  low          181         143  low    [___·····]
       18  low          126          88  low    [___·····]
       19  high          85         123  high   [___·····]
       20  low          229         191  low    [___B····]
       21  low          132          94  low    [___B····]
       22  high         139         177  high   [___B····]
       23  high          96         134  high   [___B····]
       24  high         232         270  high   [___B····]
       25  high          90         128  high   [___BO···]
       26  low          161         123  low    [___BO···]
       27  high          83         121  high   [___BO···]
       28  high         132         170  high   [___BO···]
       29  high         232         270  high   [___BO···]
       30  high          92         130  high   [___BOO··]
       31  low           79          41  low    [___BOO··]
       32  low          209         171  low    [___BOO··]
       33  low          160         122  low    [___BOO··]
       34  low          139         101  low    [___BOO··]
       35  low          254         216  low    [___BOO_·]
       36  low          269         231  low    [___BOO_·]
       37  low           91          53  low    [___BOO_·]
       38  low          133          95  low    [___BOO_·]
       39  low          109          71  low    [___BOO_·]
       40  low          157         119  low    [___BOO__]
      The sitters accept "   BOO  ".

      The table falls still.
        The ghost meant    "   BOO  "
        The sitters wrote  "   BOO  "
        Wrong words        0 of 1
        Knocks             12,222, with 5,351 misheard
        Knocks per letter  1527.75, against 352.49 at capacity

      """
  })
}

test "an unlucky seed's word reaches the sitters of a blind ghost" with scenarios {
  with_tool(() => {
    run = run_command(
      "watch \"''''''''\" --ghost blind --noise 60 --word-size 8 --odds 1000000 --seed 321045"
    )
    expect run.exit_code == 0
    expect run.stdout == """
      The lamp is turned down. The sitters mishear 60% of the knocks.
      Words are accepted at over 1,000,000 to 1. Seed 321045.
      The ghost is blind, and repeats each bit. * marks a wrong bit.

      Word 1 of 1, one of 1,099,511,627,776 candidates
      Knocks for each bit: 729
      bit  ghost  heard low  heard high  taken  message
        1  high         394         335  high   [········]
        2  high         409         320  high   [········]
        3  high         440         289  high   [········]
        4  high         433         296  high   [········]
        5  high         446         283  high   ['·······]
        6  high         448         281  high   ['·······]
        7  high         422         307  high   ['·······]
        8  high         434         295  high   ['·······]
        9  high         430         299  high   ['·······]
       10  high         423         306  high   [''······]
       11  high         441         288  high   [''······]
       12  high         430         299  high   [''······]
       13  high         435         294  high   [''······]
       14  high         439         290  high   [''······]
       15  high         449         280  high   ['''·····]
       16  high         445         284  high   ['''·····]
       17  high         427         302  high   ['''·····]
       18  high         441         288  high   ['''·····]
       19  high         443         286  high   ['''·····]
       20  high         413         316  high   [''''····]
       21  high         453         276  high   [''''····]
       22  high         443         286  high   [''''····]
       23  high         458         271  high   [''''····]
       24  high         454         275  high   [''''····]
       25  high         445         284  high   ['''''···]
       26  high         444         285  high   ['''''···]
       27  high         423         306  high   ['''''···]
       28  high         446         283  high   ['''''···]
       29  high         414         315  high   ['''''···]
       30  high         443         286  high   [''''''··]
       31  high         432         297  high   [''''''··]
       32  high         441         288  high   [''''''··]
       33  high         431         298  high   [''''''··]
       34  high         454         275  high   [''''''··]
       35  high         418         311  high   ['''''''·]
       36  high         455         274  high   ['''''''·]
       37  high         441         288  high   ['''''''·]
       38  high         441         288  high   ['''''''·]
       39  high         425         304  high   ['''''''·]
       40  high         427         302  high   ['''''''']
      The sitters accept "''''''''".

      The table falls still.
        The ghost meant    "''''''''"
        The sitters wrote  "''''''''"
        Wrong words        0 of 1
        Knocks             29,160, with 17,430 misheard
        Knocks per letter  3645.00, against 172.12 at capacity

      """
  })
}

test "an unlucky seed's rows of three letters are as Bayes' rule gives them" with scenarios {
  with_tool(() => {
    run = run_command("compare --noise 43 --noise 57 --word-size 3 --sittings 4 --seed 6329")
    expect run.exit_code == 0
    expect run.stdout == """
      Sittings in each row: 4, of one random word each.
      Words are accepted at over 1,000 to 1. Seed 6329.

      noise  word size  knocks  per letter  at capacity  efficiency  wrong words
        43%          3   6,805      567.08       352.49       62.2%            0
        57%          3   5,311      442.58       352.49       79.6%            0

      Efficiency is the knocks a letter needs at capacity, over the knocks it took.

      """
  })
}

test "an unlucky seed's rows at the longest odds are as Bayes' rule gives them" with scenarios {
  with_tool(() => {
    run = run_command(
      "compare --noise 35 --word-size 1 --word-size 4 --odds 1000000 --sittings 10 --seed 430121"
    )
    expect run.exit_code == 0
    expect run.stdout == """
      Sittings in each row: 10, of one random word each.
      Words are accepted at over 1,000,000 to 1. Seed 430121.

      noise  word size  knocks  per letter  at capacity  efficiency  wrong words
        35%          1   2,188      218.80        75.84       34.7%            0
        35%          4   4,655      116.38        75.84       65.2%            0

      Efficiency is the knocks a letter needs at capacity, over the knocks it took.

      """
  })
}

test "with no doubt about any knock, seven letters take five knocks each" with scenarios {
  with_tool(() => {
    run = run_command("compare --noise 0 --noise 100 --word-size 7 --sittings 20 --seed 448485")
    expect run.exit_code == 0
    expect run.stdout == """
      Sittings in each row: 20, of one random word each.
      Words are accepted at over 1,000 to 1. Seed 448485.

      noise  word size  knocks  per letter  at capacity  efficiency  wrong words
         0%          7     700        5.00         5.00      100.0%            0
       100%          7     700        5.00         5.00      100.0%            0

      Efficiency is the knocks a letter needs at capacity, over the knocks it took.

      """
  })
}

test "a noise of 50 is refused even after one that can be run" with scenarios {
  with_tool(() => {
    run = run_command("compare --noise 49 --noise 50 --word-size 8 --seed 1")
    expect run.exit_code == 2 and run.stdout == "" and run.stderr.contains("noise")
  })
}
