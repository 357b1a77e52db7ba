import tasks
import server/scenarios { CommandResult, run_command, start_command }

with scenarios

fn with_tool(scene: fn()) { scenarios.run(main, autostart: false, scene) }

// Each file has a line that says what it shows, a line with its command, and then all that's
// printed. To pin another output, add a file.
const outputs: [(Str, Str)] = embed "outputs/"

test "each command in outputs/ prints just what its file has" {
  name = each(outputs.map(file => file.0))
  (_, text) = outputs.first_where(file => file.0 == name) else panic("it's one of them")
  (_, some(session)) = text.cut_text("\n$ seance ") else panic("a file has a command")
  (arguments, some(stdout)) = session.cut('\n') else panic("its output follows")
  with_tool(() => { expect run_command(arguments) == CommandResult { stdout } })
}

// What's refused.

// It's refused before anything is printed, with a message that has `reason` in it.
fn expect_refusal(arguments: Str, reason: Str) {
  with_tool(() => {
    run = run_command(arguments)
    expect run.exit_code == 2 and run.stdout == "" and run.stderr.contains(reason)
  })
}

test "a noise of 50 is refused, for any ghost, and even after one that can be run" {
  ghost = each(GhostKind.all).name
  arguments = each(
    "compare --noise 50",
    "compare --noise 49 --noise 50 --word-size 8 --seed 1",
    "compare --noise 10 --noise 50 --ghost {ghost}",
    "watch BOO --noise 50 --ghost {ghost}",
  )

  expect_refusal(arguments, "--noise")
}

test "a noise over 100 is refused, for any ghost" {
  command = each("watch BOO", "compare --noise 10")
  expect_refusal("{command} --noise 101 --ghost {each(GhostKind.all).name}", "--noise")
}

test "a number that's out of range is refused" {
  option = each(
    "--noise 101",
    "--noise -1",
    "--noise 0.1",
    "--word-size 0",
    "--word-size 9",
    "--odds 0",
    "--odds 1000001",
    "--sittings 0",
  )

  expect_refusal("compare {option}", option.cut(' ').0)
}

test "an unknown ghost is refused" {
  expect_refusal(each("watch BOO --ghost deaf", "compare --ghost blind --ghost deaf"), "ghost")
}

test "a message that can't be spelled is refused" {
  (arguments, reason) = each(
    ("watch room101", "has no 1"),
    ("watch 'ROOM 101' --seed 1", "board"),
    ("watch ''", "empty"),
    ("watch '' --seed 1", "empty"),
  )

  expect_refusal(arguments, reason)
}

test "the help gives the range of the noise" {
  command = each("watch", "compare")
  with_tool(() => {
    help = run_command("{command} --help").stdout
    expect help.lines()
      .any(line => line.contains("--noise") and line.contains("0 to 100, but not 50"))
  })
}

// Watching.

test "the seeing ghost is the default" {
  with_tool(() => {
    expect run_command("watch BOO --ghost seeing --seed 1") == run_command("watch BOO --seed 1")
  })
}

test "a message gets through the noise, and its printed seed repeats the run" {
  with_tool(() => {
    first = run_command("watch hello --odds 1000000")
    expect first.exit_code == 0 and first.stdout.contains(`The sitters wrote  "HELLO"`)
    after_seed = first.stdout.cut_text("Seed ").1 else panic("the seed is printed")
    expect run_command("watch hello --odds 1000000 --seed {after_seed.cut('.').0}") == first
  })
}

test "a long transcript is the same on all cores as a line at a time" {
  set_time_limit(120s)
  message = "IS THERE ANYBODY THERE? ".repeat(9) + "YES"
  noise = each(22, 78)
  (words, conditions) = (board.spell(message, 5), Conditions { noise, odds: 20 })
  expect watch.suits_parallel(words, conditions)

  var expected = ""
  watch.stage(words, :seeing, conditions, 3, line => expected.add("{line.utf8_lossy()}\n"))
  expect expected.contains("WRONG")
  with_tool(() => {
    run = run_command("watch '{message}' --word-size 5 --noise {noise} --odds 20 --seed 3")
    expect run.exit_code == 0 and run.stdout == expected
  })
}

test "on a terminal, the knocks come one at a time" {
  with_tool(() => {
    seance = start_command("watch ab --noise 0", has_terminal: true)
    _ = tasks.sleep(1s)
    expect 1 <= seance.terminal_output().count("]") < 10
    expect seance.wait_for_exit(5s) == 0
    expect seance.terminal_output().count("]") == 10
  })
}

test "a repeating ghost pauses after each line" {
  with_tool(() => {
    seance = start_command("watch ab --ghost blind --pause 1s", has_terminal: true)
    _ = tasks.sleep(8500ms)
    expect seance.terminal_output().count("]") == 3
    expect seance.wait_for_exit(20s) == 0
    expect seance.terminal_output().count("]") == 10
  })
}

// Comparing.

test "by default, there's a row for each of five noises and three word sizes" {
  with_tool(() => {
    lines = run_command("compare --sittings 1").stdout.lines()
    expect lines.count(line => line.count("%") == 2) == 15
  })
}

test "a ghost's row is the same whichever others are asked for" {
  ghost = each(GhostKind.all)
  with_tool(() => {
    common = "compare --sittings 50 --odds 2 --noise 20 --word-size 2 --seed 5"
    alone = run_command("{common} --ghost {ghost.name}").stdout
    all_three = "--noise 5 --word-size 1 --ghost seeing --ghost prompted --ghost blind"
    together = run_command("{common} {all_three}").stdout
    expect alone.lines()[4].words().list() == together.lines()[4 + Int(ghost)].words().list()
  })
}
