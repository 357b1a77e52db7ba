fn transcript(
  message: Str,
  size: WordSize,
  conditions: Conditions,
  seed: u64,
  ghost: GhostKind = :seeing,
) -> Text {
  var text = ""
  stage(board.spell(message, size), ghost, conditions, seed, line => {
    text.add("{line.utf8_lossy()}\n")
  })

  text
}

// K is letter 11, which is 01011 in binary.
test "with no noise, a sitting is a binary search" {
  expect transcript("k", 4, Conditions { noise: 0, odds: 1000 }, 3) == """
    The lamp is turned down. The sitters mishear 0% of the knocks.
    Words are accepted at over 1,000 to 1. Seed 3.
    The bars show their belief about the letter in lower case. * marks a mishearing.

    Word 1 of 1, one of 32 candidates
    knock  ghost  heard  _ABCDEFGHIJKLMNOPQRSTUVWXYZ.,?!'  bits  message
        1  low    low    ▂▂▂▂▂▂▂▂▂▂▂▂▂▂▂▂                   4.0  [_]
        2  high   high           ▃▃▃▃▃▃▃▃                   3.0  [h]
        3  low    low            ▄▄▄▄                       2.0  [h]
        4  high   high             ▆▆                       1.0  [j]
        5  high   high              █                       0.0  [k]
    The sitters accept "K".

    The table falls still.
      The ghost meant    "K"
      The sitters wrote  "K"
      Wrong words        0 of 1
      Knocks             5, with 0 misheard
      Knocks per letter  5.00, against 5.00 at capacity

    """
}

test "the summary owns up to each wrong word and misheard knock in the transcript" {
  message = "BEWARE THE IDES"
  lines_text = transcript(message, 1, Conditions { noise: each(20, 80), odds: 2 }, each(1, 2, 3))
  lines = lines_text.lines()
  wrote = lines[lines.size - 4].split('"').get(1) else panic("the message is quoted")
  wrong = List.filled_by(message.size, i => Int(wrote[i] != message[i])).sum()
  expect wrong > 0 and lines_text.count("WRONG") == wrong
  expect lines.has("  Wrong words        {wrong} of 15")

  knocks = lines.filter(line => line.ends_with("]"))
  misheard = knocks.count(line => line.contains("low") and line.contains("high"))
  expect knocks.count(line => line.contains("*")) == misheard
  expect lines.has("  Knocks             {knocks.size}, with {misheard} misheard")
}

test "the summary owns up to each wrong word and knock that a repeating ghost's lines show" {
  message = "BEWARE THE IDES OF MARCH"
  noise = each(30, 70)
  text = transcript(message, 1, Conditions { noise, odds: 1 }, 1, each(:blind, :prompted))
  var knocks = 0, misheard = 0
  for line in text.lines().filter(line => line.ends_with("]")) {
    [_, meant, low, high, taken, ..] = line.words().list() else panic("a bit has six columns")
    (lows, highs) = (low.to_int() else panic("a count"), high.to_int() else panic("a count"))
    expect taken.starts_with("low") == if noise < 50 { lows > highs } else { lows < highs }
    expect taken.ends_with("*") == (taken != meant)
    knocks += lows + highs
    misheard += if meant == "low" { highs } else { lows }
  }

  wrong = text.split_text("\nWord ").list()[1..].count(word => word.contains("*"))
  expect wrong > 0 and text.count("WRONG") == wrong
  expect text.contains("  Wrong words        {wrong} of 24\n")
  expect text.contains("  Knocks             {knocks.with_commas()}, with {misheard} misheard\n")
}

test "every line fits in 80 columns" {
  conditions = Conditions { noise: 5, odds: 1000 }
  text = transcript("IS THERE ANYBODY THERE?", each(1, 8), conditions, 1, each(GhostKind.all))
  expect text.lines().all(line => line.char_count() <= 80)
}

test "a short message, or a word of very many lines, isn't printed in parallel" {
  long = board.spell("GHOST ".repeat(200), 8)
  expect suits_parallel(long, Conditions { noise: 10, odds: 1000 })
  expect suits_parallel(long, Conditions { noise: 100, odds: 1000 })
  expect not suits_parallel(long[..3], Conditions { noise: 10, odds: 1000 })
  expect not suits_parallel(long, Conditions { noise: each(49, 51), odds: 1000 })
}
