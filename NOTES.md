# Notes

## Open questions about the spec
- **Are the proofs of rules 1 and 2 worth some speed at almost pure noise?** It's taken that they
  are. A pool holds integers, since the prover can't show that scaling floats is exact. Floats would
  save about a fifth of the time of `compare` at 49%, and little or none at 45% or less.
- **Does "a million knocks take seconds" cover `watch` at a table that's almost pure noise?** It's
  taken not to. At 49% an 8-letter word takes over 100,000 knocks, and each line's `bits` visits tens
  of thousands of runs. That's allowed, but it takes minutes. `compare` takes seconds at any noise.
- **What is a letter?** The spec gives no alphabet. It's one of 32 signs here, so that a letter is
  exactly 5 bits. A message with digits or accents is refused, and not quietly changed.
- **Is a "word" the same as a "stretch"?** It's taken to be: a fixed number of letters, in which a
  space is a letter like any other.
- **What do the sitters know beforehand?** They're given the true rate of mishearing and the
  message's length, and no knocks are charged for either. They know nothing of English.

## Rules that must always hold
1. The sitters' beliefs always add up to exactly the same total.
2. No candidate's weight ever falls to zero, and every knock has an effect until a word is accepted.
3. Every update gives just what weighing each candidate separately would give.
4. The ghost always knocks for the side of the median that the truth is on.
5. The sitters accept a word when it's convincing enough and no sooner, going only by what they heard.
6. The report counts every knock and every wrong word.
7. A million knocks take seconds, unless they're watched at almost pure noise (see above).

## Other rules that a user would notice
- Lower-case letters are sent as capitals, and an empty message is refused.
- A message's last word may be short. It has fewer candidates, and isn't padded.
- A wrong word is never sent again. Its knocks and letters count toward knocks per letter.
- Wrong words don't change the exit code, which is 0. A bad message or option exits with 2.
- The options and the seed decide all of the output, whatever the number of cores. Without `--seed`,
  a new one is chosen and printed.
- The rows of a comparison share their seed, so a row is the same whichever others are asked for.
- Nobody is ruled out even with no noise. So with 8 letters and very long odds, a word then sometimes
  takes a knock or two more than its 40 bits.
