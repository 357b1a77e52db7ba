# Notes

## Open questions about the spec
- **What is a letter?** The spec gives no alphabet. It's one of 32 signs here, so that a letter is
  exactly 5 bits. A message with digits or accents is refused, and not quietly changed.
- **Is a "word" the same as a "stretch"?** It's taken to be: a fixed number of letters, in which a
  space is a letter like any other.
- **What do the sitters know beforehand?** They're given the true rate of mishearing and the
  message's length, and no knocks are charged for either. They know nothing of English.

## Rules that must always hold
1. The sitters' beliefs always add up to exactly the same total.
2. No candidate's weight ever falls to zero, and every knock has an effect until a word is accepted.
3. Every update gives just what weighing each candidate separately would give.
4. The ghost always knocks for the side of the median that the truth is on.
5. The sitters accept a word when it's convincing enough and no sooner, going only by what they heard.
6. The report counts every knock and every wrong word.
7. A million knocks take seconds.
