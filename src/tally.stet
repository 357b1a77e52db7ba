// What any ghost's sitting comes to, and how sittings are added up.
import ./board { Word }

pub data Tally {
  words: Int = 0,
  wrong_words: Int = 0,
  letters: Int = 0,
  knocks: Int = 0,
  misheard: Int = 0,
}

pub data Outcome { accepted: Word, tally: Tally }

pub spec fn is_sum(total: Tally, first: Tally, second: Tally) -> Bool {
  total.words == first.words + second.words
    and total.wrong_words == first.wrong_words + second.wrong_words
    and total.letters == first.letters + second.letters
    and total.knocks == first.knocks + second.knocks
    and total.misheard == first.misheard + second.misheard
}

pub fn Tally.add(edit self, other: Tally) {
  claim is_sum(self, old self, other)

  @words += other.words
  @wrong_words += other.wrong_words
  @letters += other.letters
  @knocks += other.knocks
  @misheard += other.misheard
}

pub fn Tally.knocks_per_letter(self) -> F64 { F64(@knocks) / F64(@letters) }
