// The word bank: each blank's answer, mixed with tempting wrong ones.
import random
import ./choices { Phrase }
import ./passage { Blank }

// No blank accepts another's answer.
spec fn has_no_shared_answer(key: [Blank]) -> Bool {
  key.all(blank => key.all(other => {
    other.choices.answer.keys == blank.choices.answer.keys
      or not blank.choices.accepts(other.choices.answer)
  }))
}

// Picks a wrong choice for each blank that has one to spare. What's wrong for one blank is often
// right for another, and would give that one a second right word, so it's passed over.
fn pick_decoys(key: [Blank], edit rng: random.Rng) -> List<Phrase> {
  claim every decoy in result {
    every blank in key { not blank.choices.accepts(decoy) }
  }

  claim every decoy in result {
    any blank in key { decoy.is_among(blank.choices.wrong) }
  }

  var decoys = List<Phrase>()
  for blank in key {
    usable = blank.choices.wrong.filter(choice => {
      not choice.is_among(decoys) and key.all(other => not other.choices.accepts(choice))
    })

    if not usable.is_empty() { decoys.push(usable[rng.below(usable.size)]) }
  }

  decoys
}

// The bank has exactly one right word for each blank.
pub spec fn has_one_right_word_each(bank: [Phrase], key: [Blank]) -> Bool {
  bank.all_distinct(entry => entry.keys) and every blank in key {
    any entry in bank { entry.keys == blank.choices.answer.keys } and every entry in bank {
      if blank.choices.accepts(entry) { entry.keys == blank.choices.answer.keys }
    }
  }
}

// The word is a blank's answer, or else a wrong choice that no blank accepts.
pub spec fn is_bank_word(key: [Blank], word: Phrase) -> Bool {
  any blank in key { blank.choices.answer.keys == word.keys }
    or (any blank in key { word.is_among(blank.choices.wrong) }
      and every blank in key { not blank.choices.accepts(word) })
}

// Says whether the word could be in the sheet's bank, whatever the seed was.
pub fn could_offer(key: [read Blank], word: Phrase) -> Bool {
  claim result == is_bank_word(key, word)

  key.any(blank => blank.choices.answer.keys == word.keys)
    or (key.any(blank => word.is_among(blank.choices.wrong))
      and not key.any(blank => blank.choices.accepts(word)))
}

// The bank is in alphabetical order, which says nothing about the order of the blanks.
pub fn for_key(key: [Blank], edit rng: random.Rng) -> List<Phrase> {
  proved require has_no_shared_answer(key)
  claim has_one_right_word_each(result, key)
  claim every entry in result { is_bank_word(key, entry) }

  entries = key.map(blank => blank.choices.answer) + pick_decoys(key, edit rng)
  choices.without_repeats(entries.sorted_by(entry => entry.keys[..]))
}
