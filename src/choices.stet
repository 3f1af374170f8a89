// What counts as a right answer for a blank, and what's offered as a wrong one.
import unicode
import ./words { Word }

// A term or an answer. Two phrases are the same answer if their keys are equal.
pub type Phrase { pub readonly text: Text, pub readonly keys: List<Text> } where keys.size > 0

// Quotes around a phrase and punctuation after it aren't part of it. Returns none if that leaves
// nothing.
pub fn Phrase.of_words(written: [Word]) -> Phrase? {
  first = try written.find_where(word => not words.is_quote(word.key))
  last = try written.find_last_where(word => {
    not words.is_quote(word.key) and word.key is not "." | "..." | "," | ";" | ":" | "!" | "?"
  })

  kept = written[first..last + 1]
  Phrase { text: words.join(kept), keys: kept.map(word => word.key) }
}

pub fn Phrase.read(text: Str) -> Phrase? { Phrase.of_words(words.split(text)) }

// Reads "run - off" as "run-off". Returns none if there's no hyphen, as in most answers.
pub fn Phrase.read_closed_up(text: Str) -> Phrase? {
  if not text.chars.any(c => words.is_hyphen(c)) { return none }
  Phrase.read(words.close_up_hyphens(text))
}

pub fn Phrase.lowercase(self) -> Phrase { Phrase { text: unicode.lower(@text), keys: @keys } }

pub fn Phrase.is_among(self, phrases: [Phrase]) -> Bool {
  claim result == any other in phrases { other.keys == @keys }

  phrases.any(other => other.keys == @keys)
}

// Keeps the first spelling of each answer.
pub fn without_repeats(phrases: [Phrase]) -> List<Phrase> {
  claim every phrase in phrases {
    any kept in result { kept.keys == phrase.keys }
  }

  claim every kept in result { phrases.has(kept) }
  claim every i in 0..result.size {
    every j in 0..i { result[i].keys != result[j].keys }
  }

  var kept = List<Phrase>()
  for phrase in phrases {
    if not phrase.is_among(kept) { kept.push(phrase) }
  }

  kept
}

pub type Choices {
  pub readonly answer: Phrase,        // The one that's printed in the word bank and the key.
  pub readonly others: List<Phrase>,  // These are accepted too.
  pub readonly wrong: List<Phrase>,
}
  // No wrong choice is also an accepted answer.
  claim every choice in @wrong { not @accepts(choice) }

pub data WrongButAccepted { choice: Text }

pub fn Choices.new(answer: Phrase, others: [Phrase], wrong: [Phrase]) -> Choices {
  claim fails == any choice in wrong { choice.keys == answer.keys or choice.is_among(others) }
  claim if succeeds { result.answer == answer }
  claim if succeeds {
    every other in others { result.accepts(other) }
  }

  claim if succeeds {
    every other in result.others { others.has(other) }
  }

  claim if succeeds {
    every choice in wrong { choice.is_among(result.wrong) }
  }

  claim if succeeds {
    every choice in result.wrong { wrong.has(choice) }
  }

  for choice in wrong {
    if choice.keys == answer.keys or choice.is_among(others) {
      fail WrongButAccepted { choice: choice.text }
    }
  }

  Choices {
    answer,
    others: without_repeats(others).filter(other => other.keys != answer.keys),
    wrong: without_repeats(wrong),
  }
}

pub fn Choices.accepts(self, typed: Phrase) -> Bool {
  claim result == any accepted in [@answer] + @others { accepted.keys == typed.keys }

  typed.keys == @answer.keys or typed.is_among(@others)
}

pub fn Choices.accepted(self) -> List<Phrase> { [@answer] + @others }
