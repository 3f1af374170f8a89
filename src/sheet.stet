// One worksheet: the passage with some blanks cut out, and its key.
import ./passage { Blank, Passage }
import ./words { Term, Word, appears_at }

// What a sheet has in place of one of the passage's words. A gap doesn't hold the word that it
// hides, so nothing that prints a sheet can leak it.
pub type Piece = word(Word) | gap(Gap)

pub data Gap {
  blank: Size,        // An index in the key.
  before: Text,       // The space or hyphen before the hidden word.
  begins_term: Bool,  // An appearance of the term starts at this word.
}

pub type Sheet {
  pub readonly key: List<Blank>,
  pub readonly pieces: List<List<Piece>>,  // A list for each of the passage's paragraphs.
}

// The word at `at` is part of an appearance of the term.
spec fn is_part_of(written: [Word], term: Term, at: Int) -> Bool {
  any start in 0..written.size {
    appears_at(written, term, start) and start <= at < start + term.size()
  }
}

// Every appearance of the term is a gap, and has this blank's number.
spec fn hides_all(pieces: [Piece], written: [Word], term: Term, blank: Int) -> Bool {
  every at in 0..written.size {
    if is_part_of(written, term, at) { pieces.get(at) is some(:gap(gap)) and gap.blank == blank }
  }
}

// Each piece is the passage's own word, or else a gap whose number the key answers with the term
// that was there.
spec fn matches_key(pieces: [Piece], written: [Word], paragraph: Int, key: [Blank]) -> Bool {
  pieces.size == written.size and every at, piece in pieces {
    match piece {
      :word(word) => word == written[at]
      :gap(gap) => gap.blank < key.size
        and gap.before == written[at].before
        and gap.begins_term == appears_at(written, key[gap.blank].term, at)
        and key[gap.blank].paragraph == paragraph
        and is_part_of(written, key[gap.blank].term, at)
    }
  }
}

// Says, for each word, whether it's part of an appearance of the term.
fn words_of_term(written: [Word], term: Term) -> List<Bool> {
  claim result.size == written.size
  claim every at in 0..written.size { result[at] == is_part_of(written, term, at) }

  var is_part = List.filled(written.size, false)
  for start in 0..written.size {
    if not appears_at(written, term, start) { continue }
    for at in start..start + term.size() { is_part[at] = true }
  }

  is_part
}

// No word of the paragraph is part of two blanks.
spec fn are_apart(key: [Blank], written: [Word], paragraph: Int) -> Bool {
  every i in 0..key.size {
    every j in 0..i {
      if key[i].paragraph == paragraph and key[j].paragraph == paragraph {
        every at in 0..written.size {
          not (is_part_of(written, key[i].term, at) and is_part_of(written, key[j].term, at))
        }
      }
    }
  }
}

fn cut_out(written: [Word], paragraph: Size, key: [Blank]) -> List<Piece> {
  proved require are_apart(key, written, paragraph)
  claim never panics
  claim matches_key(result, written, paragraph, key)
  claim every number, blank in key {
    if blank.paragraph == paragraph { hides_all(result, written, blank.term, number) }
  }

  var pieces = written.map(word => Piece.word(word))
  for number, blank in key {
    invariant matches_key(pieces, written, paragraph, key[..number])

    if blank.paragraph != paragraph { continue }
    for at, is_part in words_of_term(written, blank.term) {
      if not is_part { continue }
      if pieces[at] is :gap(_) { panic("blanks that overlap are never chosen together") }
      begins_term = appears_at(written, blank.term, at)
      pieces[at] = :gap(Gap { blank: number, before: written[at].before, begins_term })
    }
  }

  pieces
}

// `chosen` has indexes in the passage's blanks, in the order that they're to be numbered.
pub fn Sheet.new(source: Passage, chosen: [Size]) -> Sheet {
  require every index in chosen { index < source.blanks.size }
  proved require passage.is_sheet(chosen, source.blanks)
  claim result.key == chosen.map(index => source.blanks[index])
  claim result.pieces.size == source.paragraphs.size

  // Every key matches its own sheet, blank for blank.
  claim every index, paragraph in source.paragraphs {
    matches_key(result.pieces[index], paragraph.words, index, result.key)
  }

  // The key has no answer without a gap.
  claim every number, blank in result.key {
    result.pieces[blank.paragraph][blank.starts[0]] is :gap(gap) and gap.blank == number
  }

  // A term is blanked only if its other appearances in that paragraph are hidden too.
  claim every index, paragraph in source.paragraphs {
    every number, blank in result.key {
      if blank.paragraph == index {
        hides_all(result.pieces[index], paragraph.words, blank.term, number)
      }
    }
  }

  key = chosen.map(index => source.blanks[index])
  var pieces = List<List<Piece>>()
  for index, paragraph in source.paragraphs {
    invariant pieces.size == index  // A list for each paragraph that's done.

    // Those paragraphs match the key.
    invariant every done in 0..index {
      matches_key(pieces[done], source.paragraphs[done].words, done, key)
    }

    // They hide every appearance of their blanks' terms.
    invariant every done in 0..index {
      every number, blank in key {
        if blank.paragraph == done {
          hides_all(pieces[done], source.paragraphs[done].words, blank.term, number)
        }
      }
    }

    pieces.push(cut_out(paragraph.words, index, key))
  }

  Sheet { key, pieces }
}
