// What the planner works out once about each of the passage's blanks.
import ./clashes
import ./clues
import ./passage { Blank, Passage, Star, fit_together }

// A blank whose answer is visible has one of these flaws.
const nearby_clue_flaw = 2
const own_paragraph_clue_flaw = 4

// A list of candidates has one for each of the passage's blanks, at the same index.
pub data Candidate {
  position: Int,          // How many of the passage's words come before it.
  sentence: (Size, Int),  // Its paragraph, and its sentence there.
  flaws: Int,
  term: Size,   // Its term's number. Terms count from 0, in reading order.
  star: Size?,  // Its term's index in the planner's stars.
  clashes: List<Size> = [],
}

// This is worse than repeating a sheet, which any other flaw isn't.
pub fn Candidate.gives_star_away(self) -> Bool { @star is not none and @flaws > 0 }

fn clue_flaws(source: Passage, index: Size) -> Int {
  blank = source.blanks[index]
  first = clues.find(source, blank).first() else return 0
  if first.paragraph == blank.paragraph { own_paragraph_clue_flaw } else { nearby_clue_flaw }
}

// Any two blanks that don't fit together are listed as clashing.
pub spec fn lists_clashes(candidates: [Candidate], blanks: [Blank]) -> Bool {
  candidates.size == blanks.size and every i in 0..blanks.size {
    every j in 0..blanks.size {
      i == j or candidates[i].clashes.has(j) or fit_together(blanks[i], blanks[j])
    }
  }
}

// A clash is between two different blanks, and both list it.
pub spec fn are_mutual(candidates: [Candidate]) -> Bool {
  every i, candidate in candidates {
    every other in candidate.clashes {
      other < candidates.size and other != i and candidates[other].clashes.has(i)
    }
  }
}

// A blank's star is the one for its term, if there is one.
pub spec fn has_own_stars(candidates: [Candidate], blanks: [Blank], stars: [Star]) -> Bool {
  candidates.size <= blanks.size and every i, candidate in candidates {
    match candidate.star {
      some(at) => at < stars.size and stars[at].term == blanks[i].term.keys
      none => every star in stars { star.term != blanks[i].term.keys }
    }
  }
}

// A term's blanks all have the same star, or none.
pub spec fn terms_share_stars(candidates: [Candidate]) -> Bool {
  every a in candidates {
    every b in candidates { a.term != b.term or a.star == b.star }
  }
}

// A blank's star depends only on its term, which is why `terms_share_stars` holds.
spec fn has_stars_of_terms(candidates: [Candidate], terms: [[Text]], stars: [Star]) -> Bool {
  every candidate in candidates {
    candidate.term < terms.size
      and candidate.star == stars.find_where(star => star.term == terms[candidate.term])
  }
}

pub fn candidates_of(source: Passage, stars: [Star]) -> List<Candidate> {
  claim lists_clashes(result, source.blanks) and are_mutual(result)
  claim has_own_stars(result, source.blanks, stars)
  claim terms_share_stars(result)

  terms = Set.of(source.blanks.map(blank => blank.term.keys[..])).keys()
  var candidates = List<Candidate>()
  for index, blank in source.blanks {
    earlier_words = source.paragraphs[blank.paragraph].words[..blank.starts[0]]
    candidates.push(Candidate {
      position: source.paragraphs[..blank.paragraph].sum(it => it.words.size) + earlier_words.size,
      sentence: (blank.paragraph, earlier_words.count(word => word.ends_sentence())),
      flaws: clue_flaws(source, index),
      term: terms.find(blank.term.keys) else panic("every blank's term is listed"),
      star: stars.find_where(star => star.term == blank.term.keys),
    })

    for earlier in 0..index {
      invariant are_mutual(candidates) and has_stars_of_terms(candidates, terms, stars)
      invariant every i in 0..index {
        every j in 0..index {
          i == j or candidates[i].clashes.has(j) or fit_together(source.blanks[i], source.blanks[j])
        }
      }

      invariant every i in 0..earlier {
        (candidates[i].clashes.has(index) and candidates[index].clashes.has(i))
          or fit_together(blank, source.blanks[i])
      }

      if clashes.clash(blank, source.blanks[earlier]) {
        candidates[index].clashes.push(earlier)
        candidates[earlier].clashes.push(index)
      }
    }
  }

  candidates
}

// Returns each term's blanks, at the term's number.
pub fn blanks_by_term(candidates: [Candidate]) -> List<List<Size>> {
  var blanks = List<List<Size>>()
  for index, candidate in candidates {
    blanks.grow_to(candidate.term + 1, [])
    blanks[candidate.term].push(index)
  }

  blanks
}

// Returns the blanks that clash with any of `own`.
pub fn clashing_with(candidates: [Candidate], own: [Size]) -> Set<Size> {
  claim every other: Size {
    result.has(other) == any index in own { candidates[index].clashes.has(other) }
  }

  Set.of(own.flat_map(index => candidates[index].clashes))
}
