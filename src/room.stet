// Finds room on a sheet: whether the starred terms fit together, and how many blanks fit with them.
// None of this depends on the seed.
import ./candidate { Candidate, are_mutual, clashing_with }
import ./passage { Blank, Passage, Star }

// No two of the blanks that are taken clash.
pub spec fn has_no_clash(is_taken: [Bool], candidates: [Candidate]) -> Bool {
  is_taken.size == candidates.size and every i, candidate in candidates {
    every other in candidate.clashes {
      other < is_taken.size and not (is_taken[i] and is_taken[other])
    }
  }
}

// One of the blanks that are taken is for the star.
pub spec fn has_star(is_taken: [Bool], candidates: [Candidate], star: Int) -> Bool {
  any i, candidate in candidates { i < is_taken.size and is_taken[i] and candidate.star == star }
}

// A starred term's blanks clash with those of no other starred term.
pub spec fn has_no_star_clash(candidates: [Candidate]) -> Bool {
  every candidate in candidates {
    every other in candidate.clashes {
      other < candidates.size
        and (candidate.star is none
          or candidates[other].star is none
          or candidates[other].star == candidate.star)
    }
  }
}

// No blank of one term clashes with a blank of the other.
spec fn are_apart(a: Star, b: Star, candidates: [Candidate], blanks: [Blank]) -> Bool {
  every i in 0..min(candidates.size, blanks.size) {
    every j in 0..blanks.size {
      if blanks[i].term.keys == a.term and blanks[j].term.keys == b.term {
        not candidates[i].clashes.has(j)
      }
    }
  }
}

// `line` is where the later term's first star is.
pub data StarsClash { earlier: Text, later: Text, line: Int }

// Refuses the first star whose term clashes with that of an earlier one.
pub fn check_stars(source: Passage, candidates: [Candidate]) {
  proved require are_mutual(candidates) and candidates.size == source.blanks.size
  claim succeeds or source.stars.size >= 2
  claim if succeeds {
    every a in source.stars {
      every b in source.stars { a == b or are_apart(a, b, candidates, source.blanks) }
    }
  }

  starred = source.stars.map(star => source.blanks_of(star.term))
  for at, own in starred {
    invariant every i in 0..at {
      every j in 0..i {
        are_apart(source.stars[i], source.stars[j], candidates, source.blanks)
      }
    }

    clashing = clashing_with(candidates, own)
    for earlier in starred[..at] {
      if earlier.any(index => clashing.has(index)) {
        fail StarsClash {
          earlier: source.spelling(earlier[0]),
          later: source.spelling(own[0]),
          line: source.stars[at].line,
        }
      }
    }
  }
}

// Adds to a set of blanks that don't clash, by taking first those that rule out the fewest others.
// A tangled passage might allow more.
fn filled_up(given: [Bool], candidates: [Candidate]) -> List<Bool> {
  proved require are_mutual(candidates) and has_no_clash(given, candidates)
  claim has_no_clash(result, candidates)
  claim every index, is_given in given { not is_given or result[index] }
  claim candidates.is_empty() or result.has(true)

  fits = candidates.map(candidate => not candidate.clashes.any(other => given[other]))
  rivals = candidates.map(candidate => candidate.clashes.count(other => fits[other]))
  var is_taken = copy given
  for index in List.filled_by(candidates.size, i => i).sorted_by(i => rivals[i]) {
    is_taken[index] = not candidates[index].clashes.any(other => is_taken[other])
  }

  is_taken
}

// Marks a large set of blanks that don't clash, with one for each starred term.
pub fn fullest_sheet(candidates: [Candidate], star_count: Size) -> List<Bool> {
  proved require are_mutual(candidates) and has_no_star_clash(candidates)
  claim has_no_clash(result, candidates)
  claim every star in 0..star_count { has_star(result, candidates, star) }
  claim candidates.is_empty() or result.has(true)

  var is_taken = List.filled(candidates.size, false)
  without_stars = filled_up(is_taken, candidates)
  for star in 0..star_count {
    invariant every i, candidate in candidates {
      not is_taken[i] or (candidate.star is some(own) and own < star)
    }

    invariant every done in 0..star { has_star(is_taken, candidates, done) }

    // A term's blanks can overlap different terms, so some leave more room than others.
    own = List.filled_by(candidates.size, i => i).filter(i => candidates[i].star == star)
    best = own.min_by(index => {
      clashes = candidates[index].clashes
      displaced = clashes.count(other => without_stars[other] and candidates[other].star != star)
      (displaced, clashes.size, candidates[index].flaws)
    })

    is_taken[best else panic("a starred term has a blank")] = true
  }

  filled_up(is_taken, candidates)
}
