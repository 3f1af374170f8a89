// Chooses the blanks for each sheet.
import random
import ./clues
import ./passage { Blank, Passage, Star, asks_for, fit_together, is_sheet }

// Flaws decide first. A blank whose answer is visible is worse than one that shares a sentence.
const shared_sentence_flaw = 1
const nearby_clue_flaw = 2
const own_paragraph_clue_flaw = 4

// Costs decide among blanks with equal flaws.
const max_crowding_cost = 100  // For being right beside another blank.
const reuse_cost = 80          // For each earlier sheet that had this term, or this blank.
const max_random_cost = 60

const drafts_per_sheet = 12

// What the planner knows about one of the passage's blanks.
data Candidate {
  position: Int,          // How many of the passage's words come before it.
  sentence: (Size, Int),  // Its paragraph, and its sentence there.
  flaws: Int,
  term: Size,   // The index of its term's first blank.
  star: Size?,  // Its term's index in the planner's stars.
  clashes: List<Size> = [],
  uses: Int = 0,
}

// This is worse than repeating a sheet, which any other flaw isn't.
fn Candidate.gives_star_away(self) -> Bool { @star is not none and @flaws > 0 }

fn clue_flaws(source: Passage, index: Size) -> Int {
  blank = source.blanks[index]
  first = clues.find(source, blank).first() else return 0
  if first.paragraph == blank.paragraph { own_paragraph_clue_flaw } else { nearby_clue_flaw }
}

// Any two blanks that don't fit together are listed as clashing.
spec fn lists_clashes(candidates: [Candidate], blanks: [Blank]) -> Bool {
  candidates.size == blanks.size and every i in 0..blanks.size {
    every j in 0..blanks.size {
      i == j or candidates[i].clashes.has(j) or fit_together(blanks[i], blanks[j])
    }
  }
}

// A clash is between two different blanks, and both list it.
spec fn are_mutual(candidates: [Candidate]) -> Bool {
  every i, candidate in candidates {
    every other in candidate.clashes {
      other < candidates.size and other != i and candidates[other].clashes.has(i)
    }
  }
}

// No two of the blanks that are taken clash.
spec fn has_no_clash(is_taken: [Bool], candidates: [Candidate]) -> Bool {
  is_taken.size == candidates.size and every i, candidate in candidates {
    every other in candidate.clashes {
      other < is_taken.size and not (is_taken[i] and is_taken[other])
    }
  }
}

// A blank's star is the one for its term, if there is one.
spec fn has_own_stars(candidates: [Candidate], blanks: [Blank], stars: [Star]) -> Bool {
  candidates.size <= blanks.size and every i, candidate in candidates {
    match candidate.star {
      some(at) => at < stars.size and stars[at].term == blanks[i].term.keys
      none => every star in stars { star.term != blanks[i].term.keys }
    }
  }
}

// One of the blanks that are taken is for the star.
spec fn has_star(is_taken: [Bool], candidates: [Candidate], star: Int) -> Bool {
  any i, candidate in candidates { i < is_taken.size and is_taken[i] and candidate.star == star }
}

fn candidates_of(source: Passage, stars: [Star]) -> List<Candidate> {
  claim lists_clashes(result, source.blanks) and are_mutual(result)
  claim has_own_stars(result, source.blanks, stars)

  var candidates = List<Candidate>()
  for index, blank in source.blanks {
    earlier_words = source.paragraphs[blank.paragraph].words[..blank.starts[0]]
    candidates.push(Candidate {
      position: source.paragraphs[..blank.paragraph].sum(it => it.words.size) + earlier_words.size,
      sentence: (blank.paragraph, earlier_words.count(word => word.ends_sentence())),
      flaws: clue_flaws(source, index),
      term: source.blanks[..index].find_where(other => other.term.keys == blank.term.keys)
        else index,
      star: stars.find_where(star => star.term == blank.term.keys),
    })

    for earlier in 0..index {
      invariant are_mutual(candidates)
      invariant every i in 0..index {
        every j in 0..index {
          i == j or candidates[i].clashes.has(j) or fit_together(source.blanks[i], source.blanks[j])
        }
      }

      invariant every i in 0..earlier {
        (candidates[i].clashes.has(index) and candidates[index].clashes.has(i))
          or fit_together(blank, source.blanks[i])
      }

      if clues.clash(blank, source.blanks[earlier]) {
        candidates[index].clashes.push(earlier)
        candidates[earlier].clashes.push(index)
      }
    }
  }

  candidates
}

// Returns the blanks that clash with any of `own`.
fn clashing_with(candidates: [Candidate], own: [Size]) -> Set<Size> {
  claim every other: Size {
    result.has(other) == any index in own { candidates[index].clashes.has(other) }
  }

  Set.of(own.flat_map(index => candidates[index].clashes))
}

// A starred term's blanks clash with those of no other starred term.
spec fn has_no_star_clash(candidates: [Candidate]) -> Bool {
  every candidate in candidates {
    every other in candidate.clashes {
      other < candidates.size
        and (candidate.star is none
          or candidates[other].star is none
          or candidates[other].star == candidate.star)
    }
  }
}

// No blank of one term clashes with a blank of the other.
spec fn are_apart(a: Star, b: Star, candidates: [Candidate], blanks: [Blank]) -> Bool {
  every i in 0..min(candidates.size, blanks.size) {
    every j in 0..blanks.size {
      if blanks[i].term.keys == a.term and blanks[j].term.keys == b.term {
        not candidates[i].clashes.has(j)
      }
    }
  }
}

// `line` is where the later term's first star is.
pub data StarsClash { earlier: Text, later: Text, line: Int }

// Refuses the first star whose term clashes with that of an earlier one.
fn check_stars(source: Passage, candidates: [Candidate]) {
  proved require are_mutual(candidates) and candidates.size == source.blanks.size
  claim succeeds or source.stars.size >= 2
  claim if succeeds {
    every a in source.stars {
      every b in source.stars { a == b or are_apart(a, b, candidates, source.blanks) }
    }
  }

  starred = source.stars.map(star => source.blanks_of(star.term))
  for at, own in starred {
    invariant every i in 0..at {
      every j in 0..i {
        are_apart(source.stars[i], source.stars[j], candidates, source.blanks)
      }
    }

    clashing = clashing_with(candidates, own)
    for earlier in starred[..at] {
      if earlier.any(index => clashing.has(index)) {
        fail StarsClash {
          earlier: source.spelling(earlier[0]),
          later: source.spelling(own[0]),
          line: source.stars[at].line,
        }
      }
    }
  }
}

// Adds to a set of blanks that don't clash, by taking first those that rule out the fewest others.
// A tangled passage might allow more.
fn filled_up(given: [Bool], candidates: [Candidate]) -> List<Bool> {
  proved require are_mutual(candidates) and has_no_clash(given, candidates)
  claim has_no_clash(result, candidates)
  claim every index, is_given in given { not is_given or result[index] }
  claim candidates.is_empty() or result.has(true)

  fits = candidates.map(candidate => not candidate.clashes.any(other => given[other]))
  rivals = candidates.map(candidate => candidate.clashes.count(other => fits[other]))
  var is_taken = copy given
  for index in List.filled_by(candidates.size, i => i).sorted_by(i => rivals[i]) {
    is_taken[index] = not candidates[index].clashes.any(other => is_taken[other])
  }

  is_taken
}

// Marks a large set of blanks that don't clash, with one for each starred term.
fn fullest_sheet(candidates: [Candidate], star_count: Size) -> List<Bool> {
  proved require are_mutual(candidates) and has_no_star_clash(candidates)
  claim has_no_clash(result, candidates)
  claim every star in 0..star_count { has_star(result, candidates, star) }
  claim candidates.is_empty() or result.has(true)

  var is_taken = List.filled(candidates.size, false)
  without_stars = filled_up(is_taken, candidates)
  for star in 0..star_count {
    invariant every i, candidate in candidates {
      not is_taken[i] or (candidate.star is some(own) and own < star)
    }

    invariant every done in 0..star { has_star(is_taken, candidates, done) }

    // A term's blanks can overlap different terms, so some leave more room than others.
    own = List.filled_by(candidates.size, i => i).filter(i => candidates[i].star == star)
    best = own.min_by(index => {
      clashes = candidates[index].clashes
      displaced = clashes.count(other => without_stars[other] and candidates[other].star != star)
      (displaced, clashes.size, candidates[index].flaws)
    })

    is_taken[best else panic("a starred term has a blank")] = true
  }

  filled_up(is_taken, candidates)
}

pub type Planner {
  pub readonly blanks: ProofOnly<List<Blank>>,  // The passage's.
  pub readonly stars: List<Star>,  // The passage's, in the order that their blanks are chosen.
  candidates: List<Candidate>,
  fullest: List<Bool>,
  word_count: Int,
  rng: random.Rng,
  turns: List<Int>,  // How many sheets have had each term, at the index of its first blank.
  earlier_sheets: Set<List<Size>> = Set(),
}
  claim lists_clashes(@candidates, @blanks)
  claim has_no_clash(@fullest, @candidates)
  claim has_own_stars(@candidates, @blanks, @stars) and has_no_star_clash(@candidates)
  claim every star in 0..@stars.size { has_star(@fullest, @candidates, star) }

pub fn Planner.new(source: Passage, take rng: random.Rng) -> Planner {
  claim succeeds or source.stars.size >= 2
  claim if succeeds {
    result.blanks == source.blanks and is_permutation(result.stars, source.stars)
  }

  claim if succeeds { source.blanks.is_empty() or result.capacity() >= 1 }

  // Terms with a choice of paragraphs come last, so that they can keep away from the others.
  var stars = source.stars
  stars.sort_by_int(star => source.blanks_of(star.term).size)
  candidates = candidates_of(source, stars)
  check_stars(source, candidates)
  word_count = source.paragraphs.sum(paragraph => paragraph.words.size)
  Planner {
    blanks: proof_only(source.blanks),
    fullest: fullest_sheet(candidates, stars.size),
    turns: List.filled(candidates.size, 0),
    stars,
    candidates,
    word_count,
    rng,
  }
}

// The most blanks that a sheet can be asked to have. It doesn't depend on the seed.
pub fn Planner.capacity(self) -> Size { @fullest.count(is_taken => is_taken) }

pub fn Planner.clashing_with(self, own: [Size]) -> Set<Size> { clashing_with(@candidates, own) }

data Draft { chosen: List<Size> = [], stars_given_away: Int = 0, flaws: Int = 0, cost: Int = 0 }

fn Draft.with_blank(self, index: Size) -> List<Size> { (@chosen + [index]).sorted() }

// A blank that a draft could still add, and what adding it would cost.
data Offer {
  index: Size,
  turns: Int,  // Its term's.
  random_cost: Int,
  crowding: Int = 0,
  shares_sentence: Bool = false,
}

fn Offer.cost(self, used: Int) -> Int { used * reuse_cost + @random_cost + @crowding }

fn Planner.flaws(self, offer: Offer) -> Int {
  @candidates[offer.index].flaws + if offer.shares_sentence { shared_sentence_flaw } else { 0 }
}

// The offer with the lowest rank is the best one to add to the draft. `used` counts its term's
// turns when a term is being chosen, and the blank's own when it's one of that term's paragraphs.
inline fn Planner.rank(
  self,
  offer: Offer,
  used: Int,
  draft: Draft,
  is_last: Bool,
) -> (Bool, Int, Int) {
  repeats = is_last and @earlier_sheets.has(draft.with_blank(offer.index))
  (repeats, @flaws(offer), offer.cost(used))
}

// Says whether the blank would neither clash nor share a sentence with one of the draft's.
fn Planner.is_clear_of(self, draft: Draft, index: Size) -> Bool {
  draft.chosen.all(chosen => {
    other = @candidates[chosen]
    other.sentence != @candidates[index].sentence and not other.clashes.has(index)
  })
}

// How many more sheets have had this blank than another of its term's that would do as well.
fn Planner.lead(self, own: Candidate, draft: Draft) -> Int {
  var least = own.uses
  for index in own.clashes {  // A term's blanks all clash with each other.
    other = @candidates[index]
    is_behind = other.term == own.term and other.flaws == own.flaws and other.uses < least
    if is_behind and @is_clear_of(draft, index) { least = other.uses }
  }

  own.uses - least
}

// Chooses a term, and then one of its paragraphs. Returns that offer's position.
fn Planner.best_offer(self, offers: [Offer], draft: Draft, is_last: Bool) -> Int? {
  var best = try offers.find_min_by(offer => @rank(offer, offer.turns, draft, is_last))

  // A blank with no clashes is its term's only one, and most are.
  if @candidates[offers[best].index].clashes.is_empty() { return best }
  for at, offer in offers {
    other = @candidates[offer.index]
    own = @candidates[offers[best].index]
    if other.term != own.term { continue }
    if @rank(offer, other.uses, draft, is_last) < @rank(offers[best], own.uses, draft, is_last) {
      best = at
    }
  }

  best
}

// Adds the best blank of each starred term, and then the best that's left, again and again. It
// picks the last one so as not to repeat an earlier sheet. Returns none if the blanks run out.
fn Planner.draft(edit self, count: Size, keeps_to_fullest: Bool) -> Draft? {
  proved require @stars.size <= count
  claim @blanks == old @blanks and @stars == old @stars and @fullest == old @fullest
  claim if keeps_to_fullest and count <= @capacity() { result is not none }
  claim if result is some(made) { made.chosen.size == count and is_sheet(made.chosen, @blanks) }
  claim if result is some(made) {
    every star in @stars { asks_for(made.chosen, star.term, @blanks) }
  }

  var offers = List<Offer>(), draft = Draft {}
  for index, candidate in @candidates {
    invariant every offer in offers { offer.index < index }
    invariant every i in 0..index {
      not @fullest[i] or any offer in offers { offer.index == i }
    }

    invariant if keeps_to_fullest {
      offers.size == @fullest[..index].count(is_taken => is_taken)
        and every offer in offers { @fullest[offer.index] }
    }

    if keeps_to_fullest and not @fullest[index] { continue }
    offers.push(Offer {
      index,
      turns: @turns[candidate.term],
      random_cost: @rng.below(max_random_cost),
    })
  }

  while draft.chosen.size < count {
    invariant if keeps_to_fullest {
      offers.size + draft.chosen.size == @capacity()
        and every offer in offers { @fullest[offer.index] }
    }

    invariant every index in draft.chosen { index < @blanks.size }
    invariant offers.all_distinct(offer => offer.index)
    invariant draft.chosen.all_distinct(index => index)
    invariant every a in draft.chosen {
      every b in draft.chosen { a == b or fit_together(@blanks[a], @blanks[b]) }
    }

    invariant every offer in offers {
      every index in draft.chosen {
        offer.index != index and fit_together(@blanks[index], @blanks[offer.index])
      }
    }

    // The starred terms are placed in order, and each of the rest still has a blank on offer.
    invariant every done in 0..min(draft.chosen.size, @stars.size) {
      @candidates[draft.chosen[done]].star == done
    }

    invariant every later in draft.chosen.size..@stars.size {
      any offer in offers { @candidates[offer.index].star == later }
    }

    is_last = draft.chosen.size == count - 1
    star = draft.chosen.size
    best = try if star < @stars.size {
      offers.find_min_by(offer => {
        candidate = @candidates[offer.index]
        (
          candidate.star != star,
          candidate.gives_star_away(),
          @rank(offer, candidate.uses, draft, is_last),
        )
      })
    } else {
      @best_offer(offers, draft, is_last)
    }

    taken = offers.swap_remove(best)
    added = @candidates[taken.index]

    // Drafts may put a term in different paragraphs, so one that's out of turn costs more.
    draft.cost += taken.cost(taken.turns + @lead(added, draft))
    draft.flaws += @flaws(taken)
    draft.chosen.push(taken.index)
    if added.gives_star_away() { draft.stars_given_away += 1 }
    offers.retain(offer => not added.clashes.has(offer.index))
    even_spacing = @word_count.ceil_div(count)
    for edit offer in offers {
      other = @candidates[offer.index]
      shortfall = even_spacing - (other.position - added.position).abs()
      offer.crowding = max(offer.crowding, max_crowding_cost * shortfall / even_spacing)
      if other.sentence == added.sentence { offer.shares_sentence = true }
    }
  }

  draft.chosen.sort()
  draft
}

// Returns the next sheet's blanks, as indexes in the passage's, in reading order. It's the best of
// several drafts, and repeats an earlier sheet only if they all do, or give more starred terms
// away.
pub fn Planner.next_sheet(edit self, count: Size) -> List<Size> {
  require @stars.size <= count <= @capacity()
  proved require @stars.size <= count <= @capacity()
  claim @blanks == old @blanks and @stars == old @stars and @capacity() == old @capacity()
  claim result.size == count and is_sheet(result, @blanks)
  claim every star in @stars { asks_for(result, star.term, @blanks) }

  // An early choice can rule out too many others, so one draft keeps to blanks that are known to
  // fit.
  var drafts = List<Draft>()
  for at in 0..drafts_per_sheet {
    if @draft(count, keeps_to_fullest: at == 0) is some(draft) { drafts.push(draft) }
  }

  // This shows that the panic below can't happen.
  prove drafts.size > 0
  best = drafts.min_by(
    draft => (draft.stars_given_away, @earlier_sheets.has(draft.chosen), draft.flaws, draft.cost)
  ) else panic("a draft from the fullest sheet never runs out")
  for index in best.chosen {
    @candidates[index].uses += 1
    @turns[@candidates[index].term] += 1
  }

  @earlier_sheets.add(best.chosen)
  best.chosen
}
