// Chooses the blanks for each sheet.
import random
import ./clues
import ./passage { Blank, Passage, fit_together, is_sheet }

// Flaws decide first. A blank whose answer is visible is worse than one that shares a sentence.
const shared_sentence_flaw = 1
const nearby_clue_flaw = 2
const own_paragraph_clue_flaw = 4

// Costs decide among blanks with equal flaws.
const max_crowding_cost = 100  // For being right beside another blank.
const reuse_cost = 80          // For each earlier sheet that had this blank.
const max_random_cost = 60

const drafts_per_sheet = 12

// What the planner knows about one of the passage's blanks.
data Candidate {
  position: Int,          // How many of the passage's words come before it.
  sentence: (Size, Int),  // Its paragraph, and its sentence there.
  flaws: Int,
  clashes: List<Size> = [],
  uses: Int = 0,
}

fn clue_flaws(source: Passage, index: Size) -> Int {
  blank = source.blanks[index]
  first = clues.find(source, blank).first() else return 0
  if first.paragraph == blank.paragraph { own_paragraph_clue_flaw } else { nearby_clue_flaw }
}

// Any two blanks that don't fit together are listed as clashing.
spec fn lists_clashes(candidates: [Candidate], blanks: [Blank]) -> Bool {
  candidates.size == blanks.size and every i in 0..blanks.size {
    every j in 0..blanks.size {
      i == j or candidates[i].clashes.has(j) or fit_together(blanks[i], blanks[j])
    }
  }
}

// A clash is between two different blanks, and both list it.
spec fn are_mutual(candidates: [Candidate]) -> Bool {
  every i, candidate in candidates {
    every other in candidate.clashes {
      other < candidates.size and other != i and candidates[other].clashes.has(i)
    }
  }
}

// No two of the blanks that are taken clash.
spec fn has_no_clash(is_taken: [Bool], candidates: [Candidate]) -> Bool {
  is_taken.size == candidates.size and every i, candidate in candidates {
    every other in candidate.clashes {
      other < is_taken.size and not (is_taken[i] and is_taken[other])
    }
  }
}

fn candidates_of(source: Passage) -> List<Candidate> {
  claim lists_clashes(result, source.blanks) and are_mutual(result)

  var candidates = List<Candidate>()
  for index, blank in source.blanks {
    earlier_words = source.paragraphs[blank.paragraph].words[..blank.starts[0]]
    candidates.push(Candidate {
      position: source.paragraphs[..blank.paragraph].sum(it => it.words.size) + earlier_words.size,
      sentence: (blank.paragraph, earlier_words.count(word => word.ends_sentence())),
      flaws: clue_flaws(source, index),
    })

    for earlier in 0..index {
      invariant are_mutual(candidates)
      invariant every i in 0..index {
        every j in 0..index {
          i == j or candidates[i].clashes.has(j) or fit_together(source.blanks[i], source.blanks[j])
        }
      }

      invariant every i in 0..earlier {
        (candidates[i].clashes.has(index) and candidates[index].clashes.has(i))
          or fit_together(blank, source.blanks[i])
      }

      if clues.clash(blank, source.blanks[earlier]) {
        candidates[index].clashes.push(earlier)
        candidates[earlier].clashes.push(index)
      }
    }
  }

  candidates
}

// Marks a large set of blanks that don't clash, by taking those with the fewest clashes first. A
// tangled passage might allow a larger one.
fn fullest_sheet(candidates: [Candidate]) -> List<Bool> {
  proved require are_mutual(candidates)
  claim has_no_clash(result, candidates)
  claim candidates.is_empty() or result.has(true)

  var is_taken = List.filled(candidates.size, false)
  for index in List.filled_by(candidates.size, i => i).sorted_by(i => candidates[i].clashes.size) {
    is_taken[index] = not candidates[index].clashes.any(other => is_taken[other])
  }

  is_taken
}

pub type Planner {
  pub readonly blanks: ProofOnly<List<Blank>>,  // The passage's.
  candidates: List<Candidate>,
  fullest: List<Bool>,
  word_count: Int,
  rng: random.Rng,
  earlier_sheets: Set<List<Size>> = Set(),
}
  claim lists_clashes(@candidates, @blanks)
  claim has_no_clash(@fullest, @candidates)

pub fn Planner.new(source: Passage, take rng: random.Rng) -> Planner {
  claim result.blanks == source.blanks
  claim source.blanks.is_empty() or result.capacity() >= 1

  candidates = candidates_of(source)
  word_count = source.paragraphs.sum(paragraph => paragraph.words.size)
  Planner {
    blanks: proof_only(source.blanks),
    fullest: fullest_sheet(candidates),
    candidates,
    word_count,
    rng,
  }
}

// The most blanks that a sheet can be asked to have. It doesn't depend on the seed.
pub fn Planner.capacity(self) -> Size { @fullest.count(is_taken => is_taken) }

data Draft { chosen: List<Size> = [], flaws: Int = 0, cost: Int = 0 }

fn Draft.with_blank(self, index: Size) -> List<Size> { (@chosen + [index]).sorted() }

// A blank that a draft could still add, and what adding it would cost.
data Offer { index: Size, cost: Int, crowding: Int = 0, shares_sentence: Bool = false }

fn Planner.flaws(self, offer: Offer) -> Int {
  @candidates[offer.index].flaws + if offer.shares_sentence { shared_sentence_flaw } else { 0 }
}

// Adds the best blank that's left, again and again, and picks the last one so as not to repeat an
// earlier sheet. Returns none if the blanks run out.
fn Planner.draft(edit self, count: Size, keeps_to_fullest: Bool) -> Draft? {
  claim @blanks == old @blanks and @fullest == old @fullest
  claim if keeps_to_fullest and count <= @capacity() { result is not none }
  claim if result is some(made) { made.chosen.size == count and is_sheet(made.chosen, @blanks) }

  var offers = List<Offer>(), draft = Draft {}
  for index, candidate in @candidates {
    invariant every offer in offers { offer.index < index }
    invariant if keeps_to_fullest {
      offers.size == @fullest[..index].count(is_taken => is_taken)
        and every offer in offers { @fullest[offer.index] }
    }

    if keeps_to_fullest and not @fullest[index] { continue }
    offers.push(Offer { index, cost: candidate.uses * reuse_cost + @rng.below(max_random_cost) })
  }

  while draft.chosen.size < count {
    invariant if keeps_to_fullest {
      offers.size + draft.chosen.size == @capacity()
        and every offer in offers { @fullest[offer.index] }
    }

    invariant every index in draft.chosen { index < @blanks.size }
    invariant offers.all_distinct(offer => offer.index)
    invariant draft.chosen.all_distinct(index => index)
    invariant every a in draft.chosen {
      every b in draft.chosen { a == b or fit_together(@blanks[a], @blanks[b]) }
    }

    invariant every offer in offers {
      every index in draft.chosen {
        offer.index != index and fit_together(@blanks[index], @blanks[offer.index])
      }
    }

    is_last = draft.chosen.size == count - 1
    best = try offers.find_min_by(offer => {
      repeats = is_last and @earlier_sheets.has(draft.with_blank(offer.index))
      (repeats, @flaws(offer), offer.cost + offer.crowding)
    })

    taken = offers.swap_remove(best)
    draft.chosen.push(taken.index)
    draft.flaws += @flaws(taken)
    draft.cost += taken.cost + taken.crowding

    added = @candidates[taken.index]
    offers.retain(offer => not added.clashes.has(offer.index))
    even_spacing = @word_count.ceil_div(count)
    for edit offer in offers {
      other = @candidates[offer.index]
      shortfall = even_spacing - (other.position - added.position).abs()
      offer.crowding = max(offer.crowding, max_crowding_cost * shortfall / even_spacing)
      if other.sentence == added.sentence { offer.shares_sentence = true }
    }
  }

  draft.chosen.sort()
  draft
}

// Returns the next sheet's blanks, as indexes in the passage's, in reading order. It's the best of
// several drafts, and repeats an earlier sheet only if they all do.
pub fn Planner.next_sheet(edit self, count: Size) -> List<Size> {
  require count <= @capacity()
  proved require count <= @capacity()
  claim @blanks == old @blanks and @capacity() == old @capacity()
  claim result.size == count and is_sheet(result, @blanks)

  // An early choice can rule out too many others, so one draft keeps to blanks that are known to
  // fit.
  var drafts = List<Draft>()
  for at in 0..drafts_per_sheet {
    if @draft(count, keeps_to_fullest: at == 0) is some(draft) { drafts.push(draft) }
  }

  // This shows that the panic below can't happen.
  prove drafts.size > 0
  best = drafts.min_by(draft => (@earlier_sheets.has(draft.chosen), draft.flaws, draft.cost))
    else panic("a draft from the fullest sheet never runs out")
  for index in best.chosen { @candidates[index].uses += 1 }
  @earlier_sheets.add(best.chosen)
  best.chosen
}
