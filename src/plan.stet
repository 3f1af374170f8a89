// Chooses the blanks for each sheet.
import random
import ./candidate { Candidate, has_own_stars, lists_clashes, terms_share_stars }
import ./passage { Blank, Passage, Star, asks_for, fit_together, is_sheet }
import ./room { has_no_clash, has_no_star_clash, has_star }

// Flaws decide first. Sharing a sentence is a smaller one than any that a candidate has by itself.
const shared_sentence_flaw = 1

// Costs decide among blanks with equal flaws.
const max_crowding_cost = 100  // For being right beside another blank.
const reuse_cost = 80          // For each earlier sheet that had this term, or this blank.
const max_random_cost = 60

const drafts_per_sheet = 12

// How many sheets have had each term, by its number, and each blank, by its index.
data Turns { of_term: List<Int>, of_blank: List<Int> }

pub type Planner {
  pub readonly blanks: ProofOnly<List<Blank>>,  // The passage's.
  pub readonly stars: List<Star>,  // The passage's, in the order that their blanks are chosen.
  candidates: List<Candidate>,
  blanks_by_term: List<List<Size>>,
  fullest: List<Bool>,
  word_count: Int,
  rng: random.Rng,
  turns: Turns,
  earlier_sheets: Set<List<Size>> = Set(),
}
  claim lists_clashes(@candidates, @blanks)
  claim terms_share_stars(@candidates)
  claim has_no_clash(@fullest, @candidates)
  claim has_own_stars(@candidates, @blanks, @stars) and has_no_star_clash(@candidates)
  claim every star in 0..@stars.size { has_star(@fullest, @candidates, star) }

pub fn Planner.new(source: Passage, take rng: random.Rng) -> Planner {
  claim succeeds or source.stars.size >= 2
  claim if succeeds {
    result.blanks == source.blanks and is_permutation(result.stars, source.stars)
  }

  claim if succeeds { source.blanks.is_empty() or result.capacity() >= 1 }

  // Terms with a choice of paragraphs come last, so that they can keep away from the others.
  var stars = source.stars
  stars.sort_by_int(star => source.blanks_of(star.term).size)
  candidates = candidate.candidates_of(source, stars)
  room.check_stars(source, candidates)
  blanks_by_term = candidate.blanks_by_term(candidates)
  word_count = source.paragraphs.sum(paragraph => paragraph.words.size)
  Planner {
    blanks: proof_only(source.blanks),
    fullest: room.fullest_sheet(candidates, stars.size),
    turns: Turns {
      of_term: List.filled(blanks_by_term.size, 0),
      of_blank: List.filled(candidates.size, 0),
    },
    stars,
    candidates,
    blanks_by_term,
    word_count,
    rng,
  }
}

// The most blanks that a sheet can be asked to have. It doesn't depend on the seed.
pub fn Planner.capacity(self) -> Size { @fullest.count(is_taken => is_taken) }

pub fn Planner.clashing_with(self, own: [Size]) -> Set<Size> {
  candidate.clashing_with(@candidates, own)
}

// One try at a sheet.
data Draft { chosen: List<Size> = [], stars_given_away: Int = 0, flaws: Int = 0, cost: Int = 0 }

fn Draft.with_blank(self, index: Size) -> List<Size> { (@chosen + [index]).sorted() }

// A blank that a draft could still add, and what adding it would cost, apart from turns.
data Offer { index: Size, random_cost: Int, crowding: Int = 0, shares_sentence: Bool = false }

fn Offer.cost(self) -> Int { @random_cost + @crowding }

// Offers every blank, or just those of the fullest sheet.
fn first_offers(fullest: [Bool], keeps_to_fullest: Bool, edit rng: random.Rng) -> List<Offer> {
  claim result.all_distinct(offer => offer.index)
  claim every offer in result { offer.index < fullest.size }
  claim every index, is_taken in fullest {
    not is_taken or any offer in result { offer.index == index }
  }

  claim if keeps_to_fullest {
    result.size == fullest.count(is_taken => is_taken)
      and every offer in result { fullest[offer.index] }
  }

  var offers = List<Offer>()
  for index, is_in_fullest in fullest {
    invariant every offer in offers { offer.index < index }
    invariant every i in 0..index {
      not fullest[i] or any offer in offers { offer.index == i }
    }

    invariant if keeps_to_fullest {
      offers.size == fullest[..index].count(is_taken => is_taken)
        and every offer in offers { fullest[offer.index] }
    }

    if keeps_to_fullest and not is_in_fullest { continue }
    offers.push(Offer { index, random_cost: rng.below(max_random_cost) })
  }

  offers
}

// Withdraws the offers that clash with a blank that was just added, and penalizes those near it.
fn Planner.update_offers(self, edit offers: List<Offer>, added: Candidate, count: Size) {
  offers.retain(offer => not added.clashes.has(offer.index))
  even_spacing = @word_count.ceil_div(count)
  for edit offer in offers {
    other = @candidates[offer.index]
    shortfall = even_spacing - (other.position - added.position).abs()
    if shortfall > 0 {
      offer.crowding = max(offer.crowding, max_crowding_cost * shortfall / even_spacing)
    }

    if other.sentence == added.sentence { offer.shares_sentence = true }
  }
}

fn Planner.flaws(self, offer: Offer) -> Int {
  @candidates[offer.index].flaws + if offer.shares_sentence { shared_sentence_flaw } else { 0 }
}

// A draft's last blank is picked so as not to repeat an earlier sheet.
inline fn Planner.would_repeat(self, offer: Offer, draft: Draft, is_last: Bool) -> Bool {
  is_last and @earlier_sheets.has(draft.with_blank(offer.index))
}

// The offer with the lowest of these says which term to add.
inline fn Planner.term_rank(self, offer: Offer, draft: Draft, is_last: Bool) -> (Bool, Int, Int) {
  cost = offer.cost() + reuse_cost * @turns.of_term[@candidates[offer.index].term]
  (@would_repeat(offer, draft, is_last), @flaws(offer), cost)
}

// Among one term's offers, the one with the lowest of these says which paragraph to blank it in.
fn Planner.paragraph_rank(
  self,
  offer: Offer,
  draft: Draft,
  is_last: Bool,
) -> (Bool, Bool, Int, Int) {
  cost = offer.cost() + reuse_cost * @turns.of_blank[offer.index]
  (
    @candidates[offer.index].gives_star_away(),
    @would_repeat(offer, draft, is_last),
    @flaws(offer),
    cost,
  )
}

// Returns the position of an offer for the term to add next. The starred terms come first.
fn Planner.next_term(self, offers: [Offer], draft: Draft, is_last: Bool) -> Int? {
  star = draft.chosen.size
  if star < @stars.size {
    return offers.find_where(offer => @candidates[offer.index].star == star)
  }

  offers.find_min_by(offer => @term_rank(offer, draft, is_last))
}

// Returns the position of the best offer for the same term as the one at `first`, which wins a tie.
fn Planner.best_paragraph(self, offers: [Offer], first: Size, draft: Draft, is_last: Bool) -> Size {
  claim result < offers.size
  claim @candidates[offers[result].index].term == @candidates[offers[first].index].term

  term = @candidates[offers[first].index].term

  // Most terms are marked in only one paragraph.
  if @blanks_by_term[term].size == 1 { return first }
  var best = first
  for at, offer in offers {
    if @candidates[offer.index].term != term { continue }
    if @paragraph_rank(offer, draft, is_last) < @paragraph_rank(offers[best], draft, is_last) {
      best = at
    }
  }

  best
}

// Says whether the blank would neither clash nor share a sentence with one of the draft's.
fn Planner.is_clear_of(self, draft: Draft, index: Size) -> Bool {
  draft.chosen.all(chosen => {
    other = @candidates[chosen]
    other.sentence != @candidates[index].sentence and not other.clashes.has(index)
  })
}

// How many more sheets have had this blank than another of its term's that would do as well.
fn Planner.lead(self, index: Size, draft: Draft) -> Int {
  own = @candidates[index]
  var least = @turns.of_blank[index]
  for other in @blanks_by_term[own.term] {
    is_behind = @candidates[other].flaws == own.flaws and @turns.of_blank[other] < least
    if is_behind and @is_clear_of(draft, other) { least = @turns.of_blank[other] }
  }

  @turns.of_blank[index] - least
}

fn Planner.add_to(self, edit draft: Draft, taken: Offer) {
  added = @candidates[taken.index]

  // Drafts may put a term in different paragraphs, so one that's out of turn costs more.
  turns = @turns.of_term[added.term] + @lead(taken.index, draft)
  draft.cost += taken.cost() + reuse_cost * turns
  draft.flaws += @flaws(taken)
  if added.gives_star_away() { draft.stars_given_away += 1 }
  draft.chosen.push(taken.index)
}

// Chooses a term and then its paragraph, again and again. Returns none if the blanks run out.
fn Planner.draft(edit self, count: Size, keeps_to_fullest: Bool) -> Draft? {
  proved require @stars.size <= count
  claim @blanks == old @blanks and @stars == old @stars and @fullest == old @fullest
  claim if keeps_to_fullest and count <= @capacity() { result is not none }
  claim if result is some(made) { made.chosen.size == count and is_sheet(made.chosen, @blanks) }
  claim if result is some(made) {
    every star in @stars { asks_for(made.chosen, star.term, @blanks) }
  }

  var offers = first_offers(@fullest, keeps_to_fullest, edit @rng), draft = Draft {}
  while draft.chosen.size < count {
    invariant if keeps_to_fullest {
      offers.size + draft.chosen.size == @capacity()
        and every offer in offers { @fullest[offer.index] }
    }

    invariant every index in draft.chosen { index < @blanks.size }
    invariant every offer in offers { offer.index < @blanks.size }
    invariant offers.all_distinct(offer => offer.index)
    invariant draft.chosen.all_distinct(index => index)
    invariant every a in draft.chosen {
      every b in draft.chosen { a == b or fit_together(@blanks[a], @blanks[b]) }
    }

    invariant every offer in offers {
      every index in draft.chosen {
        offer.index != index and fit_together(@blanks[index], @blanks[offer.index])
      }
    }

    // The starred terms are placed in order, and each of the rest still has a blank on offer.
    invariant every done in 0..min(draft.chosen.size, @stars.size) {
      @candidates[draft.chosen[done]].star == done
    }

    invariant every later in draft.chosen.size..@stars.size {
      any offer in offers { @candidates[offer.index].star == later }
    }

    is_last = draft.chosen.size == count - 1
    for_term = try @next_term(offers, draft, is_last)
    taken = offers.swap_remove(@best_paragraph(offers, for_term, draft, is_last))
    @add_to(edit draft, taken)
    @update_offers(edit offers, @candidates[taken.index], count)
  }

  draft.chosen.sort()
  draft
}

// Returns the next sheet's blanks, as indexes in the passage's, in reading order. It's the best of
// several drafts, and repeats an earlier sheet only if they all do, or give more starred terms
// away.
pub fn Planner.next_sheet(edit self, count: Size) -> List<Size> {
  proved require @stars.size <= count <= @capacity()
  claim @blanks == old @blanks and @stars == old @stars and @capacity() == old @capacity()
  claim result.size == count and is_sheet(result, @blanks)
  claim every star in @stars { asks_for(result, star.term, @blanks) }

  // An early choice can rule out too many others, so one draft keeps to blanks that are known to
  // fit.
  var drafts = List<Draft>()
  for at in 0..drafts_per_sheet {
    if @draft(count, keeps_to_fullest: at == 0) is some(draft) { drafts.push(draft) }
  }

  // This shows that the panic below can't happen.
  prove drafts.size > 0
  best = drafts.min_by(
    draft => (draft.stars_given_away, @earlier_sheets.has(draft.chosen), draft.flaws, draft.cost)
  ) else panic("a draft from the fullest sheet never runs out")
  for index in best.chosen {
    @turns.of_blank[index] += 1
    @turns.of_term[@candidates[index].term] += 1
  }

  @earlier_sheets.add(best.chosen)
  best.chosen
}
