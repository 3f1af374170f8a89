// Chooses the blanks for each sheet.
import random
import ./candidate { Candidate, candidates_of, clashing_with, has_own_stars, lists_clashes }
import ./passage { Blank, Passage, Star, asks_for, fit_together, is_sheet }
import ./room { has_no_clash, has_no_star_clash, has_star }

// Flaws decide first. Sharing a sentence is a smaller one than any that a candidate has by itself.
const shared_sentence_flaw = 1

// Costs decide among blanks with equal flaws.
const max_crowding_cost = 100  // For being right beside another blank.
const reuse_cost = 80          // For each earlier sheet that had this term, or this blank.
const max_random_cost = 60

const drafts_per_sheet = 12

pub type Planner {
  pub readonly blanks: ProofOnly<List<Blank>>,  // The passage's.
  pub readonly stars: List<Star>,  // The passage's, in the order that their blanks are chosen.
  candidates: List<Candidate>,
  fullest: List<Bool>,
  word_count: Int,
  rng: random.Rng,
  turns: List<Int>,  // How many sheets have had each term, at the index of its first blank.
  earlier_sheets: Set<List<Size>> = Set(),
}
  claim lists_clashes(@candidates, @blanks)
  claim has_no_clash(@fullest, @candidates)
  claim has_own_stars(@candidates, @blanks, @stars) and has_no_star_clash(@candidates)
  claim every star in 0..@stars.size { has_star(@fullest, @candidates, star) }

pub fn Planner.new(source: Passage, take rng: random.Rng) -> Planner {
  claim succeeds or source.stars.size >= 2
  claim if succeeds {
    result.blanks == source.blanks and is_permutation(result.stars, source.stars)
  }

  claim if succeeds { source.blanks.is_empty() or result.capacity() >= 1 }

  // Terms with a choice of paragraphs come last, so that they can keep away from the others.
  var stars = source.stars
  stars.sort_by_int(star => source.blanks_of(star.term).size)
  candidates = candidates_of(source, stars)
  room.check_stars(source, candidates)
  word_count = source.paragraphs.sum(paragraph => paragraph.words.size)
  Planner {
    blanks: proof_only(source.blanks),
    fullest: room.fullest_sheet(candidates, stars.size),
    turns: List.filled(candidates.size, 0),
    stars,
    candidates,
    word_count,
    rng,
  }
}

// The most blanks that a sheet can be asked to have. It doesn't depend on the seed.
pub fn Planner.capacity(self) -> Size { @fullest.count(is_taken => is_taken) }

pub fn Planner.clashing_with(self, own: [Size]) -> Set<Size> { clashing_with(@candidates, own) }

data Draft { chosen: List<Size> = [], stars_given_away: Int = 0, flaws: Int = 0, cost: Int = 0 }

fn Draft.with_blank(self, index: Size) -> List<Size> { (@chosen + [index]).sorted() }

// A blank that a draft could still add, and what adding it would cost.
data Offer {
  index: Size,
  turns: Int,  // Its term's.
  random_cost: Int,
  crowding: Int = 0,
  shares_sentence: Bool = false,
}

fn Offer.cost(self, used: Int) -> Int { used * reuse_cost + @random_cost + @crowding }

fn Planner.flaws(self, offer: Offer) -> Int {
  @candidates[offer.index].flaws + if offer.shares_sentence { shared_sentence_flaw } else { 0 }
}

// The offer with the lowest rank is the best one to add to the draft. `used` counts its term's
// turns when a term is being chosen, and the blank's own when it's one of that term's paragraphs.
inline fn Planner.rank(
  self,
  offer: Offer,
  used: Int,
  draft: Draft,
  is_last: Bool,
) -> (Bool, Int, Int) {
  repeats = is_last and @earlier_sheets.has(draft.with_blank(offer.index))
  (repeats, @flaws(offer), offer.cost(used))
}

// Says whether the blank would neither clash nor share a sentence with one of the draft's.
fn Planner.is_clear_of(self, draft: Draft, index: Size) -> Bool {
  draft.chosen.all(chosen => {
    other = @candidates[chosen]
    other.sentence != @candidates[index].sentence and not other.clashes.has(index)
  })
}

// How many more sheets have had this blank than another of its term's that would do as well.
fn Planner.lead(self, own: Candidate, draft: Draft) -> Int {
  var least = own.uses
  for index in own.clashes {  // A term's blanks all clash with each other.
    other = @candidates[index]
    is_behind = other.term == own.term and other.flaws == own.flaws and other.uses < least
    if is_behind and @is_clear_of(draft, index) { least = other.uses }
  }

  own.uses - least
}

// Chooses a term, and then one of its paragraphs. Returns that offer's position.
fn Planner.best_offer(self, offers: [Offer], draft: Draft, is_last: Bool) -> Int? {
  var best = try offers.find_min_by(offer => @rank(offer, offer.turns, draft, is_last))

  // A blank with no clashes is its term's only one, and most are.
  if @candidates[offers[best].index].clashes.is_empty() { return best }
  for at, offer in offers {
    other = @candidates[offer.index]
    own = @candidates[offers[best].index]
    if other.term != own.term { continue }
    if @rank(offer, other.uses, draft, is_last) < @rank(offers[best], own.uses, draft, is_last) {
      best = at
    }
  }

  best
}

// Adds the best blank of each starred term, and then the best that's left, again and again. It
// picks the last one so as not to repeat an earlier sheet. Returns none if the blanks run out.
fn Planner.draft(edit self, count: Size, keeps_to_fullest: Bool) -> Draft? {
  proved require @stars.size <= count
  claim @blanks == old @blanks and @stars == old @stars and @fullest == old @fullest
  claim if keeps_to_fullest and count <= @capacity() { result is not none }
  claim if result is some(made) { made.chosen.size == count and is_sheet(made.chosen, @blanks) }
  claim if result is some(made) {
    every star in @stars { asks_for(made.chosen, star.term, @blanks) }
  }

  var offers = List<Offer>(), draft = Draft {}
  for index, candidate in @candidates {
    invariant every offer in offers { offer.index < index }
    invariant every i in 0..index {
      not @fullest[i] or any offer in offers { offer.index == i }
    }

    invariant if keeps_to_fullest {
      offers.size == @fullest[..index].count(is_taken => is_taken)
        and every offer in offers { @fullest[offer.index] }
    }

    if keeps_to_fullest and not @fullest[index] { continue }
    offers.push(Offer {
      index,
      turns: @turns[candidate.term],
      random_cost: @rng.below(max_random_cost),
    })
  }

  while draft.chosen.size < count {
    invariant if keeps_to_fullest {
      offers.size + draft.chosen.size == @capacity()
        and every offer in offers { @fullest[offer.index] }
    }

    invariant every index in draft.chosen { index < @blanks.size }
    invariant offers.all_distinct(offer => offer.index)
    invariant draft.chosen.all_distinct(index => index)
    invariant every a in draft.chosen {
      every b in draft.chosen { a == b or fit_together(@blanks[a], @blanks[b]) }
    }

    invariant every offer in offers {
      every index in draft.chosen {
        offer.index != index and fit_together(@blanks[index], @blanks[offer.index])
      }
    }

    // The starred terms are placed in order, and each of the rest still has a blank on offer.
    invariant every done in 0..min(draft.chosen.size, @stars.size) {
      @candidates[draft.chosen[done]].star == done
    }

    invariant every later in draft.chosen.size..@stars.size {
      any offer in offers { @candidates[offer.index].star == later }
    }

    is_last = draft.chosen.size == count - 1
    star = draft.chosen.size
    best = try if star < @stars.size {
      offers.find_min_by(offer => {
        candidate = @candidates[offer.index]
        (
          candidate.star != star,
          candidate.gives_star_away(),
          @rank(offer, candidate.uses, draft, is_last),
        )
      })
    } else {
      @best_offer(offers, draft, is_last)
    }

    taken = offers.swap_remove(best)
    added = @candidates[taken.index]

    // Drafts may put a term in different paragraphs, so one that's out of turn costs more.
    draft.cost += taken.cost(taken.turns + @lead(added, draft))
    draft.flaws += @flaws(taken)
    draft.chosen.push(taken.index)
    if added.gives_star_away() { draft.stars_given_away += 1 }
    offers.retain(offer => not added.clashes.has(offer.index))
    even_spacing = @word_count.ceil_div(count)
    for edit offer in offers {
      other = @candidates[offer.index]
      shortfall = even_spacing - (other.position - added.position).abs()
      offer.crowding = max(offer.crowding, max_crowding_cost * shortfall / even_spacing)
      if other.sentence == added.sentence { offer.shares_sentence = true }
    }
  }

  draft.chosen.sort()
  draft
}

// Returns the next sheet's blanks, as indexes in the passage's, in reading order. It's the best of
// several drafts, and repeats an earlier sheet only if they all do, or give more starred terms
// away.
pub fn Planner.next_sheet(edit self, count: Size) -> List<Size> {
  require @stars.size <= count <= @capacity()
  proved require @stars.size <= count <= @capacity()
  claim @blanks == old @blanks and @stars == old @stars and @capacity() == old @capacity()
  claim result.size == count and is_sheet(result, @blanks)
  claim every star in @stars { asks_for(result, star.term, @blanks) }

  // An early choice can rule out too many others, so one draft keeps to blanks that are known to
  // fit.
  var drafts = List<Draft>()
  for at in 0..drafts_per_sheet {
    if @draft(count, keeps_to_fullest: at == 0) is some(draft) { drafts.push(draft) }
  }

  // This shows that the panic below can't happen.
  prove drafts.size > 0
  best = drafts.min_by(
    draft => (draft.stars_given_away, @earlier_sheets.has(draft.chosen), draft.flaws, draft.cost)
  ) else panic("a draft from the fullest sheet never runs out")
  for index in best.chosen {
    @candidates[index].uses += 1
    @turns[@candidates[index].term] += 1
  }

  @earlier_sheets.add(best.chosen)
  best.chosen
}
