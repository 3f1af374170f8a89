// Chooses the blanks for each sheet.
import random
import ./clues
import ./passage { Passage }

// Flaws decide first. A blank whose answer is visible is worse than one that shares a sentence.
const shared_sentence_flaw = 1
const nearby_clue_flaw = 2
const own_paragraph_clue_flaw = 4

// Costs decide among blanks with equal flaws.
const max_crowding_cost = 100  // For being right beside another blank.
const reuse_cost = 80          // For each earlier sheet that had this blank.
const max_random_cost = 60

const drafts_per_sheet = 12

// What the planner knows about one of the passage's blanks.
data Candidate {
  position: Int,          // How many of the passage's words come before it.
  sentence: (Size, Int),  // Its paragraph, and its sentence there.
  flaws: Int,
  clashes: List<Size> = [],
  uses: Int = 0,
}

fn clue_flaws(source: Passage, index: Size) -> Int {
  blank = source.blanks[index]
  first = clues.find(source, blank).first() else return 0
  if first.paragraph == blank.paragraph { own_paragraph_clue_flaw } else { nearby_clue_flaw }
}

fn candidates_of(source: Passage) -> List<Candidate> {
  var candidates = List<Candidate>()
  for index, blank in source.blanks {
    earlier_words = source.paragraphs[blank.paragraph].words[..blank.starts[0]]
    candidates.push(Candidate {
      position: source.paragraphs[..blank.paragraph].sum(it => it.words.size) + earlier_words.size,
      sentence: (blank.paragraph, earlier_words.count(word => word.ends_sentence())),
      flaws: clue_flaws(source, index),
    })

    for earlier in 0..index {
      if clues.clash(blank, source.blanks[earlier]) {
        candidates[index].clashes.push(earlier)
        candidates[earlier].clashes.push(index)
      }
    }
  }

  candidates
}

// Marks a large set of blanks that don't clash, by taking those with the fewest clashes first. A
// tangled passage might allow a larger one.
fn fullest_sheet(candidates: [Candidate]) -> List<Bool> {
  var is_taken = List.filled(candidates.size, false)
  for index in List.filled_by(candidates.size, i => i).sorted_by(i => candidates[i].clashes.size) {
    is_taken[index] = not candidates[index].clashes.any(other => is_taken[other])
  }

  is_taken
}

pub type Planner {
  candidates: List<Candidate>,
  fullest: List<Bool>,
  word_count: Int,
  rng: random.Rng,
  earlier_sheets: Set<List<Size>> = Set(),
}

pub fn Planner.new(source: Passage, take rng: random.Rng) -> Planner {
  candidates = candidates_of(source)
  word_count = source.paragraphs.sum(paragraph => paragraph.words.size)
  Planner { fullest: fullest_sheet(candidates), candidates, word_count, rng }
}

// The most blanks that a sheet can be asked to have. It doesn't depend on the seed.
pub fn Planner.capacity(self) -> Size { @fullest.count(is_taken => is_taken) }

data Draft { chosen: List<Size> = [], flaws: Int = 0, cost: Int = 0 }

fn Draft.with_blank(self, index: Size) -> List<Size> { (@chosen + [index]).sorted() }

// A blank that a draft could still add, and what adding it would cost.
data Offer { index: Size, cost: Int, crowding: Int = 0, shares_sentence: Bool = false }

fn Planner.flaws(self, offer: Offer) -> Int {
  @candidates[offer.index].flaws + if offer.shares_sentence { shared_sentence_flaw } else { 0 }
}

// Adds the best blank that's left, again and again, and picks the last one so as not to repeat an
// earlier sheet. Returns none if the blanks run out.
fn Planner.draft(edit self, count: Size, keeps_to_fullest: Bool) -> Draft? {
  var offers = List<Offer>(), draft = Draft {}
  for index, candidate in @candidates {
    if keeps_to_fullest and not @fullest[index] { continue }
    offers.push(Offer { index, cost: candidate.uses * reuse_cost + @rng.below(max_random_cost) })
  }

  while draft.chosen.size < count {
    is_last = draft.chosen.size == count - 1
    best = try offers.find_min_by(offer => {
      repeats = is_last and @earlier_sheets.has(draft.with_blank(offer.index))
      (repeats, @flaws(offer), offer.cost + offer.crowding)
    })

    taken = offers.swap_remove(best)
    draft.chosen.push(taken.index)
    draft.flaws += @flaws(taken)
    draft.cost += taken.cost + taken.crowding

    added = @candidates[taken.index]
    offers.retain(offer => not added.clashes.has(offer.index))
    even_spacing = @word_count.ceil_div(count)
    for edit offer in offers {
      other = @candidates[offer.index]
      shortfall = even_spacing - (other.position - added.position).abs()
      offer.crowding = max(offer.crowding, max_crowding_cost * shortfall / even_spacing)
      if other.sentence == added.sentence { offer.shares_sentence = true }
    }
  }

  draft.chosen.sort()
  draft
}

// Returns the next sheet's blanks, as indexes in the passage's, in reading order. It's the best of
// several drafts, and repeats an earlier sheet only if they all do.
pub fn Planner.next_sheet(edit self, count: Size) -> List<Size> {
  require count <= @capacity()

  // An early choice can rule out too many others, so one draft keeps to blanks that are known to
  // fit.
  drafts = List
    .filled_by(drafts_per_sheet, at => @draft(count, keeps_to_fullest: at == 0))
    .filter_map(draft => draft)
  best = drafts.min_by(draft => (@earlier_sheets.has(draft.chosen), draft.flaws, draft.cost))
    else panic("a draft from the fullest sheet never runs out")
  for index in best.chosen { @candidates[index].uses += 1 }
  @earlier_sheets.add(best.chosen)
  best.chosen
}
