// Makes a batch of worksheets from a seed, one at a time.
import random
import ./bank
import ./choices { Phrase }
import ./pages
import ./passage { Passage }
import ./plan { Planner }
import ./room { StarsClash }
import ./sheet { Sheet }
import ./sheet_code

pub type Count = Int where it >= 1, "must be at least 1"

// Half of what fits leaves the sheets room to differ, and more than this makes a long worksheet.
const max_default_blanks = 10

pub type Batch {
  source: read Passage,
  planner: Planner,
  bank_rng: random.Rng,
  blanks_per_sheet: Size,
  made: Int = 0,
  first_with_code: Map<Text, Int> = Map(),
}
  claim @planner.blanks == @source.blanks
  claim 1 <= @blanks_per_sheet <= @planner.capacity()
  claim @planner.stars.size <= @blanks_per_sheet
  claim every star in @source.stars { @planner.stars.has(star) }

pub type Refusal =
  | no_marks
  | stars_clash(StarsClash)
  | too_few_blanks(star_count: Size)
  | too_many_blanks(capacity: Size)

// The starred terms, and half of the others that fit. Only stars can go beyond the usual limit.
fn default_blanks(star_count: Size, capacity: Size) -> Size {
  max(star_count, min(star_count + (capacity - star_count).ceil_div(2), max_default_blanks))
}

pub fn Batch.new(source: Passage, seed: Int, blanks: Count?) -> Batch uses nothing {
  claim if succeeds and blanks is some(count) { result.blanks_per_sheet == count }

  if source.blanks.is_empty() { fail Refusal.no_marks }
  planner = Planner(source, random.stream(seed, 0)) catch e { fail Refusal.stars_clash(e) }
  capacity = planner.capacity()
  wanted = blanks else default_blanks(source.stars.size, capacity)
  if wanted < source.stars.size { fail Refusal.too_few_blanks(source.stars.size) }
  if wanted > capacity { fail Refusal.too_many_blanks(capacity) }
  Batch { source, planner, bank_rng: random.stream(seed, 1), blanks_per_sheet: wanted }
}

// Returns the blanks that can't share a sheet with some of `own`.
pub fn Batch.clashing_with(self, own: [Size]) -> Set<Size> { @planner.clashing_with(own) }

pub data Worksheet {
  number: Int,
  blanks: List<Size>,  // Indexes in the passage's.
  code: Text,
  student_page: Text,
  key_page: Text,
  repeats: Int?,  // The number of an earlier sheet that has the same blanks.
}

fn label_for(number: Int, code: Str) -> Text {
  claim result.ends_with("Code: {code}")

  "{number}    Code: {code}"
}

// With no ports, nothing but the passage, the seed and the options can affect a sheet.
pub fn Batch.make_next(edit self) -> Worksheet uses nothing {
  claim @blanks_per_sheet == old @blanks_per_sheet and identical(@source, old @source)

  // Every sheet has a blank for each starred term.
  claim every star in @source.stars { passage.asks_for(result.blanks, star.term, @source.blanks) }

  // Both pages show the sheet that scoring finds from the code which is printed on them.
  claim if sheet_code.read(@source, result.code) returns found {
    found is some(indexes)
      and indexes == result.blanks
      and indexes.size == @blanks_per_sheet
      and result.key_page
        == pages.key_page(@source, Sheet(@source, indexes), label_for(result.number, result.code))
      and any shown: List<Phrase> {
        bank.has_one_right_word_each(shown, Sheet(@source, indexes).key)
          and every entry in shown { bank.is_bank_word(Sheet(@source, indexes).key, entry) }
          and result.student_page == pages.student_page(
            @source,
            Sheet(@source, indexes),
            shown,
            label_for(result.number, result.code),
          )
      }
  }

  chosen = @planner.next_sheet(@blanks_per_sheet)
  cut = Sheet(@source, chosen)
  code = sheet_code.write(@source, chosen)
  @made += 1
  label = label_for(@made, code)
  first = @first_with_code.get_or_insert(code, @made)
  Worksheet {
    number: @made,
    blanks: chosen,
    code,
    student_page: pages.student_page(@source, cut, bank.for_key(cut.key, edit @bank_rng), label),
    key_page: pages.key_page(@source, cut, label),
    repeats: if first == @made { none } else { first },
  }
}
