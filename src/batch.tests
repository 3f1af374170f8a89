// Checks the rules on printed pages, for generated passages. The checks here read only the pages
// and this table, and use none of the program's own ways of matching words, except to say which
// terms clash.
import ./clashes
import ./helpers { numbered, paper }
import ./papers
import ./score

// The terms overlap, and one's wrong choice is often another's answer. `plain` is how the text
// reads on a sheet.
table Token   | markup: Str                         | plain: Str {
  water       | "[water | !ice]"                    | "water"
  vapor       | "[water vapor | steam | !rain]"     | "water vapor"
  trail       | "[vapor trail | !cloud]"            | "vapor trail"
  cloud       | "[cloud | !steam | !smoke]"         | "cloud"
  rain        | "[rain | drizzle | !water | !hail]" | "rain"
  shower      | "[shower | drizzle]"                | "shower"
  ice         | "[ice | !drizzle]"                  | "ice"
  branch      | "[branch | twig | !cloud]"          | "branch"
  later_cloud | "[cloud | haze | !twig]"            | "cloud"
  later_ice   | "[ice]"                             | "ice"
  leaf        | "[leaf | =leaves | !twig]"          | "leaf"
  later_leaf  | "[leaf]"                            | "leaf"
  vein        | "[leaf vein | =Leaves-Trail]"       | "leaf vein"
  leaves      | "LEAVES"                            | "LEAVES"
  leave       | "leave"                             | "leave"
  branches    | "branches"                          | "branches"
  bare_water  | "WATER"                             | "WATER"
  bare_vapor  | "vapor"                             | "vapor"
  bare_trail  | "trail"                             | "trail"
  bare_clouds | "Clouds"                            | "Clouds"
  bare_steam  | "steam"                             | "steam"
  filler      | "and"                               | "and"
}

type Tokens = List<Token> where 1 <= it.size <= 12
type Paragraphs = List<Tokens> where 1 <= it.size <= 4

fn Token.is_mark_of(self, term: Str) -> Bool { @plain == term and @markup.starts_with("[") }

// Returns the parts of all of the term's marks. A wrong choice still has its "!", and a named
// form its "=".
fn listed_choices(term: Str, tokens: [Token]) -> List<Text> {
  marks = tokens.filter(it => it.is_mark_of(term))
  expect not marks.is_empty()
  marks.flat_map(
    it => it.markup.trim_chars(ascii_set("[]")).split_text(" | ").map(part => copy part)
  )
}

fn base_form(word: Str) -> Text {
  word.lower_ascii().replace("clouds", "cloud").replace("branches", "branch")
}

fn is_named_form(typed: Str, term: Str, tokens: [Token]) -> Bool {
  listed_choices(term, tokens).any(part => {
    part.lower_ascii().replace("-", " ") == "={typed.lower_ascii().replace("-", " ")}"
  })
}

// Every word that the table has, as a student would type it.
fn vocabulary() -> List<Text> {
  parts =
    Token.all.flat_map(it => it.markup.split_in(ascii_set("[|!=]")).map(part => copy part.trim()))
  Set.of(parts.filter(part => not part.is_empty()).map(part => part.lower_ascii())).keys()
}

// Returns what a paragraph should look like, given which of the key's numbers it has.
fn expected_text(tokens: [Token], all_tokens: [Token], key: [Text], printed: Str) -> Text {
  plain = tokens.map(token => token.plain).join(" ")
  written = plain.words().list()
  var shown = written.map(word => copy word)
  for index, term in key {
    gap = "({index + 1})______________"
    if not printed.contains(gap) { continue }
    size = term.words().count()
    for at in 0..=written.size - size {
      run = written[at..at + size].join(" ")
      if base_form(run) != term and not is_named_form(run, term, all_tokens) { continue }
      shown[at] = gap
      for later in at + 1..at + size { shown[later] = "" }
    }
  }

  shown.filter(word => not word.is_empty()).join(" ")
}

fn terms_on(made: Worksheet) -> List<Text> {
  made.key_page.lines().filter_map(line => line.cut_text(". ").1).map(term => copy term)
}

fn check_pages(source: Passage, paragraphs: [Tokens], made: Worksheet, blank_count: Int) {
  key = terms_on(made)
  expect key.size == blank_count

  sections = made.student_page.split_text("\n\n").list()
  body = sections[3..sections.size - 1]
  expect body.size == paragraphs.size
  all_tokens = paragraphs.flat_map(tokens => tokens)
  for index, printed in body {
    expect printed.replace("\n", " ") == expected_text(paragraphs[index], all_tokens, key, printed)
  }

  // Each number is in one paragraph, and the numbers first appear in order.
  numbers = List.filled_by(key.size, index => "({index + 1})")
  expect numbers.all(number => body.count(printed => printed.contains(number)) == 1)
  expect numbers.filter_map(number => made.student_page.find_bytes(number)).is_sorted()

  entries = sections[sections.size - 1].split('*').list()[1..].map(entry => entry.trim())
  listed = key.map(term => listed_choices(term, all_tokens))
  for index, term in key {
    expect entries.filter(entry => listed[index].has(entry)) == [term]
  }

  for entry in entries {
    expect key.has(entry) or listed.any(parts => parts.has("!{entry}"))
  }

  // Of all the words in the bank, only the key's earns each blank's point.
  code = made.key_page.lines()[0].cut_text("Code: ").1 else panic("a key has a code")
  expect sections[0].ends_with("Code: {code}")
  for index, term in key {
    for entry in entries {
      report = score.report(source, paper(code, [(index + 1, entry)]))
      expect report.lines()[0] == "Ada: {if entry == term { 1 } else { 0 }}/{key.size}"
    }
  }

  // A blank accepts what any of its term's marks lists and what any of its term's blanks would
  // hide, and nothing else.
  for typed in vocabulary() {
    report = score.report(source, paper(code, numbered(List.filled(key.size, typed[..]))))
    for index, term in key {
      is_hidden = base_form(typed) == term and paragraphs.any(tokens => {
        tokens.any(token => token.is_mark_of(term))
          and tokens.any(token => token.plain.lower_ascii() == typed)
      })

      miss = report.lines().first_where(line => line.starts_with("  {index + 1}. "))
      expect (miss is none)
        == (is_hidden or listed[index].has(typed) or is_named_form(typed, term, all_tokens))
      expect (miss?.contains("tempting") else false) == listed[index].has("!{typed}")
    }
  }
}

test "sheets of every size keep the rules" (paragraphs: Paragraphs, seed: Int) {
  set_time_limit(120s)
  text = paragraphs.map(tokens => tokens.map(token => token.markup).join(" ")).join("\n\n")
  source = Passage.read(text)
  for blank_count in 1..=Token.all.size {
    var sheets = Batch(source, seed, blank_count) catch e {
      expect e == if text.contains("[") { :too_many_blanks(blank_count - 1) } else { :no_marks }
      expect blank_count > 1 or not text.contains("[")
      return
    }

    for _ in 0..2 {
      check_pages(source, paragraphs, sheets.make_next(), blank_count)
    }
  }
}

// `pattern` says which of the first few marks get a star. Returns the passage, and each starred
// term with the line of its first star, in that order.
fn with_stars(paragraphs: [Tokens], pattern: [Bool; 5]) -> (Text, Map<Text, Int>) {
  var text = "", stars = Map<Text, Int>(), marks = 0
  for index, tokens in paragraphs {
    for token in tokens {
      is_mark = token.markup.starts_with("[")
      if is_mark and pattern.get(marks) == true {
        _ = stars.get_or_insert(token.plain, 2 * index + 1)
        text.add("[*{token.markup[1..]} ")
      } else {
        text.add("{token.markup} ")
      }

      if is_mark { marks += 1 }
    }

    text.add("\n\n")
  }

  (text, stars)
}

fn blanks_named(source: Passage, term: Str) -> List<passage.Blank> {
  source.blanks.filter(blank => blank.choices.answer.text == term)
}

// Two terms clash if any two of their blanks do, and clashes.tests checks the rule for those.
fn terms_clash(source: Passage, a: Str, b: Str) -> Bool {
  a != b and blanks_named(source, a).any(one => {
    blanks_named(source, b).any(other => clashes.clash(one, other))
  })
}

fn first_clash(source: Passage, stars: Map<Text, Int>) -> StarsClash? {
  terms = stars.keys()
  for at, later in terms {
    if terms[..at].first_where(term => terms_clash(source, term, later)) is some(earlier) {
      return StarsClash { earlier, later, line: stars[later] }
    }
  }

  none
}

test "sheets keep the rules around starred terms, or are refused for the right reason" (
  paragraphs: Paragraphs,
  pattern: [Bool; 5],
  seed: Int,
) {
  set_time_limit(120s)
  (text, stars) = with_stars(paragraphs, pattern)
  if stars.size == 0 { return }
  source = Passage.read(text)
  if first_clash(source, stars) is some(pair) {
    expect Batch(source, seed, 1) fails :stars_clash(pair)
    return
  }

  for count in 1..stars.size {
    expect Batch(source, seed, count) fails :too_few_blanks(stars.size)
  }

  for count in stars.size..=Token.all.size {
    var sheets = Batch(source, seed, count) catch e {
      expect e == :too_many_blanks(count - 1) and count > stars.size
      return
    }

    for _ in 0..2 {
      made = sheets.make_next()
      check_pages(source, paragraphs, made, count)
      expect stars.keys().all(term => terms_on(made).has(term))
    }
  }
}

test "by default, a sheet has the starred terms and half of the others, up to 10" {
  (stars, others, expected) = each(
    (0, 5, 3),
    (1, 0, 1),
    (1, 1, 2),
    (1, 2, 2),
    (2, 3, 4),
    (3, 13, 10),
    (3, 30, 10),
    (9, 4, 10),
    (10, 4, 10),
    (12, 4, 12),
  )

  text = List.filled_by(stars + others, at => "[{if at < stars { "*" } else { "" }}term{at + 10}].")
  source = Passage.read(text.join(" "))
  var sheets = Batch(source, 1, none)
  expect terms_on(sheets.make_next()).size == expected
}

test "the first star to clash with an earlier one is blamed, even for one pair of blanks" {
  (text, earlier, later, line) = each(
    ("[water]\n[*water vapor]\n[\n*water]\n[*water]", "water vapor", "water", 4),
    ("[*ice] [*rain]\n[*rain gauge]\n[*ice cap]", "rain", "rain gauge", 2),
    ("[*sea ice]\n\n[*ice cap]\n\n[sea ice] cap, [ice cap]", "sea ice", "ice cap", 3),
  )

  source = Passage.read(text)
  expect Batch(source, 1, none) fails :stars_clash(StarsClash { earlier, later, line })
}

// The key shows a term in a tidied spelling, which has to read back as the same answer.
table Scrap | text: Str {
  word      | "Ice"
  digit     | "3"
  space     | " "
  hyphen    | "-"
  dash      | "–"
  point     | "."
  comma     | ","
  quote     | "’"
  bracket   | ")"
  accent    | "\u{301}"
  dotted    | "İ"
  sigma     | "Σ"
  sharp     | "ẞ"
  ligature  | "ﬁ"
  subscript | "₂"
  ellipsis  | "…"
  celsius   | "℃"
}

fn check_copying_the_key(text: Str) {
  source = Passage.read(text) catch _ { return }
  var sheets = Batch(source, 1, 1) catch _ { return }
  made = sheets.make_next()
  typed = "Name: Ada\nCode: {made.code}\n{made.key_page.lines()[2]}"
  [:paper(copied)] = papers.read(typed) else panic("a key's line is a numbered answer")
  expect score.report(source, copied) == "Ada: 1/1\n"
}

test "copying the key earns the point, however the term is spelled" (scraps: List<Scrap>) {
  check_copying_the_key("{each("", "See ")}[{scraps.map(scrap => scrap.text).join("")}] here.")
}

test "copying the key earns the point, whatever characters the term has" (term: Text) {
  check_copying_the_key("[{term}]")
}

// Many of these are one letter apart, and none is a swap of another.
type Alike = nitrate | nitrite | nitride | citrate | titrate | hydride

data AlikeMark { term: Alike, other: Alike?, wrong: Alike? }
type AlikeMarks = List<AlikeMark> where 1 <= it.size <= 5

fn AlikeMark.markup(self) -> Text {
  other = @other.map(word => " | {word.name}") else ""
  wrong = @wrong.map(word => " | !{word.name}") else ""
  "[{@term.name}{other}{wrong}]"
}

// In the key's order, with repeats.
fn accepted_for(term: Alike, marks: [AlikeMark]) -> List<Alike> {
  [term] + marks.filter(mark => mark.term == term).filter_map(mark => mark.other)
}

fn is_wrong_for(term: Alike, typed: Alike, marks: [AlikeMark]) -> Bool {
  marks.any(mark => mark.term == term and mark.wrong == typed)
}

fn expected_spelling(term: Alike, typed: Alike, key: [Alike], marks: [AlikeMark]) -> Alike? {
  is_decoy = key.any(one => is_wrong_for(one, typed, marks))
    and key.all(one => not accepted_for(one, marks).has(typed))
  accepted = accepted_for(term, marks)
  if accepted.has(typed) or is_wrong_for(term, typed, marks) or key.has(typed) or is_decoy {
    return none
  }

  accepted.first_where(word => {
    List.filled_by(7, at => word.name[at] != typed.name[at]).count(differs => differs) == 1
  })
}

fn check_forgiving(source: Passage, marks: [AlikeMark], made: Worksheet) {
  key = terms_on(made).filter_map(term => Alike.from_name(term))
  for typed in Alike.all {
    handed_in = paper(made.code, numbered(List.filled(key.size, typed.name)))
    strict = score.report(source, handed_in)
    forgiving = score.report(source, handed_in, forgive_slips: true)

    // No word in the printed bank becomes right for another blank.
    if made.student_page.contains("* {typed.name}") { expect forgiving == strict }

    // Each added point turns a miss's line into its own, and nothing else changes.
    var expected = copy strict, points = key.size - strict.count("\n  ")
    for at, term in key {
      meant = expected_spelling(term, typed, key, marks) else continue
      start = "  {at + 1}. \"{typed.name}\""
      expected = expected
        .replace("Ada: {points}/", "Ada: {points + 1}/")
        .replace(
          "{start} isn't accepted (key: {term.name})",
          "{start} is forgiven (spelling: {meant.name})",
        )
      points += 1
    }

    expect forgiving == expected
  }
}

test "forgiving slips keeps the rules, among words that are alike" (marks: AlikeMarks, seed: Int) {
  set_time_limit(120s)
  source = Passage.read(marks.map(mark => mark.markup()).join("\n\n")) catch _ {
    expect marks.any(mark => mark.wrong is some(word) and accepted_for(mark.term, marks).has(word))
    return
  }

  for count in 1..=marks.size {
    var sheets = Batch(source, seed, count) catch e {
      expect e == :too_many_blanks(count - 1) and count > 1
      return
    }

    for _ in 0..2 { check_forgiving(source, marks, sheets.make_next()) }
  }
}
