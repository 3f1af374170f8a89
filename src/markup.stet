// Reads the teacher's markup: `# Heading`, paragraphs, and marks like
// `[*term | =form | also | !wrong]`.
import ./choices { Phrase }
import ./hyphens { Break }
import ./lines { Line, Problem }
import ./quotes

pub data Mark {
  line: Int,
  star_line: Int?,  // Where its star is, if it has one.
  start: Size,      // `start..end` is where the term is in its block's text.
  end: Size,
  term: Phrase,
  named_forms: List<Phrase>,
  others: List<Phrase>,
  wrong: List<Phrase>,
}

// A heading or a paragraph. Its text has each mark's term in place of the mark.
pub data Block {
  is_heading: Bool,
  text: Text = "",
  marks: List<Mark> = [],
  breaks: List<Break> = [],
}

// One of the parts of a mark that `|` separates. `line` is where its text begins.
data Part { text: Text = "", line: Int? = none, is_wrong: Bool = false, breaks: List<Break> = [] }

// Returns what follows a "*" or an "=" that begins the part. With no words after it, such a sign is
// plain text.
fn Part.after_sign(self, sign: Str) -> Str? {
  from self

  rest = try @text.trim_start().strip_prefix(sign)
  if Phrase.read(rest) is none { none } else { rest }
}

// Returns the line of the part's star, if it has one. A space takes the star's place, so that the
// breaks stay where they are in the text.
fn Part.take_star(edit self) -> Int? {
  term = try @after_sign("*")
  @text = " ".repeat(@text.size - term.size) + term
  @line
}

// A mark whose `]` hasn't been reached yet.
data OpenMark { line: Int, parts: List<Part> = [], last: Part = Part {} }

// Says whether the last part has nothing yet, apart from spaces and the mark's star.
fn OpenMark.is_before_words(self) -> Bool {
  @last.text.is_blank() or (@parts.is_empty() and @last.text.trim() == "*")
}

fn OpenMark.add(edit self, c: Char, is_escaped: Bool, line: Int) {
  if c == '|' and not is_escaped {
    @parts.push(replace(edit @last, Part {}))
  } else if c == '!' and not is_escaped and @is_before_words() {
    @last.is_wrong = true
  } else {
    if @last.line is none and c != ' ' { @last.line = line }
    @last.text.push_char(c)
  }
}

fn Block.close_mark(edit self, open: OpenMark) {
  line = open.line
  var parts = open.parts + [open.last]
  if parts[0].is_wrong {
    fail Problem { line, message: "a mark begins with its term, and not with a wrong choice" }
  }

  star_line = parts[0].take_star()
  var accepted = List<Phrase>(), named_forms = List<Phrase>(), wrong = List<Phrase>()
  for at, part in parts {
    hyphens.check_part(part.text, part.breaks)
    form = if at > 0 and not part.is_wrong { part.after_sign("=") } else { none }
    text = form else part.text
    phrase = Phrase.read(text) else fail Problem { line, message: "a mark has an empty part" }
    quotes.check_part(text, line)
    if part.is_wrong {
      wrong.push(phrase)
    } else if form is not none {
      named_forms.push(phrase)
    } else {
      accepted.push(phrase)
    }
  }

  term = accepted[0]
  if named_forms.first_where(form => form.keys.size != term.keys.size) is some(form) {
    fail Problem {
      line,
      message: "the form \"{form.text}\" must have as many words as \"{term.text}\"",
    }
  }

  // Spaces inside the brackets are only there to make the mark easier to read.
  start = @text.size
  @text.add(parts[0].text.trim())
  @marks.push(Mark {
    line,
    star_line,
    start,
    end: @text.size,
    term,
    named_forms,
    others: accepted[1..],
    wrong,
  })
}

// Pairs each character with whether a backslash made it plain text.
fn unescape(text: Str) -> List<(Char, Bool)> {
  var chars = List<(Char, Bool)>()
  for c in text.chars {
    if chars.last() == ('\\', false) and c is '[' | ']' | '|' | '!' | '#' | '\\' {
      chars[chars.size - 1] = (c, true)
    } else {
      chars.push((c, false))
    }
  }

  chars
}

// A mark can run over the end of a line, but not past the end of its block.
fn read_block(written: [Line], first_line: Int, is_heading: Bool) -> Block {
  var block = Block { is_heading }
  var open: OpenMark? = none
  for index, typed in written {
    line = first_line + index
    for (c, is_escaped) in unescape("{typed.text} ") {
      if c.is_unsafe_to_print() {
        fail Problem { line, message: "there's a control character" }
      }

      if c == '[' and not is_escaped {
        if is_heading {
          fail Problem { line, message: "a heading can't have a mark" }
        }

        if open is some(mark) { fail unclosed(mark) }
        open = OpenMark { line }
      } else if c == ']' and not is_escaped {
        mark = open.take() else fail Problem { line, message: "there's a ] with no [ before it" }
        block.close_mark(mark)
      } else if edit open is some(mark) {
        mark.add(c, is_escaped, line)
      } else {
        block.text.push_char(c)
      }
    }

    if edit open is some(mark) {
      if hyphens.break_at_end(mark.last.text, typed, line) is some(one) {
        mark.last.breaks.push(one)
      }
    } else if hyphens.break_at_end(block.text, typed, line) is some(one) {
      block.breaks.push(one)
    }
  }

  if open is some(mark) { fail unclosed(mark) }
  quotes.check_paragraph(block.text, block.marks)
  block
}

fn unclosed(mark: OpenMark) -> Problem {
  Problem { line: mark.line, message: "there's a [ with no ] to close it" }
}

// "#1" can begin a line of a paragraph, since a heading has a space after its number signs.
fn heading_text(line: Str) -> Str? {
  (signs, rest) = line.cut(' ')
  if not signs.is_empty() and signs.bytes.all(byte => byte == '#') { rest } else { none }
}

pub fn read(text: Str) -> List<Block> {
  written = lines.split(text)
  texts = written.map(line => line.text)
  var blocks = List<Block>(), at = 0
  while at < texts.size {
    start = at
    at += 1
    if heading_text(texts[start]) is some(heading) {
      blocks.push(read_block([Line { text: heading }], start + 1, is_heading: true))
    } else if not texts[start].is_empty() {
      while at < texts.size and not texts[at].is_empty() and heading_text(texts[at]) is none {
        at += 1
      }

      blocks.push(read_block(written[start..at], start + 1, is_heading: false))
    }
  }

  blocks
}
