// Finds each mark among its paragraph's words.
import ./lines { Problem }
import ./markup { Block, Mark }
import ./passage { Paragraph }
import ./words { Term, Word }

// A mark, and the word at which its term starts.
pub data PlacedMark { mark: Mark, paragraph: Size, start: Size }

fn place(mark: Mark, paragraph: Size, written: [Word]) -> PlacedMark {
  claim if succeeds { result.mark == mark and result.paragraph == paragraph }

  start = words.appearances(written, Term { keys: mark.term.keys })
      .first_where(at => mark.start <= written[at].offset < mark.end)
    else fail Problem { line: mark.line, message: "\"{mark.term.text}\" is only part of a word" }
  PlacedMark { mark, paragraph, start }
}

pub fn place_marks(blocks: [Block], paragraphs: [Paragraph]) -> List<PlacedMark> {
  claim if succeeds {
    every placed in result {
      placed.paragraph < blocks.size and blocks[placed.paragraph].marks.has(placed.mark)
    }
  }

  claim if succeeds {
    every index, block in blocks {
      every mark in block.marks {
        any placed in result { placed.mark == mark and placed.paragraph == index }
      }
    }
  }

  var marks = List<PlacedMark>()
  for index, block in blocks {
    marks += block.marks.map(mark => place(mark, index, paragraphs[index].words))
  }

  marks
}
