// Judges one typed answer. `options` are its blank's choices, and `key` has all of the sheet's
// blanks, since a word from the bank mustn't become right for a second one.
import ./bank
import ./choices { Choices, Phrase }
import ./passage { Blank }
import ./slips

pub type Verdict = right | forgiven(meant: Phrase) | tempting | wrong | unanswered

pub fn Verdict.has_point(self) -> Bool { self is :right | :forgiven(_) }

// Judges an answer as it's typed, and then a miss once more, without the spaces beside its hyphens.
pub fn judge(typed: Str, options: Choices, key: [read Blank], forgive_slips: Bool) -> Verdict {
  claim (result is :right) == is_right(typed, options, key)
  claim (result is :forgiven(_)) == (forgive_slips and is_forgiven_text(typed, options, key))

  // Reading an answer again never costs a point. Nor does it earn one for a wrong choice, or for a
  // word from the bank that the blank doesn't accept.
  claim if Phrase.read(typed) is some(first) {
    if options.accepts(first) or (forgive_slips and is_forgiven(first, options, key)) {
      result.has_point()
    } else if first.is_among(options.wrong) or bank.is_bank_word(key, first) {
      not result.has_point()
    } else {
      true
    }
  }

  given = Phrase.read(typed) else return :unanswered
  as_typed = judge_reading(given, options, key, forgive_slips)
  if as_typed is :right | :tempting { return as_typed }

  closed_up = Phrase.read_closed_up(typed) else return as_typed
  if bank.could_offer(key, given) { return as_typed }
  again = judge_reading(closed_up, options, key, forgive_slips)

  // A slip for an answer that has its own spaces, like "acid - base", is only one as it's typed.
  if as_typed is :forgiven(_) and again is not :right { as_typed } else { again }
}

fn judge_reading(
  given: Phrase,
  options: Choices,
  key: [read Blank],
  forgive_slips: Bool,
) -> Verdict {
  claim (result is :right) == options.accepts(given)
  claim (result is :tempting) == given.is_among(options.wrong)
  claim (result is :forgiven(_)) == (forgive_slips and is_forgiven(given, options, key))

  // The spelling is that of the first accepted answer which is one slip away.
  claim if result is :forgiven(meant) {
    any at, one in [options.answer] + options.others {
      one == meant
        and slips.is_slip(given, meant)
        and every earlier in ([options.answer] + options.others)[..at] {
          not slips.is_slip(given, earlier)
        }
    }
  }

  // Copying the key is always right, and copying one of the blank's wrong choices never is.
  claim if given == options.answer { result is :right }
  claim every choice in options.wrong {
    if given == choice { result is :tempting }
  }

  // Copying any blank's answer is never forgiven.
  claim every blank in key {
    if given.keys == blank.choices.answer.keys { result is not :forgiven(_) }
  }

  if options.accepts(given) { return :right }
  if given.is_among(options.wrong) { return :tempting }
  if not forgive_slips { return :wrong }
  meant = options.accepted().first_where(one => slips.is_slip(given, one)) else return :wrong
  if bank.could_offer(key, given) { :wrong } else { :forgiven(meant) }
}

// The rest of this file states the rules for the claims, apart from the code that they check.

// One reading of an answer is forgiven.
pub spec fn is_forgiven(given: Phrase, options: Choices, key: [Blank]) -> Bool {
  opaque
  not options.accepts(given)
    and not given.is_among(options.wrong)
    and not bank.is_bank_word(key, given)
    and (slips.is_slip(given, options.answer)
      or any other in options.others { slips.is_slip(given, other) })
}

// An answer is read again if it's none of the blank's choices, and couldn't be in the bank.
spec fn is_read_again(given: Phrase, options: Choices, key: [Blank]) -> Bool {
  not options.accepts(given)
    and not given.is_among(options.wrong)
    and not bank.is_bank_word(key, given)
}

// The blank accepts the answer as it's typed, or when it's read again.
pub spec fn is_right(typed: Str, options: Choices, key: [Blank]) -> Bool {
  opaque
  Phrase.read(typed) is some(given)
    and (options.accepts(given)
      or (is_read_again(given, options, key)
        and Phrase.read_closed_up(typed) is some(again)
        and options.accepts(again)))
}

// The answer isn't right, and is forgiven as it's typed, or when it's read again.
pub spec fn is_forgiven_text(typed: Str, options: Choices, key: [Blank]) -> Bool {
  opaque
  not is_right(typed, options, key)
    and Phrase.read(typed) is some(given)
    and (is_forgiven(given, options, key)
      or (is_read_again(given, options, key)
        and Phrase.read_closed_up(typed) is some(again)
        and is_forgiven(again, options, key)))
}
