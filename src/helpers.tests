// Helpers that the tests of several modules share.
import ./choices { Phrase }

pub fn phrase(text: Str) -> Phrase { Phrase.read(text) else panic("a test's phrase has words") }
pub fn texts(phrases: [Phrase]) -> List<Text> { phrases.map(one => one.text) }
