import ./helpers { phrase, texts }
import ./passage { Passage }

fn bank_of(text: Str, seed: Int) -> List<Text> {
  var rng = random.new(seed)
  texts(for_key(Passage.read(text).blanks, edit rng))
}

test "the bank has each answer and one wrong choice for it, in alphabetical order" {
  banks = Set.of(List.filled_by(20, seed => bank_of("[snow | !hail | !Dew] and [ice]", seed)))
  expect banks == Set.of<List<Text>>([["hail", "ice", "snow"], ["Dew", "ice", "snow"]])
}

test "a wrong choice that another blank accepts is left out" (seed: Int) {
  expect bank_of("[dew | !rain | !precipitation | !fog] [precipitation | rain]", seed)
    == ["dew", "fog", "precipitation"]
}

test "two blanks don't pick the same wrong choice" (seed: Int) {
  expect bank_of("[dew | !fog] [ice | !fog | !hail]", seed) == ["dew", "fog", "hail", "ice"]
}

test "a bank could offer just the words that some seed puts in it" {
  text = "[dew | !rain | !sleet | !fog | !frost] [sleet | rain | slush] [ice | !hail]"
  offered = List.filled_by(20, seed => bank_of(text, seed)).flat_map(words => words)
  word = each("dew", "rain", "sleet", "fog", "frost", "slush", "ice", "hail", "snow")
  source = Passage.read(text)
  key: List<read Blank> = source.blanks.map(blank => blank)
  expect could_offer(key, phrase(word)) == offered.has(word)
}
