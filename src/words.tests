fn keys(text: Str) -> List<Text> { split(text).map(word => word.key) }
fn find(text: Str, term: Str) -> List<Size> { appearances(split(text), Term { keys: keys(term) }) }

test "words are split from symbols, and numbers stay whole" {
  expect keys("Earth’s H₂O, at −3.5 °C")
    == ["earth", "'", "'s", "h2o", ",", "at", "-", "3.5", "°", "c"]
  expect keys("water-vapor 10-20") == ["water", "vapor", "10", "-", "20"]
  expect keys(" \u{a0}\t").is_empty()
}

test "a term appears in any case, and across a hyphen or an odd space" {
  expect find("Water vapor, WATER-VAPOR and water\u{a0} vapor", "water vapor") == [0, 3, 6]
  expect find("nai\u{308}ve", "na\u{ef}ve") == [0]
  expect find("the cloud's edge", "cloud") == [1]
}

test "a term appears as its plural or its singular" {
  expect find("clouds and a cloud", each("cloud", "clouds")) == [0, 3]
  expect find("gases", "gas") == [0]
  expect find("bodies of water", "body of water") == [0]
}

test "each kind of regular plural is found, and finds its singular" {
  (one, many) = each(
    ("ion", "ions"),
    ("lens", "lenses"),
    ("flux", "fluxes"),
    ("topaz", "topazes"),
    ("branch", "branches"),
    ("marsh", "marshes"),
    ("volcano", "volcanoes"),
    ("volcano", "volcanos"),
    ("stomach", "stomachs"),
    ("fly", "flies"),
    ("valley", "valleys"),
    ("névé", "NÉVÉS"),
  )

  expect find("{one} or {many}", each(one, many)) == [0, 2]
}

test "a word that only looks like a plural is another word" {
  (a, b) = each(("it", "its"), ("plan", "planes"), ("spec", "species"), ("sun", "sung"))
  expect find(a, b).is_empty() and find(b, a).is_empty()
}

test "a term doesn't appear inside another word or number" {
  expect find("drain the rainfall", "rain").is_empty()
  expect find("3.5 or 1,500", each("5", "500", "3")).is_empty()
  expect find("as rates", each("a", "rat")).is_empty()
  expect find("water", "water vapor").is_empty()
}

test "the end of a contraction matches only the end of another" {
  (stem, ending) = each(
    ("Earth", "s"),
    ("DON", "T"),
    ("I", "m"),
    ("it", "d"),
    ("they", "re"),
    ("we", "ve"),
    ("you", "ll"),
    ("H₂O", "s"),
  )

  quote = each("'", "’", "‘")
  noun = each("", " waves")
  text = "{stem}{quote}{ending}{noun} or {quote}{ending}{noun}{quote}"
  expect find(text, "{ending}{noun}") == [if noun.is_empty() { 5 } else { 6 }]
  expect find(text, "{stem}'{ending}{noun}") == [0]
}

test "splitting loses nothing but extra spaces" (text: Text) {
  words = split(text)
  expect join(words) == unicode.words(text).join(" ")
  expect words.all(word => text[word.offset..].starts_with(word.text))
}
