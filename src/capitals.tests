import ./helpers { answers }

test "an answer loses a capital that only begins a sentence" {
  expect answers("# Rain\n[Rain] falls. “[Water vapor]” rises.") == ["rain", "water vapor"]
  expect answers("[A liquid] flows. [An ion] moves.") == ["a liquid", "an ion"]
  expect answers("[Earth] spins. We live on Earth.") == ["Earth"]
  expect answers("[DNA] twists. [Fe] rusts. [Newton | Newton] sat.") == ["DNA", "Fe", "Newton"]
}

test "an answer isn't respelled in a way that makes it wrong" {
  expect answers("[Na+] and\n\n[Cl₂] and\n\n[S waves]") == ["Na+", "Cl₂", "S waves"]
  expect answers("It has [DNA | dna] and [H₂O | H2O].") == ["DNA", "H₂O"]
}

test "a term that begins with a symbol is printed as the teacher wrote it" {
  symbol = each("H", "S", "X", "Na", "Cl", "NaCl", "pH", "DNA")
  term = "{symbol}{each("", "+", "⁻", "₂", "2+", "₂O", "-14")}{each("", " ion", "-rays")}"
  listed = each("", " | {unicode.lower(term)}", " | {unicode.nfkc(term)}", " | other")
  expect answers("{each("", "See ", "It ends. ")}[{term}{listed}] here.") == [term]
}
