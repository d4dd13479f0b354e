fn written(text: Str) -> List<Text> { find_terms(text).map(term => text[term.start..term.end]) }
fn keys(text: Str) -> List<Text> { find_terms(text).map(term => term.key) }

test written {
  ""                           => []
  "?! _ 🎵 ²"                  => []
  "It’s well-known: B52, 3.14" => ["It", "s", "well", "known", "B52", "3", "14"]
  "cafe\u{301}s \u{301}a"      => ["cafe\u{301}s", "a"]
  "हिन्दी ٤٢x 한국어"           => ["हिन्दी", "٤٢x", "한국어"]
  "AI的2つ、人々"              => ["AI", "的", "2", "つ", "人", "々"]
  "か\u{3099}サーAPIｶﾞ"        => ["か\u{3099}", "サ", "ー", "API", "ｶﾞ"]
  "ที่นี่๑๒"                       => ["ที่", "นี่", "๑๒"]
}

test "case is ignored, and so is how accents are written" {
  expect keys("CAFÉ Straße ΟΔΟΣ が 한")
    == keys("cafe\u{301} STRASSE οδος か\u{3099} \u{1112}\u{1161}\u{11ab}")
  expect keys("a\u{323}\u{302}") == keys("Â\u{323}")
  expect keys("café") != keys("cafe") and keys("が") != keys("か")
}

test "each character gives the same terms whether it's composed or not" {
  set_time_limit(120s)
  for code in 0..0x30000 {
    char = Char.of(u32(code)) else continue
    text = "{char}a{char}a"
    decomposed = unicode.nfd(text)
    if decomposed != text { expect (text, keys(decomposed)) == (text, keys(text)) }
  }
}

const samples: List<Text> = ["a", "É", "e", "\u{301}", "4", "字", "か", "\u{3099}", " ", "-"]

test "soft hyphens change no term, and are at neither end of one" (pieces: List<(u8, Bool)>) {
  var plain = "", hyphenated = ""
  for (pick, is_hyphen) in pieces {
    sample = samples[Int(pick) % samples.size]
    if not is_hyphen { plain.add(sample) }
    hyphenated.add(if is_hyphen { "\u{ad}" } else { sample })
  }

  expect (hyphenated, keys(hyphenated)) == (hyphenated, keys(plain))
  expect written(hyphenated).map(term => term.replace("\u{ad}", "")) == written(plain)
  expect not written(hyphenated).any(term => term.starts_with("\u{ad}") or term.ends_with("\u{ad}"))
}
