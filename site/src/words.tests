test read {
  "40"         => :words(Words { first: "40", second: none })
  "  mia   7 " => :words(Words { first: "MIA", second: "7" })
  ""           => :blank
  "   "        => :blank
  "A B C"      => :third_word
  "Zoë"        => :stray("ë")
  "Zoe\u{308}" => :stray("e\u{308}")
  "Jo-Jo!"     => :stray("-")
  "A B C?"     => :stray("?")
  "Weiß"       => :stray("ß")
  "ı"          => :stray("ı")
  "A\tB"       => :stray("\t")
  "Mia 🇬🇧"     => :stray("🇬🇧")
}

test "whatever is typed, words that are accepted read back the same" (typed: Text) {
  if read(typed) is :words(words) { expect read(words.text()) == :words(words) }
}
