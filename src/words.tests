fn dotted(words: [Word]) -> List<Text> {
  words.map(word => if word.has_dot { "{word.letters}." } else { word.letters })
}

test "a word has the dot that comes straight after it" {
  expect dotted(words_of(".w.chen, j .p..")) == ["w.", "chen", "j", "p."]
}

test "of a word's parts, only one that ends it has its dot" {
  expect dotted(words_of("j-p.")[0].parts().list()) == ["j", "p."]
  expect dotted(words_of("-j--p-.")[0].parts().list()) == ["j", "p"]
}

test through_last_word {
  "chen, w., " => "chen, w."
  "chen, w ."  => "chen, w"
  ". ,"        => ""
}
