test "a sign that stands for capitals loses its case too" {
  expect of("№5 ㎐ 20℃ 𝐃𝐫𝐢𝐥𝐥").keys() == ["no5", "hz", "20", "c", "drill"]
}

// Otherwise a product would be indexed under a word that no query can have.
test "a shopper who types a product's word gets that same word, whatever its characters" {
  for code in 0..0x2_0000 {
    char = Char.of(u32(code)) else continue
    for word in of("a{char}") { expect of(word).keys() == [word] }
  }
}
