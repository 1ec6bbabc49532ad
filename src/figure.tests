import ./font

// Layouts trust a figure's width, so words that outgrow it are covered or cut off.
fn expect_room_for(words: Str, style: Style) {
  expect text(words, style).width >= font.width(words, style.size, style.weight > 400)
}

test "text has room for any one character, however often it's repeated" {
  style = each(Style.all)
  for character in font.characters { expect_room_for("{character}".repeat(40), style) }
}

test "text has room for any mix of characters" (picks: List<u8>, style: Style) {
  words = picks.map(pick => "{font.characters[Int(pick) % font.characters.size]}").join("")
  expect_room_for(words, style)
}
