// Joined words are separated by +, and others by |.
fn with_joins(text: Str) -> Text {
  split(text)
    .map(word => "{if word.is_joined { "+" } else { "|" }}{text[word.span.start..word.span.end]}")
    .join("")
}

expect with_joins("O'Brien-Lee's goal") == "|O'Brien-Lee|s+goal"
expect with_joins("D’Souza’s, the Jones' dog") == "|D’Souza|s|the+Jones|dog"
expect with_joins("Kim--Lee -Park") == "|Kim|Lee|Park"
expect with_joins("Maya\nChen. Mr. Kim, J.R. St. John") == "|Maya|Chen|Mr+Kim|J+R+St+John"
expect with_joins("Zoe\u{308}\u{a0}王") == "|Zoe\u{308}+王"

expect key_of("de la Cruz-O’Neíl Jr.") == "delacruzoneiljr"
expect split("Kim kim 王 9th").map(word => word.is_capitalized) == [true, false, true, false]

test "words are in order and aren't empty" (text: Text) {
  var end = 0
  for word in split(text) {
    expect end <= word.span.start and word.span.start < word.span.end
    expect text.slice(word.span.start, word.span.end) is not none
    end = word.span.end
  }
}

expect split("I’m Im We'll A'Mari THE").map(word => word.is_everyday)
  == [true, false, true, false, true]
