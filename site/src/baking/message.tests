fn reason_for(typed: Str) -> Text {
  _ = Message.read(typed) catch refusal { return refusal.reason() }
  "It was accepted."
}

test "a message is tidied before it's measured" {
  expect Message.read("  anniversary  \n\nJo’s 40th!").lines == ["ANNIVERSARY", "JO'S 40TH!"]
  expect Message.read("\n \na\n\nb  c\n\n‘’'.!?&-0189\n").lines == ["A", "B  C", "'''.!?&-0189"]
  expect Message.read("Happy\nbirthday\nAna").title() == "HAPPY BIRTHDAY ANA"
}

test "an empty or overlong message is refused, with the reason" {
  expect reason_for("Congratulations")
    == "“CONGRATULATIONS” has 15 characters, and a line has room for 12."
  expect reason_for("A\nThirteen long")
    == "“THIRTEEN LONG” has 13 characters, and a line has room for 12."
  expect reason_for("A\nB\nC\nD") == "That's 4 lines, and there's room for 3."
  expect reason_for(each("", "   ", "\n \n")) == "Type a few words to cut."
}

test "any other character is refused by name" {
  strange = each("ë", "e\u{308}", ",", "/", "ß", "ı", "👩‍🍳", "“")
  expect reason_for("Zo{strange}") == "There's no stencil for “{strange}”."
}

test "a character that can't be seen is named by its number" {
  (strange, number) = each(("\t", "0009"), ("\u{a0}", "00A0"), ("\u{200b}", "200B"))
  expect reason_for("Zo{strange}") == "There's no stencil for the unseen character U+{number}."
}

test "whatever is typed, only characters that have a stencil get through" (typed: Text) {
  message = Message.read(typed) catch _ { return }
  expect message.lines.all(line => line.bytes.all(byte => characters.has(byte)))
}
