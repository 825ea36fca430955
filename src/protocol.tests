// INSTRUCTORS allows any token that has no whitespace at its ends.
test "any token that fits on a line is read just as it was sent" (parts: List<Text>) {
  token = parts.join(each(" ", "  ", "\t")).replace("\n", "").trim()
  if token.is_empty() {
    expect parse("INSTRUCTOR {token}", 1) fails :usage
  } else {
    expect parse("INSTRUCTOR {token}", 1) == :sign_in(token)
    expect parse(" instructor\t {token} ", 1) == :sign_in(token)
  }
}
