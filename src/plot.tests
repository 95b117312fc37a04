test "a step is drawn as a floor, a wall and a ceiling" {
  lines =
    draw([(7000.0, 0.0), (7064.0, 0.0), (7064.0, 1.0), (7127.0, 1.0)]).lines().map(line => "{line}")
  expect lines.size == 12
  expect lines[0] == "   1.00 │{" ".repeat(32)}⡏{"⠉".repeat(31)}"
  expect lines[each(1..9)] == "        │{" ".repeat(32)}⡇"
  expect lines[9] == "   0.00 │{"⣀".repeat(32)}⡇"
  expect lines[11].words().list() == ["7000", "7127", "eV"]
}

test "a single point can be drawn" { expect draw([(7000.0, 1.0)]).lines()[9] == "   1.00 │⡀" }
