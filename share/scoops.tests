test "amounts are written as a cook would" {
  expect [0, 1, 2, 3, 4, 5, 6, 7, 8, 14].map(figure).join(" ") == "0 ⅛ ¼ ⅜ ½ ⅝ ¾ ⅞ 1 1¾"
  expect [0, 4, 8, 9].map(text) == ["0 scoops", "½ scoop", "1 scoop", "1⅛ scoops"]
}

test "an odd quarter goes to the first meal, and an odd eighth to none" {
  expect text(first_share(10 * quarter, 3)) == "1 scoop"
  expect text(first_share(9 * quarter + 1, 3)) == "¾ scoop"
  expect first_share(1, 1) == 0
  expect [0, 1, 2].map(i => figure(nth_share(11 * quarter + 1, 3, i))) == ["1", "1", "¾"]
}
