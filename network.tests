test "a problem says what's wrong" {
  link = Link { a: 1, b: 7, price: -5 }
  expect "{Problem.unknown_place(link)}"
    == "the link between 1 and 7 has an end that's neither the source nor a member"
  expect "{Problem.negative_price(link)}" == "the link between 1 and 7 has a negative price, -5"
  expect "{Problem.cut_off([2, 3])}" == "these members have no way to the source: [2, 3]"
}
