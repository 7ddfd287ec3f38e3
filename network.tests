test "a problem says what's wrong" {
  link = Link { a: 1, b: 7, price: -5 }
  expect "{Problem.unknown_place(link)}"
    == "the link between 1 and 7 has an end that's neither the source nor a member"
  expect "{Problem.negative_price(link)}" == "the link between 1 and 7 has a negative price, -5"
  expect "{Problem.cut_off([2, 3])}" == "these members have no way to the source: [2, 3]"
  expect "{Problem.same_ends(Link { a: 3, b: 3, price: 1 })}"
    == "the link between 3 and 3 joins a place to itself"
  expect "{Problem.too_few_links}"
    == "there are fewer links than members, so somebody is cut off from the source"
  expect "{Problem.closes_loop(link)}"
    == "the link between 1 and 7 closes a loop, so the links aren't a tree"
  expect "{Problem.cost_too_large}" == "the network costs more than 9223372036854775807"
}
