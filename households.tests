test "a problem says what's wrong, and doesn't call a place a member" {
  link = Link { a: 1, b: 7, price: -5 }
  expect "{WeightedProblem.unknown_place(link)}"
    == "the link between 1 and 7 has an end at an unknown place"
  expect "{WeightedProblem.same_ends(Link { a: 3, b: 3, price: 1 })}"
    == "the link between 3 and 3 joins a place to itself"
  expect "{WeightedProblem.negative_price(link)}"
    == "the link between 1 and 7 has a negative price, -5"
  expect "{WeightedProblem.unknown_home(2)}" == "member 2 lives at an unknown place"
  expect "{WeightedProblem.bad_weight(2)}" == "member 2 has a weight that isn't from 1 to 1000000"
  expect "{WeightedProblem.too_few_links}"
    == "there are fewer links than places, so a place is cut off from the source"
  expect "{WeightedProblem.cut_off([2, 3])}" == "these places have no way to the source: [2, 3]"
  expect "{WeightedProblem.has_junctions([1, 2])}"
    == "nobody lives at these places, and a plan can't have junctions: [1, 2]"
  expect "{WeightedProblem.closes_loop(link)}"
    == "the link between 1 and 7 closes a loop, so the links aren't a tree"
  expect "{WeightedProblem.cost_too_large}" == "the network costs more than 9223372036854775807"
}
