// Four neighbors plan a water line from a well. Then two others split one that's already there.
import costshare { Link, Split }

// A place's number is its index here. The source is always 0.
const village: List<Text> = ["the well", "Ada", "Ben", "Cleo", "Dev"]
const lane: List<Text> = ["the spring", "Eli", "Fay"]

fn print_bills(split: Split, names: [Text]) {
  for link in split.links { Console.print("  {named(link, names)}: ${link.price}") }
  rounded = split.rounded_shares()
  for member in 1..=split.member_count {
    Console.print("{names[member]} pays ${rounded[member]} (exactly {split.share(member)})")
    for item in split.items(member) {
      payers = if item.payer_count == 1 { "alone" } else { "split {item.payer_count} ways" }
      Console.print(
        "  {item.amount} toward {named(item.link, names)}: ${item.to - item.from}, {payers}"
      )
    }
  }
}

fn named(link: Link, names: [Text]) -> Text { "{names[link.a]} to {names[link.b]}" }

fn main() {
  planned = costshare.plan(4, [
    Link { a: 0, b: 1, price: 1000 },
    Link { a: 0, b: 2, price: 1200 },
    Link { a: 0, b: 4, price: 400 },
    Link { a: 1, b: 2, price: 300 },
    Link { a: 1, b: 3, price: 350 },
    Link { a: 2, b: 3, price: 100 },
    Link { a: 3, b: 4, price: 1100 },
  ])

  Console.print("The new line costs ${planned.cost}")
  print_bills(planned, village)

  existing =
    costshare.split_tree(2, [Link { a: 0, b: 1, price: 500 }, Link { a: 1, b: 2, price: 80 }])
  Console.print("\nThe old line cost ${existing.cost}")
  print_bills(existing, lane)
}
