// Who owes what for a network. A `Split` and a `WeightedSplit` each keep one, and differ in its
// roll: a `Split`'s has one member of weight 1 at each place but the source.
import ./bills { WeightedLine }
import ./chains { Chains }
import ./charges { Charge, are_nested, are_weighed, cost_of, go_backward, is_payer, owed, surplus }
import ./fraction { Fraction }
import ./network { Link }
import ./proofs/numbering
import ./proofs/share_totals
import ./roll { Roll, position_of }
import ./rounding
import ./shares { Shares }

pub type Ledger {
  // Only claims need the whole roll, so the code keeps just its numbering.
  pub readonly roll: ProofOnly<Roll>,
  numbers: List<Int>,
  positions: List<Int>,

  pub readonly charges: List<Charge>,
  chains: Chains,
  shares: Shares,
}
  claim @numbers == @roll.numbers and @positions == @roll.positions
  claim @roll.is_sound() and are_weighed(@charges, @roll.weights)
  claim are_nested(@charges) and go_backward(@charges)
  claim @chains.first.size == @member_count() and @chains.follow(@charges)
  claim @shares.are_by_weight(@charges, @roll.weights)

// Adds up each member's share of the charges.
pub fn Ledger.new(take lined_up: Roll, take charges: List<Charge>) -> Ledger {
  proved require lined_up.is_sound() and are_weighed(charges, lined_up.weights)
  proved require are_nested(charges) and go_backward(charges)
  claim result.roll == lined_up and result.charges == charges

  member_count = lined_up.numbers.size
  Ledger {
    shares: shares.add_up(member_count, charges).times(lined_up.weights),
    chains: chains.link_up(member_count, charges),
    roll: proof_only(lined_up),
    numbers: lined_up.numbers,
    positions: lined_up.positions,
    charges,
  }
}

pub fn Ledger.share(self, member: Int) -> Fraction {
  proved require 1 <= member <= @member_count()
  claim result.equals(@numerator(member), @denominator())

  fraction.reduced(@shares.numerators[@positions[member]], @shares.denominator)
}

// The charges that the member shares, from its innermost group outward.
pub fn Ledger.charges_of(self, member: Int) -> List<Charge> {
  proved require 1 <= member <= @member_count()
  claim result == @charges.filter(charge => @is_payer(member, charge))

  @chains.charges_at(@positions[member], @charges)
}

// Returns a whole amount for each member, indexed by number.
pub fn Ledger.rounded_shares(self) -> List<Int> {
  proved require @cost() <= Int.max_value()
  claim result.size == @member_count() + 1 and result[0] == 0 and result.sum() == @cost()
  claim @are_rounded(result) and @cover_own_costs(result) and @are_up_in_turn(result)

  proof share_totals.shares_pay_for_charges(@shares, @charges, @roll.weights)
  amounts = rounding.round_by_group(@shares, @charges, @chains, @numbers)
  by_number = [0] + @positions[1..].map(position => amounts[position])
  prove @by_position(by_number) == amounts
  prove every member in 1..=@member_count() {
    @numerator(member) == @shares.numerators[@positions[member]].value()
      and by_number[member] == amounts[@positions[member]]
  }

  proof numbering.is_same_by_number(@numbers, @positions, amounts, by_number)
  by_number
}

// The claims are written in these terms.

pub spec fn Ledger.member_count(self) -> Int { @roll.numbers.size }

pub spec fn Ledger.cost(self) -> Int { cost_of(@charges) }

// A member's exact share is `numerator(member) / denominator()`.
pub spec fn Ledger.numerator(self, member: Int) -> Int { @roll.weight_of(member) * @rate(member) }

// The same for each unit of the member's weight.
pub spec fn Ledger.rate(self, member: Int) -> Int {
  owed(@charges, position_of(member, @roll.positions), @denominator())
}

pub spec fn Ledger.denominator(self) -> Int { @shares.denominator.value() }

// `outward` has the link that reaches each stop.
pub spec fn Ledger.bill(self, member: Int, outward: [Link]) -> [WeightedLine] {
  bills.weighted_bill_of(@charges, outward, position_of(member, @roll.positions))
}

pub spec fn Ledger.is_payer(self, member: Int, charge: Charge) -> Bool {
  is_payer(charge, position_of(member, @roll.positions))
}

// From here on, `amounts` is indexed by member number.
pub spec fn Ledger.by_position(self, amounts: [Int]) -> [Int] {
  @roll.numbers.map(member => amounts.get(member) else 0)
}

// Each amount is its member's exact share, rounded down or up.
pub spec fn Ledger.are_rounded(self, amounts: [Int]) -> Bool {
  amounts.size == @member_count() + 1 and every member in 1..=@member_count() {
    amounts[member] >= 0
      and rounding.is_rounded(amounts[member], @numerator(member), @denominator())
  }
}

// Each group that shares a charge covers all the charges that nobody else shares.
pub spec fn Ledger.cover_own_costs(self, amounts: [Int]) -> Bool {
  every group in @charges { @surplus(group, amounts) >= 0 }
}

// A share went up only for a group that has no unit to spare, and in its turn there.
pub spec fn Ledger.are_up_in_turn(self, amounts: [Int]) -> Bool {
  every member in 1..=@member_count() {
    if @is_up(member, amounts) {
      any group in @charges {
        @surplus(group, amounts) == 0 and @is_in_turn(member, group, amounts)
      }
    }
  }
}

// How much more a charge's payers pay than the cost of the charges that nobody else shares.
spec fn Ledger.surplus(self, group: Charge, amounts: [Int]) -> Int {
  surplus(group, @charges, @by_position(amounts))
}

spec fn Ledger.is_up(self, member: Int, amounts: [Int]) -> Bool {
  (amounts.get(member) else 0) > @numerator(member) / @denominator()
}

// The member is in the group, and whoever there is ahead of it was rounded up.
spec fn Ledger.is_in_turn(self, member: Int, group: Charge, amounts: [Int]) -> Bool {
  @is_payer(member, group) and every other in 1..=@member_count() {
    if @is_payer(other, group)
        and rounding.is_ahead(
          other,
          @numerator(other) % @denominator(),
          member,
          @numerator(member) % @denominator(),
        ) {
      @is_up(other, amounts)
    }
  }
}
