// Why `plan` and `split_tree` keep the rules that the other files prove for a list of members. They
// are the case of one member of weight 1 at each place, where every total weight is a count.
import ../charges { Charge, are_of_stops }
import ../roll { Roll }
import ./passing { fit }

pub proof fn passes_each_on(roll: Roll, by_stop: [Charge]) {
  require fit(roll, by_stop), roll.is_unweighted(), are_of_stops(by_stop)
  claim roll.passed(by_stop) == by_stop

  passing.all_are_moved(roll, by_stop)
  prove by_stop.filter(charge => roll.has_payers(charge)) == by_stop
}
