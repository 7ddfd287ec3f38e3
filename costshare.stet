// Divides the cost of connecting everyone to a common source, so that no subgroup would pay less by
// building its own network.

pub module
