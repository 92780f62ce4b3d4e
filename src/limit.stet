// The limit for an ordinary controller, which keeps the search for its cheapest racks and supplies
// well under a second.

pub const most_modules = 32  // Ordered supplies that take slots count too.
pub const most_supplies = 8  // This many of any one model have to cover the lack of power.
pub const most_slots = 4     // The search's Load has a field for each width up to this.
pub const most_rack_models = 6
pub const most_supply_models = 4
