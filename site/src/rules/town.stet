import ./contracts { Contract }
import ./limits { Limits }
import ./order { Day, Order }

// The records cover 1 January 2025 to 31 December 2026.
pub const first_day: Day = 20_089
pub const last_day: Day = 20_818

pub data Town { name: Text, limits: Limits, contracts: List<Contract>, orders: List<Order> }
