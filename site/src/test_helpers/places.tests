// The waterholes of the first land. Its quickest route takes 7 days, by luggage, army and farms.
// Houses is a dead end, and money is dry before anyone can get there.
pub const trees = 0
pub const luggage = 1
pub const dogs = 2
pub const army = 3
pub const ships = 4
pub const houses = 5
pub const farms = 6
pub const money = 7
pub const river = 8

// In land 2, KIT leads from the start to here.
pub const luggage_in_land_2 = 1
