// Simulated time. It begins at midnight before a Monday, which is day 0.

pub const one_day = 24h

pub fn start_of_day(day: Int) -> Moment { Moment.epoch() + one_day * day }
