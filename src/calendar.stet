// Simulated time. It begins at midnight before a Monday, which is day 0.

pub const one_day = 24h

pub type Weekday = monday | tuesday | wednesday | thursday | friday | saturday | sunday

pub fn weekday_of(day: Int) -> Weekday { Weekday.all[day % 7] }
pub fn Weekday.is_workday(self) -> Bool { self is not :saturday | :sunday }
pub fn start_of_day(day: Int) -> Moment { Moment.epoch() + one_day * day }

// Months are whole weeks, so that each has the same number of workdays.
pub const days_per_month = 28

pub fn month_of(moment: Moment) -> Int { (moment - start_of_day(0)) / (one_day * days_per_month) }
