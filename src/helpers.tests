import time

pub fn day(text: Str) -> time.Date { time.Date.parse(text) else panic("that isn't a date") }

pub fn moment(text: Str) -> Moment { time.parse(text) else panic("that isn't a time") }
