import time { Date }

pub fn date(text: Str) -> Date { Date.parse(text) else panic("not a date") }

// Reads a time in Tokyo, such as "2027-03-10T07:59:59".
pub fn tokyo(text: Str) -> Moment { time.parse("{text}+09:00") else panic("not a time") }
