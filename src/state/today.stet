// What day it is. A call is given `day`, which is today in the club's time zone. The rules are
// given only the time, so they know no more than that today is between the first two dates below.
part of state

// Today in the real time zone that's furthest behind, and in the one that's furthest ahead.
fn earliest_date(now: Moment) -> Date { time.date(now - 12h) }
fn latest_date(now: Moment) -> Date { time.date(now + 14h) }

// A call treats a meeting as past if it's dated before this. In any real time zone that's just
// `day`. But TZ can name an offset that's behind them all, and the call would then accept a change
// that the rules forbid.
fn first_date_not_past(day: Date, now: Moment) -> Date { max(day, earliest_date(now)) }
