// What a judge can give a print, and what that's worth.

pub table Award | points: Size | label: Str {
  gold          | 2            | "Gold"
  silver        | 1            | "Silver"
  nothing       | 0            | "No award"
}

// A promotion takes awards from this many different judges.
pub const judges_for_promotion = 2
