// What a judge can give a print, and what that's worth.

pub table Award | points: Size | label: Str {
  gold          | 2            | "Gold"
  silver        | 1            | "Silver"
  nothing       | 0            | "No award"
}

// A promotion takes awards from this many different judges.
pub const judges_for_promotion = 2

// What a judge can say of a print. One that's absent wasn't shown, so it keeps its try.
pub type Mark = gold | silver | nothing | absent

pub table Mark.award(self) -> Award? {
  :gold    => some(:gold)
  :silver  => some(:silver)
  :nothing => some(:nothing)
  :absent  => none
}

// Closing a meeting and the rule that checks it both use that table, so it has a claim of its own.
claim every mark: Mark { (mark.award()?.name else "absent") == mark.name }

pub fn Mark.label(self) -> Text { @award()?.label else "Not here" }
