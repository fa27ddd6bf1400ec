// What the server saves. Rows are held in memory, and each change is synced to a log on disk before
// the reply is sent.
part access
part state/canceling
part state/closing
part state/correcting
part state/entering
part state/grade_rules
part state/guest_rules
part state/marking
part state/meeting_rules
part state/paper
part state/paper_rules
part state/print_lookups
part state/print_rules
part state/privacy
part state/privacy_lemmas
part state/shown
part state/title_lemmas
part state/titles
part state/today
part state/wall

import calls
import fields
import sha256
import time { Date }
import unicode
import extra/text_order
import server/backend { Staff, User }
import server/members
import server/saved_state
import server/store
import ../share/awards { Award, Mark }
import ../share/ladder { Ladder }
import ./prints { Entry, Print, Remark, Title }
import ./promotion { Showing }
import ./roles { Role }
import ./spelling

// A form shows the message that follows each `where`.
pub type UserName = Text
  where not it.is_blank() and it.char_count() <= 100, "Enter a name of up to 100 characters."

pub type Theme = Text where it.char_count() <= 60, "Keep the theme to 60 characters."
pub type PrintLimit = Int where 1 <= it <= 20, "Choose a number from 1 to 20."

pub type Stage = entering | judging | closed

// `round` counts the times that its entries have been reopened. It tells one judging from the next,
// in which a number may be another print's. `turn` is set as it closes, and puts it after any
// others that have closed under the same date.
pub data Meeting {
  date: Date,
  theme: Theme,
  judge_id: Text?,
  prints_each: PrintLimit,
  stage: Stage = :entering,
  round: Int = 0,
  turn: Int = 0,
}

pub data MeetingIndexes { stage: store.Index<Int> }

pub MeetingIndexes is store.Indexes<Text, Meeting> {
  fn add_keys(edit self, _id: Text, meeting: Meeting) { @stage.add(Int(meeting.stage)) }
}

// `meeting_id` is none if it came from a change to the grades.
pub data Promotion { date: Date, meeting_id: Text? }

// A grade is never stored, but counted from these, so that none can be skipped.
pub data Career { starting_grade: Size = 0, promotions: List<Promotion> = [] }

pub fn Career.grade(self) -> Size { @starting_grade + @promotions.size }

// A unique index of titles would keep the server from starting on namesakes (see prints.stet).
pub data PrintIndexes {
  maker: store.Index<Text>,
  entered_in: store.Index<Text>,
  shown_in: store.Index<Text>,
}

pub PrintIndexes is store.Indexes<Text, Print> {
  fn add_keys(edit self, _id: Text, print: Print) {
    @maker.add(print.maker_id)
    if print.entry is some(entry) { @entered_in.add(entry.meeting_id) }
    if print.showings.get(0) is some(first) { @shown_in.add(first.meeting_id) }
    if print.showings.get(1) is some(second) { @shown_in.add(second.meeting_id) }
  }
}

pub type State {
  pub ladder: Ladder = ladder.usual(),

  // By user id. Show these to others, and not email addresses.
  pub names: store.Table<Text, UserName> = store.Table(),

  // The names of the judges who have no account, by an id that's booked as an account's is.
  pub guests: store.Table<Text, UserName> = store.Table(),

  // By id.
  pub meetings: store.Table<Text, Meeting, store.InMemory, MeetingIndexes> = store.Table(),
  pub careers: store.Table<Text, Career> = store.Table(),  // by user id, once they've moved up

  // By meeting id, for those that are being judged on paper, or were when they closed.
  papers: store.Table<Text, Paper> = store.Table(),

  // This says who made what, so it's private to this module and its parts.
  prints: store.Table<Text, Print, store.InMemory, PrintIndexes> = store.Table(),  // by id
}

pub State is store.Tables

pub fn State.career_of(self, member_id: Str) -> Career { @careers.get(member_id) else Career {} }

pub fn State.grade_of(self, member_id: Str) -> Size {
  // The rules and the code both call this, so only this claim would notice a mistake in it.
  claim result == (@careers.row(member_id).map(it => it.starting_grade + it.promotions.size) else 0)

  @career_of(member_id).grade()
}

fn State.stage_of(self, meeting_id: Str) -> Stage? { @meetings.get(meeting_id)?.stage }

pub fn State.is_judging(self) -> Bool {
  claim result == any id: Text { @meetings.row(id)?.stage == :judging }

  @meetings.count_by(it => it.stage, Int(Stage.judging)) > 0
}

pub fn State.entry_count(self, meeting_id: Str) -> Int {
  @prints.count_by(it => it.entered_in, meeting_id)
}

pub fn State.shown_count(self, meeting_id: Str) -> Int {
  @prints.count_by(it => it.shown_in, meeting_id)
}

pub fn State.marked_count(self, meeting_id: Str) -> Int {
  claim result == @marks_given(meeting_id)

  @entered_in(meeting_id).count(((_, print)) => print.entry?.mark is not none)
}

spec fn State.marks_given(self, meeting_id: Str) -> Int {
  @rows_entered_in(meeting_id).count(((_, print)) => print.entry?.mark is not none)
}

pub fn State.entries_by(self, member_id: Str, meeting_id: Str) -> Int {
  claim result == @entries_of(member_id, meeting_id)

  @made_by(member_id).count(((_, print)) => print.is_entered_in(meeting_id))
}

spec fn State.entries_of(self, member_id: Str, meeting_id: Str) -> Int {
  @rows_made_by(member_id).count(((_, print)) => print.entry?.meeting_id == meeting_id)
}

pub fn State.tally_of(self, member_id: Str) -> promotion.Tally {
  promotion.tally(@awards_won_by(member_id), @grade_of(member_id))
}

// The highest grade that anyone holds, or that a result refers to.
pub fn State.highest_grade_used(self) -> Size {
  claim every grade: Size {
    if grade > 0 { (grade <= result) == @is_settled(grade) }
  }

  held = @careers.all().values().map(career => career.grade())
  shown_in = @prints.all().values().flat_map(print => print.showings).map(showing => showing.grade)
  prove every grade in held {
    any id: Text { @careers.row(id) is some(it) and it.grade() == grade }
  }

  prove every grade in shown_in {
    any id: Text {
      @prints.row(id) is some(print) and any it in print.showings { it.grade == grade }
    }
  }

  max(held.max() else 0, shown_in.max() else 0)
}

// Whether a print has been shown in this grade or a higher one, or someone has risen that far.
pub spec fn State.is_settled(self, grade: Size) -> Bool {
  is_shown_in = any id: Text {
    @prints.row(id) is some(print) and any it in print.showings { it.grade >= grade }
  }

  is_shown_in or any id: Text { @careers.row(id) is some(it) and it.grade() >= max(grade, 1) }
}

// How many grades are settled, from the lowest up.
pub fn State.settled_count(self) -> Int {
  claim every grade: Size { (grade < result) == @is_settled(grade) }

  highest = @highest_grade_used()
  if highest == 0 and @prints.all().values().all(print => print.showings.is_empty()) { return 0 }
  highest + 1
}

pub fn State.has_won(self, member_id: Str) -> Bool {
  claim result == any it in @results_of(member_id) { it.award is :gold | :silver }

  not @awards_won_by(member_id).is_empty()
}

pub const database = saved_state.Database<State>.new()

// Users sign in with an email address that they've shown is theirs. Their session is in a cookie.
pub const store_options: saved_state.Options = saved_state.Options {
  members: members.Options {
    token_transport: :cookie,
    names: :confirmed_emails,
    // So that a secretary who leaves can be removed by the next one.
    top_role: Role.secretary.rank(),
  },
}

pub State is saved_state.Stored {
  keeps_members = true
  keeps_jobs = true
  staff_role = Role.secretary.rank()

  // This runs after every change, whichever mutation, job or sign-up made it. If a rule is broken,
  // nothing is saved.
  //
  // Each `proved require` has to be proved of every change. The tests that break a rule on purpose
  // have to be let off, so `run_rules` sets `skips_proof` for them. `keeps_rule` allows for that by
  // itself, and any other `proved require` goes inside `if not tx.skips_proof`. No real change is
  // let off, since package.stet forbids `skip_proof`.
  fn rules(before: State, after: State, edit tx: saved_state.Tx) {
    // A new table won't compile until it's listed here, as a reminder to give it rules.
    State { names, ladder: _, guests: _, meetings: _, careers: _, papers: _, prints: _ } = after

    only_own_name = names.all_changes(before.names, (id, _, _) => id == tx.user_id)
    kept_names = tx.keeps_rule(
      "only the secretary sets someone else's name",
      only_own_name or roles.is_secretary(tx.role),
    )
    proved require kept_names

    check_guest_rules(before, after, edit tx)
    check_meeting_rules(before, after, edit tx)
    check_print_rules(before, after, edit tx)
    check_paper_rules(before, after, edit tx)
    check_grade_rules(before, after, edit tx)
  }

  // This runs after `rules`, and at a start, on the rows that another build saved.
  fn invariants(before: State, after: State, edit checks: saved_state.Checks) {
    // Every change is proved to keep these, so all that's left to test is what another build saved,
    // which is when `before` is empty. Each proof names its test, since the prover doesn't get that
    // from `have_passed`.
    was_empty = before.meetings.size() == 0
    in_order = not was_empty or after.is_calendar_in_order()
    checks.guard_rule("the saved meetings are in date order", in_order)
    proved require if before.has_orderly_calendar() and in_order and checks.have_passed() {
      after.has_orderly_calendar()
    }

    are_sound = not was_empty or after.are_prints_sound()
    checks.guard_rule("no saved print is stranded, or before its own maker as judge", are_sound)
    proved require if before.has_sound_prints() and are_sound and checks.have_passed() {
      after.has_sound_prints()
    }
  }
}
