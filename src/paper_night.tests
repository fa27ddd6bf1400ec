// A night on paper, at each of its stages, for scenes to start from.
import test_tabs { BrowserTab, css }
import ./club { Club, Someone }
import ./judging
import ./meetings

// Ann has entered Owl and Fog, Bo has Barn and Pier, and Sue has Wren. Returns the meeting's id.
pub fn march_meeting(club: Club, judge: Someone) -> Text {
  march = club.plan(3, judge)
  club.ann.enter(march, ["Owl", "Fog"])
  club.bo.enter(march, ["Barn", "Pier"])
  club.sue.enter(march, ["Wren"])
  march
}

pub fn march_on_paper(club: Club) -> Text {
  march = march_meeting(club, club.jo)
  club.sue.start_on_paper(march)
  march
}

// Sue marks Owl gold, Wren silver and Pier "Not here", and presses for the rest.
pub fn copy_marks(club: Club, march: Str) {
  club.sue.mark_all(march, [("Owl", :gold), ("Wren", :silver), ("Pier", :absent)])
  club.sue.send(Server.judging.mark_the_rest(club.sue.unmarked(march)))
}

pub fn march_checked_by_bo(club: Club) -> Text {
  march = march_on_paper(club)
  copy_marks(club, march)
  expect club.sue.try_name_checker(march, club.bo) == "" and club.bo.try_confirm(march) == ""
  march
}

pub fn sees_no_mark(person: Someone, march: Str) -> Bool {
  person.marks(march).all(mark => mark is none)
}

pub fn is_checked(club: Club, march: Str) -> Bool {
  club.sue.send(Server.meetings.one(march)).copying?.is_checked == true
}

pub fn desk_of(tab: BrowserTab) -> Text {
  tab.reload()
  tab.texts(css(".desk p"))[0]
}

pub const marks_changed = "The marks have changed since you saw them. Check them again."
pub const only_the_checker = "Only this meeting's checker can confirm its marks."
pub const only_the_copier = "Only this meeting's copier can put in its marks."
pub const not_checked = "The marks haven't been checked against the paper yet."
