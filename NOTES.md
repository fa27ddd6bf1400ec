# Notes

SPEC.md is the brief, and README.md has the limits that the club has accepted.

## Rules that always hold
Who may do what:
- Someone who has just joined sees nothing of the club until a secretary lets them in, as a member or as a judge.
- Members see the meetings, the results, the grades and everyone's progress. They enter, withdraw and correct only their own prints.
- A judge sees only the meetings that they're booked for, and enters nothing.
- Only a secretary plans, starts and closes meetings, sets the grades, gives roles, and keeps the list of guest judges.
- Prints are only marked while their meeting is being judged: on screen by its judge alone, and on paper by its copier alone. Nobody judges their own print, though a copier copies its mark.

What stays hidden, even from a secretary:
- While a print waits for a meeting to close, nobody but its maker is told whose it is. For a second try, that hides its maker in the first one's result too.
- Until a meeting closes, nobody sees a mark but its judge and, on paper, its copier and its checker.
- The sheet has no marks, and is the same whoever made the prints and whoever prints it.
- A judge's remark is only for that judge and the print's maker.

Prints:
- A print that has won, or has been shown twice, is never entered again, however its title is typed. One that won nothing may be tried once more, and is offered for that only if its title has a try left.
- A correction gives no picture another try. A print keeps every title that it has had since it was first shown. Entering any of them means that print, under its present title, and no other print of its maker's is given one.
- A correction changes nobody's awards, points or grade, and no entry.
- While a meeting is being judged, and from the end of its date until it closes, nobody enters a print in it, withdraws one or corrects the title of one.
- A print is in one meeting at a time, and its first result is known before it's entered again.
- A result is what the judge marked, and never changes once the meeting has closed, apart from its print's title.

Guest judges:
- A guest has no account, always judges on paper, and is one judge on every visit.
- A guest is never given a name that another guest has, or anyone under People, even if they're invited, waiting or disabled. Nobody is invited as a judge, or made one, under a guest's name. These names are compared as titles are, and one of which nothing can be seen is blank.
- No guest is removed while any meeting, open or closed, has them as its judge.

Judging:
- Pressing a mark gives that mark, however often it's pressed, and never leaves a print unmarked.
- The choice of screen or paper stands until the entries are reopened, which a secretary can do until the meeting closes. That wipes the marks, the remarks, the copier, the checker and the check, and anything that's sent from a screen of the earlier judging is refused.
- On paper there are no remarks. The copier is the secretary who started the judging, and nobody takes over except by reopening. Only the copier names a checker, and only once every print has a mark.
- A meeting on paper closes only with exactly the marks that its checker, who is never the copier, has confirmed. Only the checker confirms, and only a full set that's the same as their screen showed. The check is undone by another checker, or by any change to a mark, even if it's changed back. It stands if the same mark or checker is given again, and whatever becomes of the two people's roles.
- A copier acts and sees the marks only while they're a secretary, and a checker only while they're a member. One who gets their role back during the same judging has their part again.

Dates:
- No meeting closes under a date that's still to come, so a member's awards and promotions read in the order that they happened. One that's closed early takes the day of its closing, by the club's time zone, and so do its promotions. Any other keeps its date, and a closed one's never changes.
- Only closed meetings share a date. They count as earlier and later in the order that they closed.
- Meetings are judged one at a time, each only once every earlier one has closed.

Grades:
- A gold is 2 points and a silver 1, and the secretary can't change that.
- An award counts only toward the grade that its maker held on the night. Spare points never carry upward.
- Promotion takes the next grade's points, and awards from at least two judges, all won in the present grade. Whoever has those is promoted at once, by one grade. Nobody loses a promotion.
- No grade or target changes while a meeting is being judged. Nor does one change once a meeting's date is over and until it closes, apart from the promotions won at an earlier meeting that's closed meanwhile.
- A starting grade that's saved is the one whose name the secretary chose. It's refused if the grades' names or order aren't as they were when its dialog was opened.
- No save moves a name to or from a settled grade. That's one at or below the highest that anyone holds or has shown a print in, even if they've left the standings. While no print has been shown and everybody is in the lowest grade, none is settled.

Taps:
- In a list whose rows move up, a second tap on the same spot within a second never acts on another person or print.

## Other rules
Meetings:
- A meeting can't be planned or moved onto a date that has one, into the past, or before a meeting that's being judged.
- It can be edited or canceled only while it isn't being judged and hasn't closed. Canceling gives its prints back untried. Moving a past one to a later date makes that its night, so the grades can change again until that's over.
- The secretary sets how many prints each member may bring to it. Lowering that removes no entry.
- Its judging may be started early. Before closing it early, the secretary is shown its planned date and today's. If they answer after midnight, it takes the new day. The planned date is then free again.

Titles:
- Two prints are the same picture if one maker gives them the same title, apart from case, the size of a gap, and characters that can't be seen. In comparing titles:
  - All quotation marks and apostrophes are one mark, single or double. That includes ´, ` and primes.
  - All dashes and the minus sign are one mark, and so are several in a row. An ellipsis is three dots.
  - Spaces beside either mark, or beside a dot, count for nothing. U+2800 counts as a space.
  - I, i, İ and ı are one letter.
- A corrected title is tidied and limited as a new one is, and shows wherever the print does, in its new place in the order. It's refused if the title isn't the one that the screen showed. A print can go back to an old title of its own, and one that has never been shown keeps none.
- A maker is warned if a second try would go before the judge who saw the first.
- If a member has two saved prints whose titles count as one, both keep their results and entries. Neither can be entered again, even once it's corrected, and they show as retired. So does a saved print of whose title nothing can be seen, until it's corrected. While one of the two is waiting, others see the other as if it were the only one.

Marks:
- Prints are numbered in the order of their titles, and each meeting draws lots for those that tie. So a number says nothing about who entered a print, or when.
- A meeting closes only when every print has a mark. One that didn't come is marked "Not here", which doesn't use up a try.
- Whoever marks can leave a print unmarked again with its "Take back" button.
- They can also give every unmarked print no award, after a question that says how many. That never replaces a mark, and is refused if the unmarked prints are no longer those that were asked about.

Paper:
- A sheet is "Sheet 1", and one higher after each reopening, even of a judging on screen. Any secretary can print it until the meeting closes.
- The checker is any other member or secretary who isn't disabled, whether or not they've entered, or have accepted their invitation yet. If that's withdrawn, there's no checker.
- The checker's screen points out each number whose mark has changed on it since it was opened, or since they last confirmed there, even if it has changed back. If a new sheet has taken the old one's place, that's every number.
- Until the meeting closes, only secretaries and the checker are told who is copying and checking. Then the results tell everyone.

Grades:
- The secretary can set a member's starting grade until their first award. It's the only way up that isn't earned here, and their page says so.
- Lowering a grade's points promotes whoever then has enough, and the secretary is shown who before it's saved.
- Grades can be added, removed and reordered above the settled ones. Any grade can take a name that no grade has, which then shows for its holders and in old results.
- Two grade names are the same if they differ only in case, or in the spaces around them. A save with a moved or repeated name is refused before any question about promotions.

People:
- Inviting someone again sends a new link only under the role that they have, even if the last has lapsed. Under another it's refused with that role's name, and changes nothing.
- A judge's invitation can't be withdrawn while they're booked. Nor can that of a member who has been given a starting grade, while grades can't change.
- Someone who is disabled, or is no longer a member, leaves the standings. Their results stay.
- Lists of judges to book say which are guests, and a guest's new name shows in old results too. Saved guests whose names count as one, or as blank, are each a judge of their own, and can be booked.

Taps:
- Letting someone in, turning them away, withdrawing a print and "Try again" each ask first, by name.
- For a second after a remark's form closes, the other prints' buttons are off. After the question about the rest, every print's are.
