# Notes

README.md has the limits that the club has accepted.

## Rules that always hold
Who may do what:
- Someone who has just joined sees nothing of the club until the secretary lets them in, as a member or as a judge.
- Members see the meetings, the results, the grades and everyone's progress. They enter and withdraw only their own prints.
- Only its maker changes a print's title, and never while it's entered in a meeting that's being judged, or whose date is over.
- A judge sees only the meetings that they're booked for, and enters nothing.
- Only the secretary plans, starts and closes meetings, sets the grades, gives roles, and keeps the list of guest judges.
- Prints are only marked while their meeting is being judged: on screen by its judge alone, and on paper by its copier alone. Nobody judges their own print, though a copier copies its mark.

What stays hidden:
- While a print waits for a meeting to close, nobody but its maker is told whose it is. For a second try, that hides its maker in the first one's result too.
- Until a meeting closes, nobody sees a mark but its judge and, on paper, its copier and its checker.
- The sheet has no marks, and is the same whoever made the prints and whoever prints it.
- A judge's remark is only for that judge and the print's maker.

Prints:
- A print that has won, or has been shown twice, is never entered again, however its quotes, dashes or dots are typed. One that won nothing may be tried once more.
- A correction gives no picture another try. A print keeps every title that it has had since it was first shown, and no other print of its maker's is given one of them.
- A print is offered for a second try only if its title has one left.
- Once a meeting's date is over, nobody enters a print in it or withdraws one.
- A print is in one meeting at a time, and its first result is known before it's entered again.
- Pressing a mark never leaves a print unmarked. It gives that mark, however often it's pressed.
- A result is what the judge marked, and never changes once the meeting has closed, apart from its print's title.
- A correction changes nobody's awards, points or grade, and no entry.

Guest judges:
- A guest has no account, always judges on paper, and is one judge on every visit.
- A guest is never given a name that another guest or anyone under People has. Nobody is invited as a judge, or made one, under a guest's name.
- No guest is removed while any meeting, open or closed, has them as its judge.

Paper:
- A meeting that's judged on paper closes only with exactly the marks that a member other than the copier has confirmed.
- The choice of screen or paper stands until the entries are reopened. The copier is the secretary who started the judging. There are no remarks on paper.
- Only the copier names a checker, and only once every print has a mark. Only the checker confirms, and only a full set of marks that's the same as their screen showed.
- Any change to a mark undoes the check, even if it's changed back. So does naming another checker.
- A copier who is no longer a secretary, or a checker who is no longer a member, can't act as one or see the marks. A check that's been given stands.
- Reopening wipes the marks, the copier, the checker and the check. Anything that's sent from a screen of the earlier judging is refused.

Dates:
- No meeting closes under a date that's still to come, so a member's awards and promotions read in the order that they happened.
- A meeting that's closed before its date takes the day of its closing, by the club's time zone, and so do its promotions. Any other keeps its date, and a closed one's never changes.
- Only closed meetings share a date. They count as earlier and later in the order that they closed.

Grades:
- A gold is 2 points and a silver 1, and the secretary can't change that.
- An award counts only toward the grade that its maker held on the night. Spare points never carry upward.
- Promotion takes the next grade's points, and awards from at least two judges, all won in the present grade.
- Whoever has those is promoted at once, by one grade. Nobody loses a promotion.
- A starting grade that's saved is the one whose name the secretary chose.
- No save moves a name to or from a settled grade. That's one at or below the highest that anyone holds or has shown a print in. While no print has been shown and everybody is in the lowest grade, none is settled.
- Meetings are judged one at a time, each only once every earlier one has closed. No grade or target changes while one is being judged.
- Nor does one change once a meeting's date is over and until it closes, apart from the promotions won at an earlier meeting that's closed meanwhile.

Taps:
- In a list whose rows move up, a second tap on the same spot within a second never acts on another person or print.

## Other rules
- Letting someone in, turning them away, withdrawing a print and "Try again" each ask first, by name.
- A meeting can't be planned or moved onto a date that has one, into the past, or before a meeting that's being judged.
- Before closing a meeting early, the secretary is shown its planned date and today's. If they answer after midnight, it takes the new day. The planned date is then free again.
- Prints can be entered and withdrawn until a meeting's date is over, by the server's time zone, or until the secretary starts the judging, which they may do early. After that, a print that didn't come is marked "Not here".
- The secretary sets how many prints each member may bring to a meeting. Lowering that removes no entry.
- Prints are numbered in the order of their titles, and each meeting draws lots for those that tie. So a number says nothing about who entered a print, or when.
- Two prints are the same picture if one maker gives them the same title, apart from case, the size of a gap, and characters that can't be seen. A title still shows as it was typed. In comparing titles:
  - All quotation marks and apostrophes are one mark, single or double. That includes ´, ` and primes.
  - All dashes and the minus sign are one mark, and so are several in a row. An ellipsis is three dots.
  - Spaces beside either mark, or beside a dot, count for nothing. U+2800 counts as a space.
  - I, i, İ and ı are one letter.
- A member corrects a title from My prints, or from among their entries. It's tidied and limited as a new one is, and shows wherever the print does. The wall and old results are in the order of the new titles.
- A correction is refused if the title isn't the one that the screen showed, or if another of the maker's prints has the new one or has kept it. A print can go back to an old title of its own.
- Entering a print's old title enters that print, under its present one, if it has a try left. A print that has never been shown keeps no old title.
- A second try may go before the judge who saw the first, and its maker is warned of that.
- If a member has two saved prints whose titles now count as one, both keep their results and entries. Neither can be entered again, even once it's corrected, and they show as retired. So does an old one of which nothing can be seen, until it's corrected. While one of the two is waiting, others see the other as if it were the only one.
- A judge can mark a print "Not here". That doesn't use up a try.
- Whoever marks can leave a print unmarked again with its "Take back" button.
- For a second after a remark's form closes, the other prints' buttons are off. After the question about the rest, every print's are.
- A meeting closes only when every print has a mark.
- Whoever marks can give every unmarked print no award, after a question that says how many. That never replaces a mark, and is refused if the unmarked prints are no longer those that were asked about.
- A paper judging's sheet is "Sheet 1", and one higher after each reopening, even of a judging on screen. Any secretary can print it until the meeting closes.
- The checker is any other member or secretary who isn't disabled, whether or not they've entered, or have accepted their invitation yet. If that's withdrawn, there's no checker.
- Giving a print the mark that it has, or naming the same checker again, changes nothing, so the check stands.
- The checker's screen points out each number whose mark has changed on it since it was opened, or since they last confirmed there, even if it has changed back. If a new sheet has taken the old one's place, that's every number.
- A copier or a checker who gets their role back during the same judging has their part again. Nobody can take over from a copier, except by reopening.
- Until the meeting closes, only secretaries and the checker are told who is copying and checking. Then the results tell everyone.
- The copier and the checker are shown which prints are their own, as any member is.
- A guest's name is compared as a title is, and one of which nothing can be seen is blank. It's compared with everyone under People, even if they're invited, waiting or disabled. A guest's new name shows in old results too.
- Saved guests whose names now count as one, or as blank, stay as they are. Each is a judge of their own, and can be booked.
- People may join under a guest's name, or rename themselves to it. Lists of judges to book say which are guests.
- Until it closes, the secretary can go back to taking entries, which wipes the marks and remarks. A mark, a remark or a decision from a screen that still shows the earlier judging is then refused. Only then can the meeting be edited or canceled. Canceling gives its prints back untried.
- The secretary may compete, and sees no more of makers or marks than any other member does, apart from what README.md's limits say.
- The secretary can set a member's starting grade until their first award. It's the only way up that isn't earned here, and their page says so.
- A starting grade is refused if the grades' names or order aren't as they were when its dialog was opened, until it's opened again. A change to their points doesn't matter.
- Lowering a grade's points promotes whoever then has enough, and the secretary is shown who before it's saved. Raising them demotes nobody.
- The secretary can move or cancel a past meeting that hasn't closed. Moving it to a later date makes that its night, so the grades can change again until that's over.
- Grades can be added, removed and reordered above the settled ones. One can't be removed if somebody holds it or has shown a print in it. Someone who has left the standings still holds their grade.
- Two grade names are the same if they differ only in case, or in the spaces around them. Any grade can take a name that no grade has, which then shows for its holders and in old results.
- A save with a moved or repeated name is refused before any question about promotions.
- Inviting someone again sends a new link only under the role that they have, even if the last has lapsed. Under another it's refused with that role's name, and changes nothing. Their role can be changed under People.
- A judge's invitation can't be withdrawn while they're booked. Nor can that of a member who has been given a starting grade, while grades can't change.
- Someone who is disabled, or is no longer a member, leaves the standings. Their results stay.
