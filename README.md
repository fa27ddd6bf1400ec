# Camera Club

A web app for a camera club's monthly print contest. Members enter the titles of their prints, a visiting judge marks them without knowing whose they are, and the secretary closes the meeting. The app then counts the awards, promotes whoever has earned it, and shows everyone what they still need. SPEC.md is the brief, and NOTES.md has the rules and the open questions.

## Starting it

    ADMIN_EMAIL=you@example.com ADMIN_PASSWORD=a-long-password stet run --watch

Open http://127.0.0.1:8081 and sign in with those, as the club's secretary. It needs Node 22.15 or later, and prints the mail that it would send. It also starts with no settings, but then there's no secretary to let anyone in.

1. Under **People**, invite the members and the judges, or let in those who have joined by themselves.
2. Under **Grades**, set the club's grades and points. If a member has a grade already, open their page from **Standings** and set it.
3. Under **Meetings**, plan a meeting and book its judge. Members then enter prints from their home screen.
4. On the night, start the judging. When the judge has marked every print, close the meeting.

Any secretary can demote or disable any other.

## What's proved, and what's tested

These are proved for every mutation, including any that's added later (`State.rules`):
- Only a print's maker enters or withdraws it, and only before the judging, unless its meeting is canceled. Only the meeting's judge gives a mark or a remark, and only during the judging. Reopening the entries can only wipe them.
- A result has the judge's mark, and the grade that its maker held just before the meeting closed. It never changes afterward, and neither does a closed meeting.
- A promotion is by one grade, takes that grade's points and awards from two judges, all won in the grade below, and is never taken back. The only other change to a member's grade is to their starting one, before their first award. Finding a member's results to add up is only tested, and so is that everyone who has earned a promotion gets it.
- Only the secretary changes meetings and grades.

These are proved of single functions and types:
- The type of a saved print has no room for an entry once it has won or been shown twice. The check on a second try passes any other print that isn't already entered. Telling from a title that it's the same print is only tested.
- A gold is 2 points and a silver 1, and awards from other grades add nothing.
- The functions that hand out a print's past results leave out its maker while it's entered again, except to that maker. Those for a meeting's wall and results give a pending mark only to the judge, and a remark only to the judge or the maker.

These are checked on every change, but not proved: nobody judges their own print, meetings are judged one at a time, no grade changes during the judging, no print is left in a meeting that's over, and no grade that's in use is removed.

The rest is only tested, including everything about the page. That no reply gives away a maker or a mark is tested by playing a scene twice with a different secret, and comparing what others are sent (src/secrets.tests). That leaves out a few writes, which `stet test` names. Generated seasons are compared with a plain model, and scenes cover stale screens, races, lost replies and crashes.

## Working on it

    stet test     # checks the code and runs its tests. With --scripts, it also opens the built server in Chromium
    stet prove    # proves the claims
    stet accept   # records the stored types, after they change
    stet release  # writes a release of the server, with the page in it, to out/

- Start at src/state.stet, which has the saved data. The rules, and every change to a print, are in src/state/. src/access.stet says who may see what, and is the only way for a query to get at a print.
- src/promotion.stet and src/prints.stet have the contest's rules as plain functions. Most other files in src/ export what the screens in site/src/ call.
- The page uses Stet's look, data table, dialogs, menus, toasts, avatars and icons. It leaves out the combobox, since a club has few enough judges for a plain select, and sortable lists, since results refer to grades by position and prints hang in the order of their titles.

## Putting it online
Stet's pages are experimental, and `stet doc KNOWN.pages` lists their known bugs.

For a hosting service, run `stet release --verify --target x86_64-linux-gnu` and then `stet deploy docker`, which adds a Dockerfile and out/backup. Ship everything in out/, and give it these settings. `stet doc DEPLOY BACKUPS` has the rest.
- HOST=0.0.0.0 serves other machines, and PORT is 8080 by default. HOSTS lists the names that people call it by, separated by commas, such as notes.example.com or a router's nas.lan or nas.fritz.box. The server refuses any other, apart from an address or a local name such as localhost.
- STET_BEHIND_PROXY=https says that a proxy in front of it handles TLS. With no proxy, as on a local network, set it to `none`. Passwords and cookies then travel unencrypted.
- DATA is the folder that it saves in, which has to be on a disk that lasts. After the first start, set DATA_THERE=1, so that it won't start empty if that disk is missing. Back it up with `out/backup --from FOLDER --to NEW_FOLDER`, and never with cp.
- ADMIN_EMAIL and ADMIN_PASSWORD add the first secretary. Use an address that's yours, since its mail can reset the password. If no secretary can sign in, a new address adds another.
- TZ is the club's time zone, such as Europe/London. It decides when a meeting's day is over.
- SMTP is the mail relay's HOST:PORT, and SMTP_LOGIN is user:password@HOST if it needs a login. MAIL_FROM is the sender's address, and SITE_URL is where a mail's links lead.
