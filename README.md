# Which Tray to Open

An operating room needs one more clamp, and opening a sealed tray sends everything in it for washing. This page finds the trays and single packs that hold the instrument, and ranks them by how little opening each would disrupt the rest of the day. The stock and the bookings are made up, and it isn't for clinical use.

- **Search** by name, nickname or size, or pick an instrument by sight, and say which room is asking. The shortlist shows where each tray sits, how many instruments it sends for washing and which booking it endangers. Pick one to see what it holds and how the later bookings could be met, and to open it.
- **Add a nickname** beside the name of an instrument that's been found, and that word finds it from then on.
- **The clock** starts at 09:40. Drag it, and trays leave for their cases and come back.
- **Bookings** adds a case, cancels one or changes its times, **Stock** quarantines or resterilizes a tray, and **Log** undoes things or starts the day over. The day is saved in your browser.

Try "Kocher", and then change the room from OR 2 to OR 1: the Hysterectomy set turns from risky to free.

It's written in Stet, whose pages are experimental. It needs Node 22.15 or later, and some tests need Chromium.

    stet run --watch    # serves it at http://127.0.0.1:8080
    stet test           # runs the tests
    stet prove          # proves the claims
    stet release        # writes the site to site/dist

## The rules that it keeps

1. Expired, opened or quarantined trays are never offered.
2. A tray is called free only if every later booking can have its trays at its start, after waiting cases have taken theirs. Another tray may meet it, or this one's return in time.
3. A nickname shared by different instruments always prompts a choice, in every spelling that's known, as a singular or a plural, whether it's the page's or yours.
4. If a tray is opened and then only the clock is moved, each booking that was named gets its tray at the minute that was told, or goes without if that was told, and no other booking loses one.
5. A tray that's been opened for a case is never offered, or counted on for another, until a turnaround after that case ends, however its times have changed.
6. If a change of times is confirmed and then only the clock is moved, each case that was named as lacking a tray gets it at the minute that was told, or goes without if that was told, and no other lacks one.
7. No room ever has two cases at once.
8. A nickname that you've added finds its instrument until you remove it.
9. With none of yours, the search answers as it did before nicknames could be added.
10. Adding or removing a nickname changes no tray, booking or verdict.
11. No tab offers a tray that the saved day has as opened or quarantined, even after a failed save.
12. Nothing that you log or add goes unsaved, or is dropped, without the page saying so.

Beyond the brief, the page does this:

- **Turnaround starts when the asking room's case ends,** since the instrument is there until then. An idle room is taken to be asking for its next case. If it has none, washing starts at once.
- **While any later booking is short, no tray is called free,** even one that has nothing to do with it. Such a tray says "No added risk". A booking is short even if its tray is only late, but a case that's already waiting isn't a later booking.
- **The order** is fewest bookings endangered, then trays whose return no booking waits on, then fewest instruments to wash, then soonest to expire. A booking that's counted as endangered isn't counted again as waiting, and a case doesn't wait on its own tray.
- **A size doesn't settle a shared nickname.** "snap 16 cm" puts the Kelly first, and still asks. So does a piece of one, as in "sna 16".
- **Sizes are in centimeters,** as 12.5, 12,5 or 12½, or in millimeters with "mm". One in inches finds nothing, and "#3" is a handle's number.
- **A clamp also answers to "forceps"** beside a word of its name or nickname, but not to that alone or with just a size. "pick-ups" and "pick ups" mean "pickups".
- **A risky tray can be opened,** after a warning that names the booking.
- Only a tray of the same kit can stand in for another. A case takes the one that has waited longest on its shelf.
- **A case that starts without a kit waits,** and takes the first tray of it that's back before the case ends, ahead of every case that starts after it. If none is, it goes without. Its booked times don't move, and the tray is away until a turnaround after it ends.
- **A tray that's opened for an idle room is its next case's own,** if that case is booked for the kit and has none yet. The case takes no other of that kit, and a second one is an extra. It's still risky if another booking would lose it.
- **A tray endangers each later booking that it would keep waiting longer.** That's one which would get a tray late or go without, and also one that's late already and would be later still.
- A booking takes its trays at the minute that it starts, and a tray that's back on that minute is in time. One that's back on the minute that it ends is too late.
- A tray is good through its last day. One that has been sterilized again is sealed, with a new date, and is offered again.
- The clock runs from 07:00 to 19:00, and can't go back before the last entry in the log. A new case has to start after now and end by 21:00, in a room that's free, and takes one tray of each kit.
- **Undo works only while the clock is at the minute of the latest entry.** At any other time it changes nothing, and says which time the clock has to go back to.
- Only a case that hasn't started can be canceled, only a sealed tray quarantined, and only an expired or quarantined one resterilized.
- **A double click, a held key or a second press within a second only quarantines a tray.** Resterilize works once its button has been left alone for a second.
- Opening Add a case dismisses the last act's toast, and that act can still be undone from Log.
- A save from an older version is played under today's rules. If they refuse it, it's unreadable.

Any case that hasn't ended can have its times changed:

- **One that hasn't started** can have a new start, after now, and a new end. The start can't fall within another case in its room, but may be the minute that one ends. **One that has started,** waiting or not, can only have a new end, now or later. The end has to be after the start, so a case can't be finished at the minute that it starts, and the times have to differ from the present ones.
- Its room and kits stay, and so does its place among cases that start together.
- **The room's later cases that it runs into are pushed back in turn,** just far enough, and keep their lengths. Nothing is pulled earlier. The change is refused if any case would end after 21:00, and the refusal names the first that would.
- **Trays follow their case.** Each that's been opened for a changed or pushed case is back a turnaround after its new end. An extra goes with the case that the room was asking for when it was opened, and a case's own tray stays its own.
- A case that's still without a kit waits until its new end. One that's finished at the very minute that it took a late tray has had that tray, which goes for washing.
- **The form shows what the typed times would do:** the cases that are pushed, the opened trays whose return moves, every later or waiting case that would lack a tray, even one that lacks it already, and every later case that would stop being short. A waiting case that's finished now is named as going without. A shortage never stops a change.
- The change and its pushes are one entry in the log, which gives the old and new times of each. Opening the form dismisses the last act's toast, and that act can still be undone from Log.
- An open form follows what another tab does, and is refused if its own case has been changed or canceled there.
- **A later booking that's short gets a suggested start.** It's the first five-minute mark after its present start at which, keeping its length, the change is allowed, the booking has all its trays at its start, and no booking that's covered now becomes short. If there's none, the page says that no later start today works. An earlier one is never suggested, since the patient may not be ready, but can be typed.

An instrument that's been found can be given nicknames of your own:

- **A nickname is trimmed, and has 2 to 24 characters,** with at least one plain letter from a to z, in either case. A letter with its accent is one character, and so is an emoji. An instrument can have five of yours. Each refusal gives its reason, and changes nothing.
- **One that the instrument already has is refused,** ignoring capitals, accents and punctuation. So after "Whale-Tail", both "whale tail" and "whaletail" are refused, and both find it.
- **One that another instrument has is accepted, and then prompts a choice,** even if the two are spaced or punctuated differently. One that's another instrument's name, or a piece of it, only asks when every typed word fits that other instrument too. So a nickname such as "clamp" makes many searches ask.
- **Two that differ only by an added "s" are one shared nickname.** With "pickup" on the Allis, "pickup", "pickups", "pickup 15 cm" and "pick 15" all ask among it and the three forceps. Typed whole, it gets the warning that different instruments go by it. One instrument can still have both forms.
- It's shown as it was typed, after the page's own, in the heading, the tiles and the suggestions. Only yours can be removed.
- The search finds it as it does the page's own: in any capitals, with an "s" added, cut short or beside a size. One of several words is also found by any of them, or run together.
- **It can be cut short anywhere after its first letter, even in a number or a unit,** and goes straight to the shortlist if nothing else could be meant. So "Fukushima 3" and "Fukushima 3mms" find "Fukushima 3mm", and "K2s" finds "K2". A number that's followed by "cm" is still a size, so "Fukushima 3 cm" doesn't fit.
- **They're saved in this browser, apart from the day,** and are the same in every tab. They aren't in the log, and Undo and starting the day over leave them alone.
- If another tab changes them, a choice or a search that found nothing is answered again. An instrument that's been found stays on the screen.
- If they can't be read, the page says so and goes on without any of them, until a new one is added. The day is kept.

If a save fails, as when the browser's storage is full:

- **Every screen says so for as long as anything is unsaved,** and that can't be dismissed. The tab keeps its changes, and saves them with the next one once there's room. The day and the nicknames are saved apart, so each waits for a change of its own.
- **Once another tab saves, this one goes on from that save,** even if it only moved the clock. The two aren't merged. A save of the day drops only the day's unsaved changes, and a save of the nicknames only theirs.
- **What's dropped is listed on every screen of that tab until it's dismissed,** even after a reload. The list has the entries and nicknames that were added, and those that were taken back or removed, but no move of the clock.
- **A tray that the saved day has as opened or quarantined stays off the shortlist** while the Undo, resterilizing or other change that frees it is unsaved, and is named below the list. Stock, Bookings and the other trays' verdicts do follow that change. A tray that the saved day has back by this tab's clock is offered as usual.

These are its limits:

- **A canceled case's opened tray keeps its return time,** and belongs to no case that's booked afterward. There's no way to move a case to another room, to change one that has ended, or to log a tray's return.
- **"Free" has no margin** for a case that overruns. The page only knows of an overrun once the end is changed, which has to be done before the clock reaches the old end.
- **A suggested start mends one booking.** It may push others, or leave one that's short already waiting longer or going without. The form shows that before it's confirmed.
- **Suggestions slow Bookings down if hundreds of cases are short.** A move of the clock there took about 0.03 s with 20 short, 0.7 s with 200 and 4 s with 600.
- **Cases have no priorities.** The last tray goes to the case that starts first, then to the one booked first, even if the other is an emergency.
- **Going without ranks the same as being late,** since each endangers one booking.
- **A case's own tray is ranked by all its washing,** though the case would have opened one anyway.
- **The preview may draw another tray of the same kit than a case takes,** since it holds the opened tray back where another would do. The same cases wait, for just as long.
- **Escape empties a half-filled case form,** and drops times that haven't been confirmed, or a nickname that hasn't been added.
- **A plural is only an added "s",** so "pinches" doesn't find "pinch".
- **A nickname that's cut short finds nothing beside a size that none of its instruments has,** as in "sna 20". A piece that also begins an instrument's name is taken for that name beside its size, so "met 23" doesn't ask.
- **A size or a space can settle a nickname that's another instrument's name.** With "Kelly" on the Rochester-Péan, "Kelly 22 cm" goes straight to it. With "De Bakey" on the Adson, "De Bakey" goes straight to it, though "DeBakey" asks.
- **A spelling can be refused as a repeat, and still find nothing.** After "bulldog", "bull-dog" is refused and isn't found. Adding "bull dog" gets around that.
- **A nickname that holds a shared one always asks,** as "long metz" does, unless it's typed run together.
- **On a phone, a warning toast can cover a form's buttons** for about five seconds. If the phone is held sideways, the chart in Bookings cuts "Lumpectomy" short, though the table has it whole.
- **Each press of a key on "Undo the latest" takes back an entry,** however quick, though a double click takes back only one. A toast's Undo gives the focus back, so a second Enter there can quarantine the tray again.
- **Unsaved changes are lost if the tab is reloaded or closed.** The page warns of that, but the browser doesn't ask first.
- **Removing a nickname doesn't ask first,** and the only way back is to add it again. On a phone, Remove is right beside Add a nickname.
- **A key in the search box took about 0.08 s longer** with five long nicknames on every instrument, all of which matched.

## What's proved

The proofs are about the answers that the page works out, and don't rule out its failing to give one. They take each kit's contents and turnaround as given. (A kit is a kind of tray, such as the Minor set.) These are only tested, for every rule below:

- That the page asks about the instrument, room and nicknames that you gave it, and shows the answer correctly. That includes following the saved day, and keeping a tray off the shortlist after a failed save.
- That an allowed act gets from its form or button to its rule, which includes reading a time and finding a tray by its code.

**What's offered,** for any stock and bookings:

- The shortlist has no tray that's expired, in quarantine or not yet back from being opened or resterilized, and has every other tray that holds the instrument, once. (`shortlist`)
- On any day that a log can give, no tray is offered while a case that's under way is without one of its kit. (`shortlist`)
- The shortlist is in the order that's given above, and a risky tray is never above one that isn't. The order counts each kit that a booking would wait longer for. That this never counts one booking twice is only tested. (`shortlist`)

**The day on record,** for any log that can be played over the sample day:

- A case that has started has a tray of each of its kits, which is away until a turnaround after the case ends. It lacks one only if, at every minute of the case so far, each tray of that kit was away. A tray that's now expired or in quarantine, or has since been resterilized, counts as away. (`Journal.today`)
- Moving the clock sends trays only to the cases that need them. It never sends one that's expired or in quarantine, or a second of the same kit. (`Day.at`)
- A tray is only out in the name of a case that's on the books, so a new case never inherits a canceled one's. (`Journal.today`, `book`)
- A tray that's logged as opened isn't offered for at least its turnaround. One that was expired or in quarantine in the morning, or has been quarantined since, isn't offered unless the log resterilizes it afterward. (`offers_follow_the_log`)
- A tray that's been opened for a case that's still booked, as its own or as an extra, isn't offered until a turnaround after that case's present end. Nor is any other booking counted on to have it before then. (`trays_stay_with_their_case`)
- No tray leaves before it's back, and no room has two cases at once. A case stays booked unless the log cancels it, at the times that the log last gave it. (`Journal.today`)

**The verdict,** for any stock and bookings:

- A tray is called free **exactly when** there's some way to give every later booking a usable tray of each kit by its start, with this one away until its turnaround is over, and with waiting cases taking the first trays back. (`assess`, `rota.plan`, `no_plan_does_better`)
- That turnaround starts when the room's earliest unfinished case ends, or at once if it has none. The return time that's given is the one that the verdict used. (`case_in`, `opening_trip`, `assess`)
- An opened tray is that case's own exactly when the case hasn't started, is booked for the kit and has none. It's then never said to leave that case without the kit. (`opening_trip`, `assess`)
- The bookings that a tray is said to endanger are just the later ones that would wait longer once it's opened, when cases are served in the order that they start. Which ready tray each takes makes no difference to that. Another order might leave fewer short. That a tie goes to the case booked first is only tested. (`assess`, `waits_are_the_same`)
- A booking that's said to wait on a tray is the first that no other tray could serve as soon. None is said to wait on a free tray if the day could do without it. (`assess`)
- The verdict comes true if the tray is opened and then only the clock is moved. That's proved for one move of the clock, which is how the page plays all the time since the last entry. (`verdict_comes_true`)
  - After a free tray, each later case has its trays by its start.
  - After any tray, a booking that was named as late gets its tray at just that minute, and one that wasn't named gets it no later than it would have.
  - On any day that a log can give, a booking that was said to go without does, and a case that was already waiting is delayed no further.

**What can be done:**

- Opening, quarantining, resterilizing, booking and canceling are each accepted exactly when the rules above allow, and change only the tray or the case that's named, except that a canceled case's trays no longer go with any case. One that's refused changes nothing. (acts.stet)
- Undo takes back the latest entry exactly when the clock is at its minute, and otherwise changes nothing. That each button goes through it, and the time that the page names, are only tested. (`Journal.undo`)
- A resterilized tray isn't sealed until its whole turnaround is over. (`resterilize`)
- A case that Add a case accepts has the room, times and sets that were entered. (`CaseForm.booking`)
- A tray that was shown as risky is only opened after a yes in a dialog, and the same goes for starting the day over. What the dialog says, and that the tray which is logged is the one that was shown, are only tested. These rest on Stet's experimental model of pages. (app.stet)

**A change of times:**

- It's only accepted if the rules above allow it, and no case that it moves ends after 21:00. It's always accepted if they do and the room's later cases could follow it back to back by 21:00. One that's refused changes nothing. Which reason is given, and which case it names, are only tested. (`pushes_for`, `retime`)
- The cases that are pushed are just those of its room that it runs into, directly or through another. Each starts at the minute that the one before it ends, and keeps its length and its turn. (`pushes_for`)
- Every tray that was opened for a changed or pushed case is back a turnaround after its new end, and stays that case's own or its extra. No other tray or case changes, and each case keeps its place in the books. (`carry_out`)
- When Change times shows what a change would do, that's for its own case and the times that were typed. It finds exactly the trays whose return would move, and the later cases that would stop being short. That Confirm logs the change that's shown is only tested. (`TimesForm.review`, `impact.of`, `retime`)
- On any day that a log can give, if the change is made and the clock is moved on, each case that was named gets its tray at just the minute that was told, or never does if that was told. Every other kit of a case that hadn't ended has been opened for it already, or is opened at its start. That's for one move of the clock, as above. (`impact_comes_true`)
- Just the later bookings that are short get a suggestion. It's the first later five-minute mark that works, and there's none only if no mark does. Filling it in is only tested. (`suggestions`, `first_that_works`)

**The search,** for any text and any added nicknames. Reading the page's own nicknames from its catalog is only tested, and so is splitting a search or a nickname into words. Splitting drops capitals, accents and punctuation, and respells "pick ups" and millimeters, so it can hide a nickname. One such as "gator 5" isn't found in "gator 5 mm", which is read as "gator 0.5 cm".

- If some of the typed words in a row spell a nickname that two instruments share, or its plural, the answer is a choice that has both. Either may have it from the page or from you, and may space it differently or have it in the plural. That it also asks when the nickname is cut short, and the warning that it's shared, are only tested. (`shared_nickname_prompts`)
- A nickname of yours, typed whole, by itself or amid other words, always has its instrument in the answer, which may be a choice. Finding it cut short or in the plural, and going straight to the shortlist when nothing else could be meant, are only tested. (`added_nickname_finds`)
- An instrument that fits every typed word is always in the answer, and the search goes straight to a shortlist only when just one does. What counts as fitting a name, a nickname, a size or "forceps" is only tested, and so is the page's asking when the answer is a choice. (`look_up`)

**Your nicknames:**

- One is accepted exactly when, trimmed, it has 2 to 24 characters and a letter from a to z, is new to its instrument, and would be at most its fifth. It's then kept as it was typed, after the others. One that's refused changes nothing. What counts as the same nickname, and which reason is given, are only tested. (`Nicknames.add`)
- Removing one takes away just that one. (`Nicknames.remove`)

## What's checked as it runs

- A saved log is played through before it's used, and gives way to a fresh day if its times go backward or an act is refused. The page says so, until something new is saved. That the page only saves logs which pass is tested, and not proved.
- Saved nicknames are unreadable if one has the wrong length or no letter, is listed twice, or is an instrument's sixth.
- An act, an Undo or starting over is dropped if another tab has changed the log since it was seen.

## What's only tested

- Whole days. model.tests generates days of openings, quarantines, resterilizings, added, canceled and changed cases, Undo and clock moves both ways. After each step it compares the stock, the bookings, the shortages and a shortlist with a plain model, which steps through the minutes and shares only the sample and the kits' tables with the page. It also generates days with too few trays, on which many cases wait. What each change is said to do is compared with the model too, and so are the suggested starts on those crowded days.
- Which tray a case takes, how each booking stands, the warning of shortages, the trays that are left out, and how many minutes early or late a tray is said to be.
- The preview's timeline.
- Recognizing what's typed. Every shared nickname is tried beside each instrument's name, and amid generated text, capitals and punctuation. Every length is tried in each spelling. Generated nicknames with numbers, units and marks are cut short at every place, alone and beside a size.
- That with none of your nicknames the search answers as it did. search.tests keeps the earlier rules as a model, which shares only the splitting and matching of words and sizes. They're compared on every instrument's names, whole and in pieces, and on generated mixes.
- That adding or removing a nickname changes nothing about the day, and that nicknames outlast a reload, Undo and starting over.
- What a kit holds, its washing count and its turnaround.
- Saving, the Undo buttons, double clicks and presses, and two tabs at once.
- Failed saves, which are rules 11 and 12. saving.tests has two tabs take random steps while storage fills and empties, and compares each one's log, shortlist, nicknames and warnings with a plain model.
- The page itself: its controls, the keyboard, its fit on a phone, and what it draws and says. Page tests read back the lists, figures and timelines.

## The code

The rules are in site/src, in files that have no vars or views: `search` finds the instrument, `nicknames` adds and removes yours, `rota` shares out the trays, `shortlist` gives the verdicts, `moves` changes a case's times, `impact` tells what that would do, `suggestion` finds a start that works, and `journal` replays the log over the day in `sample`. The longer proofs are in site/src/proofs. The state is in `session`, `glossary` and `request`, `saving` deals with a save that fails, and the views are in site/src/views.

It uses Stet's look, icons, combobox, tabs, dialog, toasts, tooltips and data_table. The shortlist isn't a data_table, because its order is the answer and mustn't be sorted away. The preview's count sheet and times are plain lists of its tooltips. The suggested starts and what a change would do are sentences, so they aren't tables either. Undo doesn't use extra/undo, which keeps its history in memory, because the saved log is already that history. Nicknames aren't entered in combobox's MultiSelect, which would split one at a comma, add a half-typed one when the focus leaves, and remove one on Backspace. A failed save doesn't use the slot's own notice, which can be dismissed and doesn't come back. There's no widgets/shortcuts, since the page has no shortcuts.
