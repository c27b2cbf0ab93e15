# Which Tray to Open

An operating room needs one more clamp, and opening a sealed tray sends everything in it for washing. This page finds the trays and single packs that hold the instrument, and ranks them by how little opening each would disrupt the rest of the day. It runs in the browser with no server. The stock and the bookings are made up, and it isn't for clinical use.

## Opening a tray

You need Stet, whose pages are experimental, and Node 22.15 or later. Start the page from this folder:

    stet run --watch

1. Go to http://127.0.0.1:8080. On a first visit the clock says 09:40, and OR 2 is the room that's asking.
2. Type `Kocher` in the search box, and press Enter. Six trays are listed. The first is BON-2, which is Free and has 37 instruments to wash. The fourth is HYS-1, which would leave the Hysterectomy waiting 30 minutes for its set.
3. Pick BON-2, and press **Open BON-2 for OR 2**. The page says "Take BON-2 from Rack C, shelf 4 to OR 2", and that it's back at 13:30.

You can also search by nickname or size, pick an instrument by sight, give it a nickname of your own, or drag the clock to see trays leave and come back. **Bookings** adds, cancels and changes cases, and **Stock** quarantines and resterilizes trays. **Log** undoes things or starts the day over, which lets you try this example again. Everything is saved in your browser.

## What's proved and what's only tested

`stet prove` checks the proofs, and `stet test` runs the tests, some of which need Chromium. The proofs are about the answers that the page works out, and don't rule out its failing to give one. They take as given the contents and turnaround of each kit, which is a kind of tray, such as the Minor set.

These are proved:

- **The shortlist has just the sealed trays that hold the instrument,** in the order given below. After a failed save, just those that the saved day has as quarantined or not yet back are taken off it. (`shortlist`, `offering.of`)
- **The day follows the log.** An opened tray isn't offered for at least its turnaround. If its case is still booked, it isn't offered or counted on until a turnaround after that case ends. An expired or quarantined one stays out until it's resterilized. No room has two cases at once. A case that has started only lacks a kit if each tray of it has been away all along, where one that's now unfit or has since been resterilized counts as away. (`Journal.today`, `offers_follow_the_log`, `trays_stay_with_their_case`)
- **A tray is called free exactly when** there's some way to give every later booking its trays by its start, once waiting cases have taken theirs. The bookings that it's said to endanger are just those that would wait longer, when cases are served in the order that they start. (`assess`)
- **What's foretold comes true,** for an opening or a change of times that's followed by one move of the clock. That's how the page plays all the time since the last entry. (`verdict_comes_true`, `impact_comes_true`)
- **Opening, quarantining, resterilizing, booking, canceling and Undo are each accepted exactly when the rules allow,** and one that's refused changes nothing. A new case has the room, times and sets that were entered. (acts.stet, `Journal.undo`, `CaseForm.review`)
- **A change of times is only accepted if the rules allow it,** and always is if the room's later cases could also follow it back to back by 21:00. It pushes just the cases that it runs into, and their trays follow them. A suggested start is the first that works, and there's none only if no later one does. (moves.stet, `impact.of`, `suggestions`)
- **A shared nickname that's typed whole or in the plural prompts a choice** that has each instrument which goes by it. A nickname of yours that's typed whole has its instrument in the answer. The search only goes straight to a shortlist when one instrument fits every word and no other could be meant. (search.stet)
- **A nickname is accepted exactly when** it keeps to the rules below, and removing one takes away just that one. (nicknames.stet)
- **Opening a tray that was shown as risky, or starting over, needs a yes in a dialog.** This rests on Stet's experimental model of pages. (app.stet)

Everything else is only tested. That includes these:

- The page passes what you entered to those rules, and shows their answers correctly. Tests read back its lists, sentences and timelines, and try the keyboard, double presses and a phone's screen.
- Typed text is split into the right words, and those are matched with names, sizes and nicknames, whole or cut short. A slip there could hide a nickname from the search's proofs. What counts as a repeated nickname, and the warning that one is shared, are only tested too. search.tests compares the search over the catalog with a plain model.
- Each case takes the right tray, a tie goes to the one booked first, the order counts no booking twice, and each refusal gives the right reason. model.tests lives through generated days, and compares the stock, the bookings, the shortlist and the suggested starts with a model that steps through the minutes.
- Saving works, in two tabs at once and while storage is full, and the shortlist is given the right saved day. saving.tests compares two tabs with a plain model while saves fail at random.
- Every open tab warns of an unreadable save, in the right words, and starting over clears an unreadable day. unreadable.tests compares two tabs with a plain model while their save is spoiled at random.

Two things are checked as the page runs. A save is only used if it keeps to the rules, and an act, an Undo or starting over is dropped if another tab has changed the log since it was seen.

## The rules

These must always hold:

1. No tab offers a tray that's expired, opened or quarantined, in its own day or in the saved one. A tray that's opened for a case isn't offered, or counted on for another, until a turnaround after that case ends, however its times change.
2. A tray is called free only if every later booking can have its trays at its start, after waiting cases have taken theirs. Another tray may meet it, or this one's return in time.
3. What the page foretells comes true if only the clock is then moved. After an opening or a change of times, each case that was named gets its tray at the minute that was told, or goes without if that was told, and no other loses one.
4. No room ever has two cases at once.
5. A nickname that different instruments share always prompts a choice, whether it's the page's or yours. That holds in every spelling that's known, however it's spaced or punctuated, as a singular or a plural, and beside a size.
6. A nickname that you've added finds its instrument until you remove it, and changes no tray, booking or verdict.
7. Nothing that you log or add goes unsaved, or is dropped, without the page saying so.
8. While a save is unreadable, every open tab says so. None says that the day is fresh, or that your nicknames are gone, when it has kept them.

The rest are the page's answers to what SPEC.md leaves open.

### The search

- A word is found in any capitals, cut short or with an "s" added. "pick-ups" and "pick ups" mean "pickups".
- Sizes are in centimeters, as 12.5, 12,5 or 12½, or in millimeters with "mm". One in inches finds nothing, and "#3" is a handle's number.
- A size puts the instrument that fits it first in a choice, as "snap 16 cm" does the Kelly. A piece of a shared nickname asks too, as in "sna 16", but only a whole one gets the warning that different instruments go by it.
- A clamp also answers to "forceps" beside a word of its name or nickname, but not to that alone or with just a size.

### Your nicknames

- A nickname is trimmed, and has 2 to 24 characters, with at least one plain letter from a to z, in either case. A letter with its accent is one character, and so is an emoji. An instrument can have five of yours. Each refusal gives its reason, and changes nothing.
- One that the instrument already has is refused, ignoring capitals, accents and punctuation, though it can have both a singular and its plural. So after "Whale-Tail", both "whale tail" and "whaletail" are refused.
- One that another instrument has is accepted, and is then shared. One that's another instrument's name, or a piece of it, is accepted too, and only asks when every typed word also fits that other instrument.
- The search finds yours as it does the page's own, and one of several words by any of them or run together. It can be cut short anywhere after its first letter, so "Fukushima 3" and "Fukushima 3mms" both find "Fukushima 3mm". A number that's followed by "cm" is still a size.
- Yours are shown as they were typed, after the page's own, in the heading, the tiles and the suggestions. Only yours can be removed.
- They aren't in the log, and Undo and starting over leave them alone.
- If another tab changes them, a choice or a search that found nothing is answered again. An instrument that's been found stays on the screen.

### The shortlist

- The order is fewest bookings endangered, then trays whose return no booking waits on, then fewest instruments to wash, then soonest to expire. An endangered booking isn't counted again as waiting, and a case doesn't wait on its own tray.
- A tray endangers each later booking that it would keep waiting longer, even one that's late already. It can still be opened, after a warning that names the booking.
- A booking is short if a tray will be late or missing. While a later one is, a tray that has nothing to do with it says "No added risk" in place of "Free". A case that's already waiting isn't a later booking.
- Turnaround starts when the asking room's case ends, since the instrument is there until then. An idle room is taken to be asking for its next case. If it has none, washing starts at once.
- A tray that's opened for an idle room is its next case's own, if that case is booked for the kit and has none yet. The case takes no other of that kit, but the tray is still risky if another booking would lose it. Any other tray is an extra, which goes with the case that the room was asking for.

### Cases and trays

- A case takes one tray of each of its kits at the minute that it starts, choosing the one that has waited longest on its shelf. Only a tray of the same kit can stand in for another.
- A case that starts without a kit waits, and its booked times don't move. It takes the first tray that's back, ahead of every case that starts after it, or else goes without. A tray that's back on the minute that a case starts is in time, and one that's back on the minute that it ends is too late.
- A new case has to start after now and end by 21:00, in a room that's free. Only one that hasn't started can be canceled.
- A tray is good through its last day. Only a sealed one can be quarantined, and only an expired or quarantined one resterilized. One that has been sterilized again is sealed, with a new date.
- A double click, a held key or a second press within a second only quarantines a tray. Resterilize works once its button has been left alone for a second.
- The clock runs from 07:00 to 19:00, and can't go back before the last entry in the log.
- Undo works only while the clock is at the minute of the latest entry. At any other time it changes nothing, and says which time the clock has to go back to.
- Opening Add a case or Change times dismisses the last act's toast, and that act can still be undone from Log.

### Changing a case's times

- A case that hasn't started can have a new start, after now, and a new end. The start can't fall within another case in its room, but may be the minute that one ends. One that has started, waiting or not, can only have a new end, now or later. The end has to be after the start, and the times have to differ from the present ones.
- A changed or pushed case keeps its room, its kits and its place among cases that start together. It keeps its own trays and its extras too, which are back a turnaround after its new end.
- The room's later cases that it runs into are pushed back in turn, just far enough, and keep their lengths. Nothing is pulled earlier. The change is refused if any case would end after 21:00, and the refusal names the first that would.
- A case that's without a kit waits until its new end. One that's finished at the very minute that it took a late tray has had that tray, which goes for washing.
- The form shows the cases that would be pushed, the opened trays whose return would move, and the later cases that would stop being short. It names every later or waiting case that would lack a tray, even one that lacks it already, and a waiting case that's finished now is named as going without. A shortfall never stops a change.
- The change and its pushes are one entry in the log, which gives the old and new times of each.
- An open form follows what another tab does, and is refused if its own case has been changed or canceled there.
- A later booking that's short gets a suggested start. That's the first later five-minute mark at which, keeping its length, it's allowed, has all its trays at its start, and makes no covered booking short. If there's none, the page says that no later start today works. An earlier one is never suggested, since the patient may not be ready, but can be typed.

### Saving

- The day and the nicknames are the same in every tab. They're saved apart, so all that follows goes for each by itself.
- A day is unreadable if its times go backward or today's rules refuse one of its acts, even if an older version saved it. Nicknames are unreadable if one has the wrong length or no letter, is listed twice, or is an instrument's sixth.
- An open tab keeps its copy when the save becomes unreadable, and saves all of it with its next change. At once, every screen says "The saved day can't be read, and a reload would lose this tab's copy." or "Your saved nicknames can't be read, and a reload would lose this tab's copy."
- A page that's opened or reloaded on an unreadable save goes on with a fresh day or with none of your nicknames, and says that instead. So does an open tab if nothing had been saved, or if its own latest save had failed, and it lists any unsaved changes as dropped.
- Either warning stays until something new is saved in that save's place, by this tab or another. A save that fails leaves it as it is. Starting over always clears an unreadable day, even if storage is full.
- If a save fails, as when storage is full, every screen says so for as long as anything is unsaved, and that can't be dismissed. The tab keeps its changes, and saves them with the next one once there's room.
- Once another tab saves, even if it only moved the clock, this one goes on from that save and drops its unsaved changes. They're listed on every screen of this tab until they're dismissed, even after a reload. The list has what was added and what was taken back or removed, but no move of the clock.
- A tray that only an unsaved change has freed is named below the shortlist, though Stock, Bookings and the other trays' verdicts follow that change. One that the saved day has back by this tab's clock is offered as usual.

## Limits

The day has these limits:

- A canceled case's opened tray keeps its return time, and belongs to no case that's booked afterward. There's no way to move a case to another room, to change one that has ended, or to log a tray's return.
- "Free" has no margin for a case that overruns. The page only knows of an overrun once the end is changed, which has to be done before the clock reaches the old end.
- Cases have no priorities. The last tray goes to the case that starts first, then to the one booked first, even if the other is an emergency.
- Going without ranks the same as being late, since each endangers one booking.
- A case's own tray is ranked by all its washing, though the case would have opened one anyway.
- A suggested start mends one booking. It may push others, or leave one that's short already waiting longer or going without. The form shows that before it's confirmed.
- The preview may draw another tray of the same kit than a case takes, since it holds the opened tray back where another would do. The same cases wait, for just as long.

The search has these:

- A plural is only an added "s", so "pinches" doesn't find "pinch".
- A nickname that's cut short finds nothing beside a size that none of its instruments has, as in "sna 20". A piece that also begins an instrument's name is taken for that name beside its size, so "met 23" doesn't ask.
- A size or a space can settle a nickname that's another instrument's name. With "Kelly" on the Rochester-Péan, "Kelly 22 cm" goes straight to it. With "De Bakey" on the Adson, "De Bakey" goes straight to it, though "DeBakey" asks. On the other hand, a nickname such as "clamp" makes many searches ask.
- A nickname that holds a shared one always asks, as "long metz" does, unless it's typed run together.
- A spelling can be refused as a repeat, and still find nothing. After "bulldog", "bull-dog" is refused and isn't found. Adding "bull dog" gets around that.
- Respelling can hide a nickname. "gator 5" isn't found in "gator 5 mm", which is read as "gator 0.5 cm".

The page has these:

- Escape empties a half-filled case form, and drops times that haven't been confirmed, or a nickname that hasn't been added.
- Each press of a key on "Undo the latest" takes back an entry, however quick, though a double click takes back only one. A toast's Undo gives the focus back, so a second Enter there can quarantine the tray again.
- Removing a nickname doesn't ask first, and the only way back is to add it again. On a phone, Remove is right beside Add a nickname.
- Unsaved changes are lost if the tab is reloaded or closed. The page warns of that, but the browser doesn't ask first.
- A tab's copy of an unreadable save is also lost if another tab saves or starts over first. The warning then goes, and the copy is only listed as dropped if this tab had tried to save it and failed.
- On a phone, a warning toast can cover a form's buttons for about five seconds. If the phone is held sideways, the chart in Bookings cuts "Lumpectomy" short, though the table has it whole.
- Suggestions slow Bookings down if hundreds of cases are short. A move of the clock there took about 0.03 s with 20 short, 0.7 s with 200 and 4 s with 600.
- A key in the search box took about 0.08 s longer with five long nicknames on every instrument, all of which matched.

## The code

The rules are in site/src, in files that have no vars or views. `search` picks the answer, with the help of `terms`, `word_forms` and `spellings`. `rota` shares out the trays, `shortfalls` finds the missing ones, and `shortlist` gives the verdicts. `acts` and `moves` change the day, and `journal` replays the log over the day in `sample`. The state is in `session`, `glossary`, `request` and `saving`. The views are in site/src/views, and the longer proofs are in site/src/proofs. The tests share page_helpers.tests and day_helpers.tests. `stet release` writes the site to site/dist.

The page uses Stet's look, icons, combobox, tabs, dialog, toasts, tooltips and data_table. It leaves these parts:

- The shortlist isn't a data_table, because its order is the answer and mustn't be sorted away. The preview's count sheet and times are plain lists of its tooltips, and the suggested starts and what a change would do are sentences.
- Undo doesn't use extra/undo, which keeps its history in memory, because the saved log is already that history.
- Nicknames aren't entered in combobox's MultiSelect, which would split one at a comma, add a half-typed one when the focus leaves, and remove one on Backspace.
- A failed save doesn't use the slot's own notice, which can be dismissed and doesn't come back.
- There's no widgets/shortcuts, since the page has no shortcuts.
