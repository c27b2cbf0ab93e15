# Reviews

## 2027-01-09, at 8597e83

There are two small bugs, both in finding an added nickname that has a number in it. I found no wrong verdict, lost data or panic.

### What I tried

All of it was on the built page in Chromium, except the sweep of 40 nicknames, which called the search directly.

- 30 random days of 30 steps: openings, quarantines, resterilizings, added, canceled and changed cases, clock moves and reloads. The trays on offer, their verdicts and times, each booking's trays, which forms were refused and the shortages that Change times foretold all agreed with a minute-by-minute model of my own.
- 40 odd nicknames, with accents, apostrophes, emoji, numbers and units, each in capitals, in the plural, cut short and beside a size. Also nicknames that repeat one, or are another instrument's name or nickname, and a paste of 10,000 characters into the search.
- Double clicks on Remove and Cancel, two tabs, each save cut short, full storage, times typed by keyboard, and phones of 375 by 667 and 390 by 800.

### Bugs

Each begins with a fresh day and no nicknames.

1. **A nickname with millimeters in it isn't found when it's cut short there, or in the plural.**
   - Input: add "Fukushima 3mm" to the Frazier suction tip. Search for "Fukushima 3", "Fukushima 3m" or "Fukushima 3mms".
   - Right answer: the Frazier. TICKET.md and README.md say that the search and its suggestions find an added nickname cut short or with an "s" added.
   - The page says "Nothing in stock goes by “Fukushima 3”", and suggests nothing. The other two fail in the same way. "Fukushima" and "Fukushima 3mm" both find it, so the suggestion vanishes partway through typing the nickname.
2. **The plural of a nickname that ends in a digit is said not to fit.**
   - Input: add "K2" to the Kocher. Search for "K2s" or "K2s 18 cm".
   - Right answer: the Kocher's shortlist. TICKET.md says that a plural is found as it is for "wheaty", and "wheatys" goes straight to its shortlist.
   - The page says "Nothing fits “K2s” exactly", and shows the Kocher to pick, as it does for a wrong size.

### For the owner to decide

These aren't counted as bugs, but could hurt someone. README.md names the first five.

- **An overrun can't be entered once the clock reaches the old end.** At 10:30 the Hernia repair is Done, and has no Change times. The clock can be dragged back only if nothing has been logged since. Otherwise its Minor set is counted on from 12:30, however long the case really runs.
- **An emergency doesn't get the last tray.** Add a case in OR 1 from 13:00 to 13:45 that needs the Hysterectomy set. It goes without, with a warning, and its suggested start is 17:30.
- **A canceled case's tray stays away until that case would have ended, plus a turnaround.** At 13:50 open BON-2 for OR 4, and cancel the Wrist fixation. BON-2 is back at 20:30, though washing it at once would have it back at 16:50.
- **A found instrument stays when another tab makes its nickname shared.** Find the Kocher by "gator", and add "gator" to the Allis in a second tab. The first tab still shows the Kocher, and asks only at the next search.
- **Remove has no question and no Undo,** and on a phone those buttons sit right beside "Add a nickname". Escape also empties a half-filled case form.
- **A spelling can be refused as a repeat, and still find nothing.** After "bulldog" is added to the Kocher, "bull-dog" is refused with "It already goes by “bulldog”", but a search for "bull-dog" finds nothing. Adding "bull dog" gets around it, though nothing says so.
- **Another instrument's name, spaced differently, doesn't prompt a choice.** Add "De Bakey" to the Adson, and "De Bakey" goes straight to the Adson's shortlist, while "DeBakey" asks. README.md can be read as promising a choice for both.
- **A warning toast still covers "Book it".** At 375 by 667, cancel the Port placement, press Forward 15 minutes and the toast's Undo, and then Add a case. "To undo that, the clock has to go back to 09:40" covers both of the form's buttons for about five seconds.

## 2027-01-09, a second review, at 9b19359

There's one more bug. It's serious when it happens, but it needs a save to have failed first. The code hasn't changed since the review above, so its two bugs still stand. I found no panic.

### What I tried

All of it was on the built page in Chromium.

- Storage that's blocked, and storage that fills and is then cleared, with one tab and with two. A tab that's frozen, or brought back by Back, after another has opened a tray. Saves made by four earlier builds, each of which gave the same log and stock.
- 2,100 random steps in two tabs, often with a form left open in one. For each of the 139 openings among them, the preview's tray and times were those on the receipt, and any warning said what the shortlist had.
- About 110 searches, with inch marks, possessives, odd sizes, and added nicknames that hold another name or nickname. Enter with the mouse over a suggestion, and composed input, as from a phone's keyboard.
- Searching Stock, sorting both tables, the clock by mouse and by key, double taps, dark mode, and five screens from 320 to 1,000 wide.
- A log of 1,500 entries, on which a move of the clock took 0.03 s.

### Bugs

1. **After one failed save, a tab can offer and open a quarantined tray, and loses what's logged in it from then on.**
   - Input: on a fresh day, fill the site's local storage with other keys. Search for "Kelly", open P-03, and dismiss "Your changes couldn't be saved on this device". Remove those keys, so that there's room again. In a second tab, quarantine BON-2, which is saved. Back in the first tab, search for "Kocher", open BON-2, and reload.
   - Right answer: BON-2 isn't offered, or at least opening it is refused with a warning. SPEC.md says that a quarantined tray is never offered, and README.md that an act is dropped if another tab has changed the log since it was seen.
   - The first tab lists BON-2 first, as Free, and then says "Take BON-2 from Rack C, shelf 4 to OR 2" and that it's logged as opened. Neither that nor a later move of the clock is saved, though there's room, and no warning comes back. After the reload the log has only the quarantine, so P-03's opening is gone too. Without the second tab, both openings are saved once there's room.

### For the owner to decide

These aren't counted as bugs, but could hurt someone. Each begins with a fresh day and no nicknames. The first four follow from rules that README.md gives.

- **Going without counts the same as being late.** At 10:05, search for "Kocher" for OR 1. HYS-1, which leaves the Hysterectomy with no set at all, is above MIN-2, which makes the Thyroidectomy 1 h 15 min late. Both say "Endangers 1 booking".
- **A case's own tray is ranked as if it added washing.** In that same list, BON-2 is first, and sends 37 more instruments for washing. MAJ-2 is second, with "58 instruments to wash", though it adds none, since the room's next case would open a Major set anyway.
- **"No start today works" is said when an earlier start does.** Add two cases that need the Thoracic set, in OR 1 from 17:30 to 19:00 and in OR 4 from 18:00 to 19:00. The page says that no start today works for the second. Type 11:30 to 12:30 for it, and the form says both that and "would stop being short". Confirming covers both cases. Only later starts are tried, and the sentence doesn't say so.
- **A suggested start can take a late booking's tray away altogether.** Open HYS-1 for OR 2, and add a case in OR 3 from 17:15 to 18:00 that needs it, which is 15 min late. "Try 13:00" for the Hysterectomy leaves that case without. The form does say so before Confirm.
- **A nickname that holds a shared one never gives its shortlist in one go.** Add "long metz" to the 23 cm Metzenbaum, or "baby snap" to the Halsted. Each is accepted, and then always asks which "metz" or "snap" is meant. Run together, "longmetz" goes straight there.
- **A size does settle a nickname that's another instrument's name.** Add "Kelly" to the Rochester-Péan. "Kelly" and "Kelly 16 cm" ask, but "Kelly 22 cm" goes straight to the Rochester-Péan. README.md can be read as promising a choice for all three.
- **Enter twice on Quarantine also resterilizes the tray,** so it's counted on again after its turnaround. A double click or tap only quarantines it.
- **On a phone that's held sideways, the chart in Bookings cuts "Lumpectomy" to "Lumpectom".** I saw it at widths of 667, 768 and 844. The list below the chart has the whole name.
