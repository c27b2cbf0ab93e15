# Reviews

## 2027-01-09, at 8597e83

There are two small bugs, both in finding an added nickname that has a number in it. I found no wrong verdict, lost data or panic.

### What I tried

All of it was on the built page in Chromium, except the sweep of 40 nicknames, which called the search directly.

- 30 random days of 30 steps: openings, quarantines, resterilizings, added, canceled and changed cases, clock moves and reloads. The trays on offer, their verdicts and times, each booking's trays, which forms were refused and the shortages that Change times foretold all agreed with a minute-by-minute model of my own.
- 40 odd nicknames, with accents, apostrophes, emoji, numbers and units, each in capitals, in the plural, cut short and beside a size. Also nicknames that repeat one, or are another instrument's name or nickname, and a paste of 10,000 characters into the search.
- Double clicks on Remove and Cancel, two tabs, each save cut short, full storage, times typed by keyboard, and phones of 375 by 667 and 390 by 800.

### Bugs

Each begins with a fresh day and no nicknames.

1. **A nickname with millimeters in it isn't found when it's cut short there, or in the plural.**
   - Input: add "Fukushima 3mm" to the Frazier suction tip. Search for "Fukushima 3", "Fukushima 3m" or "Fukushima 3mms".
   - Right answer: the Frazier. TICKET.md and README.md say that the search and its suggestions find an added nickname cut short or with an "s" added.
   - The page says "Nothing in stock goes by “Fukushima 3”", and suggests nothing. The other two fail in the same way. "Fukushima" and "Fukushima 3mm" both find it, so the suggestion vanishes partway through typing the nickname.
2. **The plural of a nickname that ends in a digit is said not to fit.**
   - Input: add "K2" to the Kocher. Search for "K2s" or "K2s 18 cm".
   - Right answer: the Kocher's shortlist. TICKET.md says that a plural is found as it is for "wheaty", and "wheatys" goes straight to its shortlist.
   - The page says "Nothing fits “K2s” exactly", and shows the Kocher to pick, as it does for a wrong size.

### For the owner to decide

These aren't counted as bugs, but could hurt someone. README.md names the first five.

- **An overrun can't be entered once the clock reaches the old end.** At 10:30 the Hernia repair is Done, and has no Change times. The clock can be dragged back only if nothing has been logged since. Otherwise its Minor set is counted on from 12:30, however long the case really runs.
- **An emergency doesn't get the last tray.** Add a case in OR 1 from 13:00 to 13:45 that needs the Hysterectomy set. It goes without, with a warning, and its suggested start is 17:30.
- **A canceled case's tray stays away until that case would have ended, plus a turnaround.** At 13:50 open BON-2 for OR 4, and cancel the Wrist fixation. BON-2 is back at 20:30, though washing it at once would have it back at 16:50.
- **A found instrument stays when another tab makes its nickname shared.** Find the Kocher by "gator", and add "gator" to the Allis in a second tab. The first tab still shows the Kocher, and asks only at the next search.
- **Remove has no question and no Undo,** and on a phone those buttons sit right beside "Add a nickname". Escape also empties a half-filled case form.
- **A spelling can be refused as a repeat, and still find nothing.** After "bulldog" is added to the Kocher, "bull-dog" is refused with "It already goes by “bulldog”", but a search for "bull-dog" finds nothing. Adding "bull dog" gets around it, though nothing says so.
- **Another instrument's name, spaced differently, doesn't prompt a choice.** Add "De Bakey" to the Adson, and "De Bakey" goes straight to the Adson's shortlist, while "DeBakey" asks. README.md can be read as promising a choice for both.
- **A warning toast still covers "Book it".** At 375 by 667, cancel the Port placement, press Forward 15 minutes and the toast's Undo, and then Add a case. "To undo that, the clock has to go back to 09:40" covers both of the form's buttons for about five seconds.
