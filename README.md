# Which Tray to Open

An operating room needs one more clamp, and opening a sealed tray sends everything in it for washing. This page finds the trays and single packs that hold the instrument, and ranks them by how little opening each would disrupt the rest of the day. The stock and the bookings are made up, and it isn't for clinical use.

- **Search** by name, nickname or size, or pick an instrument by sight, and say which room is asking. The shortlist shows where each tray sits, how many instruments it sends for washing and which booking it endangers. Pick one to see the day that would follow, and to open it.
- **The clock** starts at 09:40. Drag it, and trays leave for their cases and come back.
- **Bookings** adds or cancels a case, **Stock** quarantines or resterilizes a tray, and **Log** undoes things or starts the day over. The day is saved in your browser.

Try "Kocher", and then change the room from OR 2 to OR 1: the Hysterectomy set turns from risky to free.

It's written in Stet, whose pages are experimental. It needs Node 22.15 or later, and some tests need Chromium.

    stet run --watch    # serves it at http://127.0.0.1:8080
    stet test           # runs the tests
    stet prove          # proves the claims
    stet release        # writes the site to site/dist

## The rules that it keeps

1. Expired, opened or quarantined trays are never offered.
2. A tray is called free only if every later booking can still be met, by another tray or by its return in time.
3. A nickname shared by different instruments always prompts a choice.

Where the brief was silent, the page does this:

- **Turnaround starts when the asking room's case ends,** since the instrument is there until then. An idle room is taken to be asking for its next case. If it has none, washing starts at once.
- **While any later booking is short, no tray is called free,** even one that has nothing to do with it. Such a tray says "No added risk".
- **The order** is fewest bookings endangered, then trays whose return no booking waits on, then fewest instruments to wash, then soonest to expire.
- **A size doesn't settle a shared nickname.** "snap 16 cm" puts the Kelly first, and still asks.
- **A risky tray can be opened,** after a warning that names the booking.
- Only a tray of the same kit can stand in for another. When there are too few, the earlier booking gets one.
- A booking takes its trays at the minute that it starts, and a tray that's back on that minute is in time. There's no allowance for a case that overruns.
- A tray is good through its last day. One that has been sterilized again is sealed, with a new date, and is offered again.
- The clock runs from 07:00 to 19:00, and can't go back before the last entry in the log. A new case has to end by 21:00, in a room that's free.

## What's proved

For any stock and bookings, and for calls that return:

- The shortlist has no tray that's expired, in quarantine or not yet back from being opened, and has every other tray that holds the instrument, in order of rank. (`shortlist`)
- A tray is called free **exactly when** there's some way to give every later booking a usable tray of each kit that it needs, with this one away until its turnaround is over. (`assess`, `rota.plan`, `no_plan_does_better`)
- The bookings that a tray is said to endanger are just those that the page's plan meets before it's opened and not after. (`assess`)
- Only a sealed tray can be opened, and the stock then changes just as was forecast. A resterilized tray isn't sealed until its whole turnaround is over. (acts.stet)

For any text:

- If it's recognized as a nickname of two instruments, the answer is a choice that has both. The search is certain only when no other instrument matches. (`look_up`)

## What's only tested

- Recognizing names, nicknames and sizes in what's typed. Every shared nickname in the catalog is tried.
- What a kit holds, its washing count, what goes into a tray's rank, and the minutes early or late.
- Which case a room is asking for, and which trays earlier cases have opened as the clock moves. One test opens trays at random, plays out the day, and checks that the verdict came true.
- Adding and canceling cases, quarantine, saving, Undo, and two tabs at once.
- The page itself: its controls, and what it draws and says. Page tests read back the lists, figures and timelines.

## The code

The rules are in site/src, in files that have no vars or views: `search` finds the instrument, `rota` shares out the trays, `shortlist` gives the verdicts, and `journal` replays the log over the day in `sample`. The state is in `session` and `request`, and the views are in site/src/views.

It uses Stet's look, icons, combobox, tabs, dialog, toasts, tooltips and data_table. The shortlist isn't a data_table, because its order is the answer and mustn't be sorted away. Undo doesn't use extra/undo, which keeps its history in memory, because the saved log is already that history. There's no widgets/shortcuts, since the page has no shortcuts.
