part of moves

// A change that's allowed leaves a day that could have happened.
pub proof fn stays_consistent(before: Day, after: Day, move: Move, pushes: [Move]) {
  require before.is_consistent(), is_allowed(before, move, pushes)
  require has_moved(before, after, [move] + pushes)
  claim after.is_consistent()

  leaves_no_clash(before, after, move, pushes)
  keeps_the_record(before, after, [move] + pushes)
}

// The moved cases fill one stretch of the room's day, and no other reaches into it.
proof fn leaves_no_clash(before: Day, after: Day, move: Move, pushes: [Move]) {
  require before.has_no_clash(), before.has_no_twins(), is_allowed(before, move, pushes)
  require has_moved(before, after, [move] + pushes)
  claim after.has_no_clash()
}

// Only cases that haven't ended are moved, and only in the part of them that's still to come.
spec fn leave_the_past(day: Day, moves: [Move]) -> Bool {
  every move in moves {
    day.bookings.has(move.was)
      and day.now < move.was.end
      and day.now <= move.end
      and (day.now < move.start or move.start == move.was.start)
  }
}

// So the trays that follow them are still away, and what was true of the trips so far stays true.
proof fn keeps_the_record(before: Day, after: Day, moves: [Move]) {
  require before.is_consistent(), leave_the_past(before, moves), has_moved(before, after, moves)
  require after.has_no_clash()
  claim after.is_consistent()

  // A tray that was off its shelf at some minute so far still was.
  prove every position, tray in before.trays {
    every time: Minute {
      if time <= before.now and tray.was_out_of_use(time) {
        after.trays[position].was_out_of_use(time)
      }
    }
  }
}

// No case is named twice, so each ends up with the times that its own move gives.
pub proof fn moves_each_case(before: Day, after: Day, move: Move, pushes: [Move]) {
  require is_allowed(before, move, pushes), pushes.all_distinct(push => push.was.id)
  require has_moved(before, after, [move] + pushes)
  claim after.bookings.has(move.booking())
  claim every index, push in pushes { after.bookings.has(push.booking()) } by {
    prove ([move] + pushes)[index + 1] == push
    prove ([move] + pushes).first_where(it => it.was.id == push.was.id) == push
  }
}
