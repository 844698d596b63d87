// Which weeks of a series can have one room, when some of them have to leave before others can
// come.
import ../share/term { Week }

// `wanted` are weeks on their new dates, which nothing outside the series keeps from the room.
// `in_the_way` are weeks on their old dates, where they rule the room out for as long as they stay.
pub fn movable(wanted: [Week], in_the_way: [Week]) -> List<Week> {
  claim every week in result { wanted.has(week) and is_unblocked(week, in_the_way, result) }
  claim result.all_distinct(week => week.date)

  // No week is missed that could come too.
  claim every week in wanted { not can_come(week, in_the_way, result) }

  // Of two weeks that want one date, it's better that the one which is in the way should move.
  var moved = List<Week>()
  move_all(edit moved, wanted.filter(week => in_the_way.any(it => it.id == week.id)), in_the_way)
  move_all(edit moved, wanted, in_the_way)
  moved
}

fn move_all(edit moved: List<Week>, wanted: [Week], in_the_way: [Week]) {
  proved require take_turns(moved, in_the_way)
  claim take_turns(moved, in_the_way)
  claim every week in moved { wanted.has(week) or (old moved).has(week) }
  claim every week in wanted { not can_come(week, in_the_way, moved) }

  var is_backward = false
  loop {
    invariant take_turns(moved, in_the_way)
    invariant every week in moved { wanted.has(week) or (old moved).has(week) }

    count = moved.size
    for step in 0..wanted.size {
      invariant take_turns(moved, in_the_way) and moved.size >= count
      invariant every week in moved { wanted.has(week) or (old moved).has(week) }
      invariant if moved.size == count {
        every i, week in wanted {
          is_tried = if is_backward { i >= wanted.size - step } else { i < step }
          if is_tried { not can_come(week, in_the_way, moved) }
        }
      }

      week = wanted[if is_backward { wanted.size - 1 - step } else { step }]
      if can_come(week, in_the_way, moved) { moved.push(week) }
    }

    if moved.size == count { return }

    // Weeks that shift later make way from the last one back, and the others from the first on.
    is_backward = not is_backward
  }
}

spec fn take_turns(moved: [Week], in_the_way: [Week]) -> Bool {
  moved.all_distinct(week => week.date)
    and every week in moved { is_unblocked(week, in_the_way, moved) }
}

pub fn can_come(week: Week, in_the_way: [Week], moved: [Week]) -> Bool {
  moved.all(it => it.date != week.date) and is_unblocked(week, in_the_way, moved)
}

pub fn is_unblocked(week: Week, in_the_way: [Week], moved: [Week]) -> Bool {
  in_the_way.all(stayer => {
    stayer.date != week.date or stayer.id == week.id or moved.any(it => it.id == stayer.id)
  })
}
