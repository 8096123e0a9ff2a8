// The few lines in which a shift's lead briefs the crew.
import calls { Edit }
import time { Date }
import server/backend { Tx }
import ./access
import ./state { Shift, State }

pub type Notice = state.Notice

export mutation write(edit db: State, edit tx: Tx, day: Date, text: Edit<Notice>) -> Notice {
  shift = access.open_shift(db, day, tx.now)
  if not access.is_in_charge(shift, tx.user_id, tx.role) {
    fail calls.forbidden("Only this shift's lead or the coordinator can write its notice.")
  }

  notice = text.over(shift.notice)
  db.shifts.put(day, Shift { ..shift, notice })
  notice
}
