// What only a keeper sees and does.
import calls { Seen }
import server/backend { Tx, User }
import ./bin { Reason }
import ./board { ShownPause }
import ./state { State }

pub data Overview { pause: ShownPause? }

export query overview(user: User, db: State) -> Overview {
  bin = db.bin_for(state.keeper(user))
  Overview { pause: bin.pause.map(pause => board.shown_pause(db, pause)) }
}

export mutation call_pause(edit db: State, edit tx: Tx, reason: Reason) {
  keeper = state.acting_keeper(tx)
  var bin = copy db.bin_for(keeper)
  bin.call_pause(keeper.id, tx.now, reason)
  db.save_bin(keeper, edit tx, bin)
}

// `seen` keeps a screen that's out of date from lifting a newer pause.
export mutation lift_pause(edit db: State, edit tx: Tx, seen: Seen<ShownPause>) {
  keeper = state.acting_keeper(tx)
  var bin = copy db.bin_for(keeper)
  pause = bin.pause else return
  seen.check_unchanged(board.shown_pause(db, pause))
  bin.pause = none
  db.save_bin(keeper, edit tx, bin)
}
