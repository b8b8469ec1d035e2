// What the status board shows.
import server/backend { User }
import ../share/corners { Corner }
import ./state { State }

pub data CornerStatus { key corner: Corner, is_open: Bool }
pub data Board { next: Corner?, corners: List<CornerStatus> }

export query status(user: User, db: State) -> Board {
  bin = db.bin_for(state.housemate(user))
  Board {
    next: bin.next_corner(),
    corners: Corner.all.map(corner => CornerStatus {
      corner,
      is_open: bin.patch(corner).is_open(),
    }),
  }
}
