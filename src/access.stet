// Who may see and do what. State's fields are private, so queries and mutations go through here.
part of state

pub fn State.bin_for(self, _user: User) -> read Bin { @bin }
