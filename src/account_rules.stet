// What State.rules asks of people's names and invitations.
import server/saved_state { Tx }
import server/store { Table }
import ./roles { Role }
import ./state { UserName }

pub fn sets_only_own_name(
  before: Table<Text, UserName>,
  after: Table<Text, UserName>,
  user_id: Str,
) -> Bool {
  after.all_changes(before, (member_id, _, _) => member_id == user_id)
}

// A change to an account doesn't show in State, so this reads every row.
pub fn are_vouched_for(inviters: Table<Text, Text>, tx: Tx) -> Bool {
  inviters.all().to_list().all(((invitee_id, inviter_id)) => {
    tx.members.get(invitee_id)?.invited != true
      or (tx.members.get(inviter_id) is some(inviter)
        and inviter.role >= Role.keeper.rank()
        and not inviter.disabled)
  })
}
