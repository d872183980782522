// Invitations that haven't been accepted yet. The library makes their links, and doesn't say when
// one was sent or by whom, so that's saved here.
import server/backend { Staff, Tx }
import server/members
import server/members { Member }
import server/password_reset
import ./roles { Role }
import ./rows { SentInvitation }
import ./state { database, State }

pub const lifetime = 168h

// Mails a link, which ends any earlier one. If the address is new, this adds its member.
pub fn send(staff: Staff, edit db: State, edit tx: Tx, email: Str) -> Member {
  is_new = tx.members.by_name(email) is none
  member = password_reset.invite(edit tx, email, members.as_staff(staff), database)
  var sent = db.invitations.get(member.id) else SentInvitation { has_unknown_sender: not is_new }
  sent.last_sent_at = tx.now
  sent.sender_ids = ending_with(sent.sender_ids, staff.id)
  db.invitations.put(member.id, sent)
  member
}

pub fn record_role(staff: Staff, edit db: State, was: Member, role: Role) {
  var sent = record_of(db, was.id)
  if role.rank() != was.role { sent.role_giver_ids.clear() }
  sent.role_giver_ids = ending_with(sent.role_giver_ids, staff.id)
  db.invitations.put(was.id, sent)
}

fn ending_with(ids: [Text], last: Str) -> List<Text> { ids.filter(id => id != last) + [Text(last)] }

fn record_of(db: State, id: Str) -> SentInvitation { db.invitations.get(id) else SentInvitation {} }

// The ids of the invited authors and coordinators who are there on this coordinator's word.
pub fn resting_on(db: State, tx: Tx, coordinator_id: Str) -> List<Text> {
  tx.members.list().items
    .filter(it => it.invited and it.role != Role.hire.rank())
    .filter(it => record_of(db, it.id).counts_as_from(coordinator_id))
    .map(it => copy it.id)
}

// Whether their link is known to have come from someone who can still invite people.
pub fn has_trusted_link(db: State, tx: Tx, id: Str) -> Bool {
  record_of(db, id).sender_ids.last() is some(sender_id)
    and tx.members.get(sender_id) is some(sender)
    and sender.role == Role.coordinator.rank()
    and not sender.disabled
}

pub type InvitationStatus = waiting | expired

// This is none once they've accepted, and while they're disabled.
pub fn status(db: State, member: Member, now: Moment) -> InvitationStatus? {
  if not member.invited or member.disabled { return none }
  sent_at = db.invitations.get(member.id)?.last_sent_at else return :waiting
  if now < sent_at + lifetime { :waiting } else { :expired }
}
