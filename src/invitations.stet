// Invitations that haven't been accepted yet. The library makes their links, and doesn't say when
// one was sent, so that's saved here.
import server/backend { Staff, Tx }
import server/members
import server/members { Member }
import server/password_reset
import ./rows { SentInvitation }
import ./state { database, State }

pub const lifetime = 168h

// Mails a link, which ends any earlier one. If the address is new, this adds its member.
pub fn send(staff: Staff, edit db: State, edit tx: Tx, email: Str) -> Member {
  member = password_reset.invite(edit tx, email, members.as_staff(staff), database)
  db.invitations.put(member.id, SentInvitation { last_sent_at: tx.now })
  member
}

pub type InvitationStatus = waiting | expired

// This is none once they've accepted, and while they're disabled.
pub fn status(db: State, member: Member, now: Moment) -> InvitationStatus? {
  if not member.invited or member.disabled { return none }
  sent_at = db.invitations.get(member.id)?.last_sent_at else return :waiting
  if now < sent_at + lifetime { :waiting } else { :expired }
}
