// The rules for invitations that haven't been accepted yet. The library makes their links, and
// doesn't say when one was sent or by whom, so that's recorded here.
import calls
import server/backend { Staff, Tx }
import server/members
import server/members { Member }
import server/password_reset
import ./account
import ./roles { Role }
import ./rows { SentInvitation, UserName }
import ./state { database, State }

pub const lifetime = 168h

pub type InvitationStatus = waiting | expired

// This is none once they've accepted, and while they're disabled.
pub fn status(db: State, member: Member, now: Moment) -> InvitationStatus? {
  if not member.invited or member.disabled { return none }
  sent_at = db.invitations.get(member.id)?.last_sent_at else return :waiting
  if now < sent_at + lifetime { :waiting } else { :expired }
}

// ## Sending and withdrawing

// Adds a member, mails them a link, and returns their id.
pub fn invite(
  staff: Staff,
  edit db: State,
  edit tx: Tx,
  name: UserName,
  email: Str,
  role: Role,
) -> Text {
  // Everyone who's invited or has an account has a name. They keep it, and their schedule.
  claim if succeeds {
    every id: Text {
      if (old db).names.row(id) is not none {
        db.names.row(id) == (old db).names.row(id) and db.hires.row(id) == (old db).hires.row(id)
      }
    }
  }

  // The library would take a second invitation for a reminder, and return the same member.
  if tx.members.by_name(email)?.invited == true {
    fail calls.invalid(
      "That address has already been invited. You can send the invitation again, or withdraw it, from People."
    )
  }

  member = send(staff, edit db, edit tx, email)
  if db.names.has(member.id) { panic("the library refuses an address that has an account") }
  members.set_role(edit tx, member.id, role.rank(), members.as_staff(staff), database)
  db.names.put(member.id, name)
  member.id
}

pub fn send_again(staff: Staff, edit db: State, edit tx: Tx, id: Str) {
  member = tx.members.get(id) else fail calls.not_found("That invitation has been withdrawn.")
  if not member.invited {
    fail calls.invalid("They've already accepted their invitation.")
  }

  _ = send(staff, edit db, edit tx, member.name)
}

// Mails a link, which ends any earlier one. If the address is new, this adds its member.
pub fn send(staff: Staff, edit db: State, edit tx: Tx, email: Str) -> Member {
  is_new = tx.members.by_name(email) is none
  member = password_reset.invite(edit tx, email, members.as_staff(staff), database)
  var sent = db.invitations.get(member.id) else SentInvitation { has_unknown_sender: not is_new }
  sent.last_sent_at = tx.now
  sent.sender_ids = ending_with(sent.sender_ids, staff.id)
  db.invitations.put(member.id, sent)
  member
}

// Removes someone who hasn't accepted, which ends their link and frees their address.
pub fn withdraw(staff: Staff, edit db: State, edit tx: Tx, id: Str) {
  members.withdraw_invitation(edit tx, id, members.as_staff(staff), database)
  db.invitations.remove(id)
  db.names.remove(id)
  db.hires.remove(id)
  for key in db.gained.all().under(id).keys() { db.gained.remove(key) }
}

// ## When someone's access changes
// Once a coordinator has left, no invitation of theirs may make an author or a coordinator.

// What that did to invitations. `withdrawn` has those people's names.
pub data InvitationChanges { withdrawn: List<Text> = [], has_new_link: Bool = false }

// `was` is the member before they were given the role.
pub fn after_new_role(
  staff: Staff,
  edit db: State,
  edit tx: Tx,
  was: Member,
  role: Role,
) -> InvitationChanges {
  if was.invited {
    record_role_giver(staff, edit db, was, role)
    has_new_link = needs_new_link(db, tx, was, role)
    if has_new_link { _ = send(staff, edit db, edit tx, was.name) }
    InvitationChanges { has_new_link }
  } else if role is :coordinator {
    InvitationChanges {}
  } else {
    after_leaving(staff, edit db, edit tx, was)
  }
}

fn record_role_giver(staff: Staff, edit db: State, was: Member, role: Role) {
  var sent = record_of(db, was.id)
  if role.rank() != was.role { sent.role_giver_ids.clear() }
  sent.role_giver_ids = ending_with(sent.role_giver_ids, staff.id)
  db.invitations.put(was.id, sent)
}

// A hire's invitation outlasts its sender, whose link mustn't then make an author or a coordinator.
fn needs_new_link(db: State, tx: Tx, invitee: Member, role: Role) -> Bool {
  role is not :hire and not invitee.disabled and not has_trusted_link(db, tx, invitee.id)
}

// Whether their link is known to have come from someone who can still invite people.
fn has_trusted_link(db: State, tx: Tx, id: Str) -> Bool {
  record_of(db, id).sender_ids.last() is some(sender_id)
    and tx.members.get(sender_id) is some(sender)
    and sender.role == Role.coordinator.rank()
    and not sender.disabled
}

// Withdraws the invitations of a coordinator who's disabled or demoted, apart from hires'. One who
// never accepted can't have invited anyone.
pub fn after_leaving(
  staff: Staff,
  edit db: State,
  edit tx: Tx,
  leaver: Member,
) -> InvitationChanges {
  if leaver.role != Role.coordinator.rank() or leaver.invited { return InvitationChanges {} }
  ids = colleagues_invited_by(db, tx, leaver.id)
  names = ids.map(id => account.name_of(db, id))
  for id in ids {
    invariant every key: (Text, Text) {
      db.gained.row(key) == (old db).gained.row(key)
        or (db.gained.row(key) is none and db.hires.row(key.0) is none)
    }

    withdraw(staff, edit db, edit tx, id)
  }

  InvitationChanges { withdrawn: names.sorted() }
}

// The ids of the authors and coordinators whose open invitations count as this coordinator's.
fn colleagues_invited_by(db: State, tx: Tx, coordinator_id: Str) -> List<Text> {
  tx.members.list().items
    .filter(it => it.invited and it.role != Role.hire.rank())
    .filter(it => counts_as_from(record_of(db, it.id), coordinator_id))
    .map(it => copy it.id)
}

fn counts_as_from(sent: SentInvitation, coordinator_id: Str) -> Bool {
  sent.has_unknown_sender
    or sent.sender_ids.has(coordinator_id)
    or sent.role_giver_ids.has(coordinator_id)
}

fn record_of(db: State, id: Str) -> SentInvitation { db.invitations.get(id) else SentInvitation {} }

fn ending_with(ids: [Text], last: Str) -> List<Text> { ids.filter(id => id != last) + [Text(last)] }
