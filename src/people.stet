// What coordinators do to people's accounts. They can demote or disable each other, but not
// themselves, so a coordinator is always left.
//
// Nothing here sets a password or an address, since whoever can do that can sign in as anyone, and
// read what's private to them. People choose their own passwords, by a link that's mailed to them.
import calls { Edit }
import error
import fields
import server/backend { After, Now, Staff, Tx }
import server/members
import server/members { Member }
import ./account
import ./account_mail
import ./invitations
import ./invitations { InvitationStatus }
import ./roles
import ./roles { Role }
import ./rows { UserName }
import ./state { database, State }

// If the role went to whoever came first, a stranger could take over a new server. If no
// coordinator can sign in, a new ADMIN_EMAIL adds another, who can then disable the old ones.
pub fn add_first_coordinator() {
  members.add_admin_from_env_with(
    "ADMIN_EMAIL",
    "ADMIN_PASSWORD",
    database,
    Role.coordinator.rank(),
    (draft, member) => { draft.state.names.insert(member.id, "Coordinator") },
  )
}

pub data Person {
  key id: Text,
  name: Text,
  email: Text,
  role: Role,
  invitation: InvitationStatus?,
  is_disabled: Bool,
  needs_schedule: Bool,
  may_change_access: Bool,
}

pub Person is fields.Fields

export query list(staff: Staff, now: Now) -> List<Person> {
  database.members().list().items.map(member => Person {
    id: member.id,
    name: account.name_of(database.state(), member.id),
    email: member.name,
    role: roles.with_rank(member.role),
    invitation: invitations.status(database.state(), member, now),
    is_disabled: member.disabled,
    needs_schedule: member.role == Role.hire.rank() and not database.state().hires.has(member.id),
    may_change_access: member.id != staff.id,
  })
}

// By user id, for just those who haven't accepted.
export query open_invitations(_: Staff, now: Now) -> Map<Text, InvitationStatus> {
  var statuses = Map<Text, InvitationStatus>()
  for member in database.members().list().items {
    statuses[member.id] = invitations.status(database.state(), member, now) else continue
  }

  statuses
}

// Adds a member, and mails them a link.
// Checking the mail settings needs a port, which a transaction can't use. So this returns `After`,
// and Invitation's `save` is the transaction. The caller gets their id.
export mutation invite(
  _: Staff,
  name: UserName,
  email: Text,
  role: Role,
) -> After<Invitation, Text> {
  account_mail.check_can_send()
  After(Invitation { name, email, role })
}

pub data Invitation { name: UserName, email: Text, role: Role }

Invitation is backend.Change {
  fn save(self, staff: Staff, edit db: State, edit tx: Tx) -> Text {
    add_invitee(staff, edit db, edit tx, self)
  }
}

// Returns their account's id.
pub fn add_invitee(staff: Staff, edit db: State, edit tx: Tx, invitation: Invitation) -> Text {
  // Everyone who's invited or has an account has a name. They keep it, and their schedule.
  claim if succeeds {
    every id: Text {
      if (old db).names.row(id) is not none {
        db.names.row(id) == (old db).names.row(id) and db.hires.row(id) == (old db).hires.row(id)
      }
    }
  }

  // The library would take a second invitation for a reminder, and return the same member.
  if tx.members.by_name(invitation.email)?.invited == true {
    fail calls.invalid(
      "That address has already been invited. You can send the invitation again, or withdraw it, from People."
    )
  }

  member = invitations.send(staff, edit db, edit tx, invitation.email)
  if db.names.has(member.id) { panic("the library refuses an address that has an account") }
  give_role(staff, edit db, edit tx, member.id, invitation.role)
  db.names.put(member.id, invitation.name)
  member.id
}

fn give_role(staff: Staff, edit db: State, edit tx: Tx, id: Str, role: Role) {
  members.set_role(edit tx, id, role.rank(), members.as_staff(staff), database)
  if role is not :hire { stop_planning(edit db, id) }
}

// Someone who has left, or is no longer a hire, shouldn't be reported as ever further behind.
fn stop_planning(edit db: State, id: Str) {
  _ = db.hires.update(id, hire => { hire.is_finished = true })
}

// Mails a new link. It takes no role, so a screen that's out of date can't bring back an old one.
export mutation invite_again(_: Staff, id: Text) -> After<Reminder, ()> {
  account_mail.check_can_send()
  After(Reminder { id })
}

data Reminder { id: Text }

Reminder is backend.Change {
  fn save(self, staff: Staff, edit db: State, edit tx: Tx) {
    member = tx.members.get(@id) else fail calls.not_found("That invitation has been withdrawn.")
    if not member.invited {
      fail calls.invalid("They've already accepted their invitation.")
    }

    _ = invitations.send(staff, edit db, edit tx, member.name)
  }
}

// Removes someone who hasn't accepted, which ends their link and frees their address.
export mutation withdraw(staff: Staff, edit db: State, edit tx: Tx, id: Text) {
  members.withdraw_invitation(edit tx, id, members.as_staff(staff), database)
  db.invitations.remove(id)
  db.names.remove(id)
  db.hires.remove(id)
  for key in db.gained.all().under(id).keys() { db.gained.remove(key) }
}

export mutation rename(_: Staff, edit db: State, id: Text, change: Edit<UserName>) -> UserName {
  saved = db.names.get(id) else fail calls.not_found("There's no such person.")
  name = change.over(saved)
  db.names.put(id, name)
  name
}

// What a change of someone's access did to invitations. `withdrawn` has those people's names.
pub data Aftermath { withdrawn: List<Text> = [], has_new_link: Bool = false }

export mutation set_role(
  staff: Staff,
  edit db: State,
  edit tx: Tx,
  id: Text,
  role: Role,
) -> Aftermath {
  was = error.found(tx.members.get(id))
  give_role(staff, edit db, edit tx, id, role)
  if not was.invited {
    return if role is :coordinator { Aftermath {} } else { see_off(staff, edit db, edit tx, was) }
  }

  invitations.record_role(staff, edit db, was, role)

  // A hire's invitation outlasts its sender, whose link mustn't then make an author or a
  // coordinator.
  if role is :hire or was.disabled or invitations.has_trusted_link(db, tx, id) {
    return Aftermath {}
  }

  _ = invitations.send(staff, edit db, edit tx, was.name)
  Aftermath { has_new_link: true }
}

// Stops someone who was a coordinator from still letting people in. One who never accepted can't
// have invited anyone.
fn see_off(staff: Staff, edit db: State, edit tx: Tx, was: Member) -> Aftermath {
  if was.role != Role.coordinator.rank() or was.invited { return Aftermath {} }
  ids = invitations.resting_on(db, tx, was.id)
  names = ids.map(id => account.name_of(db, id))
  for id in ids {
    invariant every key: (Text, Text) {
      db.gained.row(key) == (old db).gained.row(key)
        or (db.gained.row(key) is none and db.hires.row(key.0) is none)
    }

    withdraw(staff, edit db, edit tx, id)
  }

  Aftermath { withdrawn: names.sorted() }
}

// For someone who has left. They're signed out and can't sign in, and their rows stay.
export mutation set_disabled(
  staff: Staff,
  edit db: State,
  edit tx: Tx,
  id: Text,
  is_disabled: Bool,
) -> Aftermath {
  if is_disabled {
    members.disable(edit tx, id, members.as_staff(staff), database)
    stop_planning(edit db, id)
    see_off(staff, edit db, edit tx, error.found(tx.members.get(id)))
  } else {
    members.enable(edit tx, id, members.as_staff(staff), database)
    Aftermath {}
  }
}
