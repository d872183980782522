// What coordinators do to people's accounts. They can demote or disable each other, but not
// themselves, so a coordinator is always left. The rules for invitations are in invitations.stet.
//
// Nothing here sets a password or an address, since whoever can do that can sign in as anyone, and
// read what's private to them. People choose their own passwords, by a link that's mailed to them.
import calls { Edit }
import error
import fields
import server/backend { After, Now, Staff, Tx }
import server/members
import ./account
import ./account_mail
import ./invitations
import ./invitations { InvitationChanges, InvitationStatus }
import ./roles
import ./roles { Role }
import ./rows { UserName }
import ./state { database, State }

// If the role went to whoever came first, a stranger could take over a new server. If no
// coordinator can sign in, a new ADMIN_EMAIL adds another, who can then disable the old ones.
pub fn add_first_coordinator() {
  members.add_admin_from_env_with(
    "ADMIN_EMAIL",
    "ADMIN_PASSWORD",
    database,
    Role.coordinator.rank(),
    (draft, member) => { draft.state.names.insert(member.id, "Coordinator") },
  )
}

pub data Person {
  key id: Text,
  name: Text,
  email: Text,
  role: Role,
  invitation: InvitationStatus?,
  is_disabled: Bool,
  needs_schedule: Bool,
  may_change_access: Bool,
}

pub Person is fields.Fields

export query list(staff: Staff, now: Now) -> List<Person> {
  database.members().list().items.map(member => Person {
    id: member.id,
    name: account.name_of(database.state(), member.id),
    email: member.name,
    role: roles.with_rank(member.role),
    invitation: invitations.status(database.state(), member, now),
    is_disabled: member.disabled,
    needs_schedule: member.role == Role.hire.rank() and not database.state().hires.has(member.id),
    may_change_access: member.id != staff.id,
  })
}

// By user id, for just those who haven't accepted.
export query open_invitations(_: Staff, now: Now) -> Map<Text, InvitationStatus> {
  var statuses = Map<Text, InvitationStatus>()
  for member in database.members().list().items {
    statuses[member.id] = invitations.status(database.state(), member, now) else continue
  }

  statuses
}

// Checking the mail settings needs a port, which a transaction can't use. So this returns `After`,
// and NewPerson's `save` is the transaction. The caller gets their id.
export mutation invite(
  _: Staff,
  name: UserName,
  email: Text,
  role: Role,
) -> After<NewPerson, Text> {
  account_mail.check_can_send()
  After(NewPerson { name, email, role })
}

data NewPerson { name: UserName, email: Text, role: Role }

NewPerson is backend.Change {
  fn save(self, staff: Staff, edit db: State, edit tx: Tx) -> Text {
    invitations.invite(staff, edit db, edit tx, @name, @email, @role)
  }
}

// It takes no role, so a screen that's out of date can't bring back an old one.
export mutation invite_again(_: Staff, id: Text) -> After<Reminder, ()> {
  account_mail.check_can_send()
  After(Reminder { id })
}

data Reminder { id: Text }

Reminder is backend.Change {
  fn save(self, staff: Staff, edit db: State, edit tx: Tx) {
    invitations.send_again(staff, edit db, edit tx, @id)
  }
}

export mutation withdraw(staff: Staff, edit db: State, edit tx: Tx, id: Text) {
  invitations.withdraw(staff, edit db, edit tx, id)
}

export mutation rename(_: Staff, edit db: State, id: Text, change: Edit<UserName>) -> UserName {
  saved = db.names.get(id) else fail calls.not_found("There's no such person.")
  name = change.over(saved)
  db.names.put(id, name)
  name
}

export mutation set_role(
  staff: Staff,
  edit db: State,
  edit tx: Tx,
  id: Text,
  role: Role,
) -> InvitationChanges {
  was = error.found(tx.members.get(id))
  members.set_role(edit tx, id, role.rank(), members.as_staff(staff), database)
  if role is not :hire { stop_planning(edit db, id) }
  invitations.after_new_role(staff, edit db, edit tx, was, role)
}

// For someone who has left. They're signed out and can't sign in, and their rows stay.
export mutation set_disabled(
  staff: Staff,
  edit db: State,
  edit tx: Tx,
  id: Text,
  is_disabled: Bool,
) -> InvitationChanges {
  if is_disabled {
    members.disable(edit tx, id, members.as_staff(staff), database)
    stop_planning(edit db, id)
    invitations.after_leaving(staff, edit db, edit tx, error.found(tx.members.get(id)))
  } else {
    members.enable(edit tx, id, members.as_staff(staff), database)
    InvitationChanges {}
  }
}

// Someone who has left, or is no longer a hire, shouldn't be reported as ever further behind.
fn stop_planning(edit db: State, id: Str) {
  _ = db.hires.update(id, hire => { hire.is_finished = true })
}
