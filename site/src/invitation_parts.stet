// What People, Hires and a hire's page share about an invitation that hasn't been accepted.
import widgets/toasts
import ../../src/invitations { InvitationStatus }
import ../../src/people

pub view InvitationLabel(status: InvitationStatus) {
  match status {
    :waiting => <span class="status warning">"Invited"</span>
    :expired => <span class="status danger">"Invitation expired"</span>
  }
}

pub fn invite_again(id: Text) {
  await Server.people.invite_again(id)
  toasts.show("A new invitation is on its way.", kind: :success)
}
