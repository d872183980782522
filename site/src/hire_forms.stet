// The dialogs in which a coordinator adds a hire, or sets their schedule or teams.
import editing { Draft }
import locale
import widgets/dialog
import widgets/toasts
import ../../src/hires { Enrollment, NewHire, Profile }
import ../../src/rows { Schedule }
import ../../src/teams { Team }
import ./layout { Field, FormButtons }
import ./suggesting_field { SuggestingField }
import ./team_parts { TeamsField }

pub view AddHireDialog(teams: List<Team>, on.close) {
  var draft = Draft<NewHire>.blank().preset((edit hire) => hire.schedule.zone.set(own_zone()))

  <dialog.Dialog aria-label="Add a hire" on.close={on.close()}>
    <form
      edits={edit @draft}
      key={1}
      on.submit={
        _ = await Server.hires.add(form)
        toasts.show("Their invitation is on its way.", kind: :success)
        on.close()
      }
    >
      <h2>"Add a hire"</h2>
      <Field label="Name" value={edit @draft.name} required autocomplete="off"/>
      <Field label="Email" type="email" value={edit @draft.email} required autocomplete="off"/>
      <ScheduleFields schedule={edit @draft.schedule}/>
      <TeamsField ids={edit @draft.team_ids} teams={teams}/>
      <FormButtons accept="Add and invite" on.cancel={on.close()}/>
    </form>
  </dialog.Dialog>
}

// For someone who became a hire after they had an account.
pub view EnrollDialog(id: Text, name: Text, teams: List<Team>, on.close) {
  var draft = Draft<Enrollment>.blank().preset((edit hire) => hire.schedule.zone.set(own_zone()))

  <dialog.Dialog aria-label="{name}'s schedule" on.close={on.close()}>
    <form
      edits={edit @draft}
      key={id}
      on.submit={
        await Server.hires.enroll(id, form)
        on.close()
      }
    >
      <h2>"{name}'s schedule"</h2>
      <ScheduleFields schedule={edit @draft.schedule}/>
      <TeamsField ids={edit @draft.team_ids} teams={teams}/>
      <FormButtons accept="Make their plan" on.cancel={on.close()}/>
    </form>
  </dialog.Dialog>
}

pub view RescheduleDialog(hire: Profile, on.close) {
  var draft = Draft.of(hire.schedule)

  <dialog.Dialog aria-label="{hire.name}'s schedule" on.close={on.close()}>
    <form
      edits={edit @draft}
      key={hire.id}
      on.submit={
        await Server.hires.reschedule(hire.id, form)
        on.close()
      }
    >
      <h2>"{hire.name}'s schedule"</h2>
      <ScheduleFields schedule={edit @draft}/>
      <FormButtons accept="Save and plan again" on.cancel={on.close()}/>
    </form>
  </dialog.Dialog>
}

pub view TeamsDialog(hire: Profile, teams: List<Team>, on.close) {
  var draft = Draft.of(hire.team_ids)

  <dialog.Dialog aria-label="{hire.name}'s teams" on.close={on.close()}>
    <form
      edits={edit @draft}
      key={hire.id}
      on.submit={
        await Server.hires.set_teams(hire.id, form)
        on.close()
      }
    >
      <h2>"{hire.name}'s teams"</h2>
      <TeamsField ids={edit @draft} teams={teams}/>
      <FormButtons accept="Save and plan again" on.cancel={on.close()}/>
    </form>
  </dialog.Dialog>
}

// Most hires work where their coordinator does.
fn own_zone() -> Text { locale.zone_name() else "UTC" }

view ScheduleFields(edit schedule: Draft<Schedule>) {
  live zones = Server.hires.zones()

  <Field label="Start date" type="date" value={edit @schedule.start} required/>
  <Field label="Daily limit in minutes" type="number" value={edit @schedule.daily_limit} required/>
  <SuggestingField
    label="Time zone"
    text={@schedule.zone.text()}
    form-part={edit @schedule.zone}
    on.enter={editing.enter(edit @schedule.zone, value)}
    choices={@zones else []}
  />
}
