// The dialogs in which a coordinator adds a hire, or sets a schedule.
import editing { Draft }
import locale
import widgets/dialog
import widgets/toasts
import ../../src/hires { NewHire }
import ../../src/rows { Schedule }
import ./layout { Field }
import ./suggesting_field { SuggestingField }

pub view AddHireDialog(on.close) {
  var draft = Draft<NewHire>.blank().preset((edit hire) => hire.schedule.zone.set(own_zone()))

  <dialog.Dialog aria-label="Add a hire" on.close={on.close()}>
    <form
      edits={edit @draft}
      key={1}
      on.submit={
        _ = await Server.hires.add(form)
        toasts.show("Their invitation is on its way.", kind: :success)
        on.close()
      }
    >
      <h2>"Add a hire"</h2>
      <Field label="Name" value={edit @draft.name} required autocomplete="off"/>
      <Field label="Email" type="email" value={edit @draft.email} required autocomplete="off"/>
      <ScheduleFields schedule={edit @draft.schedule}/>
      <footer>
        <button type="button" on.click={on.close()}>"Cancel"</button>
        <button class="primary">"Add and invite"</button>
      </footer>
    </form>
  </dialog.Dialog>
}

// Most hires work where their coordinator does.
fn own_zone() -> Text { locale.zone_name() else "UTC" }

view ScheduleFields(edit schedule: Draft<Schedule>) {
  live zones = Server.hires.zones()

  <Field label="Start date" type="date" value={edit @schedule.start} required/>
  <Field label="Daily limit in minutes" type="number" value={edit @schedule.daily_limit} required/>
  <SuggestingField
    label="Time zone"
    text={@schedule.zone.text()}
    form-part={edit @schedule.zone}
    on.enter={editing.enter(edit @schedule.zone, value)}
    choices={@zones else []}
  />
}
