// One hire's plan, as a coordinator sees it, with what will be late and why.
import calls { Edit }
import icons { Icon }
import widgets/dialog
import ../../src/advice { Advice }
import ../../src/hires { Profile }
import ../../src/people
import ../../src/reports { Report }
import ../../src/rows { Schedule }
import ../../src/teams { Team }
import ./calendar { Calendar }
import ./hire_forms { RescheduleDialog, TeamsDialog }
import ./invitation_parts { InvitationLabel, invite_again }
import ./layout { Shell }
import ./team_parts { TeamBadges }
import ./trouble_row { TroubleRow }
import ./wording

view HireScreen(id: Text) at "/hires/{id}" in Shell {
  live hire = await Server.hires.profile(id)
  live report = await Server.reports.one(id)
  live all_teams = await Server.teams.list()
  live invited = await Server.people.open_invitations()

  <title>{@hire.name}</title>
  <Heading hire={@hire} teams={@all_teams}/>
  if @invited.get(id) is some(status) {
    <div class="row">
      <InvitationLabel status={status}/>
      <button class="small" on.click={await invite_again(id)}>"Send the invitation again"</button>
    </div>
  }
  <Figures report={@report}/>
  if not @report.troubles.is_empty() {
    <section>
      <h2>"What won't be on time, and why"</h2>
      if @report.advice is some(advice) { <Suggestion hire={@hire} advice={advice}/> }
      <ul class="list">
        for trouble in @report.troubles {
          <TroubleRow trouble={trouble}>
            <a href="/posts/{trouble.post_id}">{trouble.title}</a>
          </TroubleRow>
        }
      </ul>
    </section>
  }
  <section>
    <h2>"Day by day"</h2>
    if @report.agenda.days.is_empty() {
      <p class="empty">"Nothing has been read, and nothing is planned."</p>
    }
    <Calendar agenda={@report.agenda}/>
  </section>
}

view Heading(hire: Profile, teams: List<Team>) {
  live schedule = hire.schedule
  var is_editing = false
  var is_changing_teams = false

  fn finish() {
    is_sure = await dialog.confirm(
      "Finish {hire.name}'s onboarding?",
      detail: "They'll get no more reading, and can still open what they've read.",
      accept: "Finish it",
    )
    if is_sure { await Server.hires.set_finished(hire.id, true) }
  }

  <header>
    <hgroup>
      <h1>{hire.name}</h1>
      <p>
        if hire.is_finished { "Finished · " }
        "From {wording.long_date(@schedule.start)} · {@schedule.daily_limit} min a day · {@schedule.zone}"
      </p>
      if not hire.team_ids.is_empty() { <p><TeamBadges ids={hire.team_ids} teams={teams}/></p> }
    </hgroup>
    if hire.is_finished {
      <button on.click={await Server.hires.set_finished(hire.id, false)}>
        "Resume onboarding"
      </button>
    } else {
      <button on.click={await finish()}>
        <Icon name={icons.graduation_cap}/>"Finish onboarding"
      </button>
    }
    <button on.click={@is_changing_teams = true}><Icon name={icons.group}/>"Change teams"</button>
    <button class="primary" on.click={@is_editing = true}>
      <Icon name={icons.calendar_cog}/>"Change schedule"
    </button>
  </header>
  if @is_editing {
    <RescheduleDialog hire={hire} on.close={@is_editing = false}/>
  }
  if @is_changing_teams {
    <TeamsDialog hire={hire} teams={teams} on.close={@is_changing_teams = false}/>
  }
}

view Figures(report: Report) {
  live summary = report.summary

  <dl class="stats">
    <div><dt>"Posts read"</dt><dd>"{@summary.read_count} of {@summary.post_count}"</dd></div>
    <div><dt>"Behind by"</dt><dd>"{@summary.minutes_behind} min"</dd></div>
    <div><dt>"Late or can't fit"</dt><dd>"{report.troubles.size}"</dd></div>
    <div>
      <dt>"Last day with reading"</dt>
      <dd class="last-day">
        if report.agenda.days.last() is some(day) {
          <span>{wording.short_date(day.date)}</span>
        } else {
          "–"
        }
      </dd>
    </div>
  </dl>
}

view Suggestion(hire: Profile, advice: Advice) {
  live raised = Schedule { ..hire.schedule, daily_limit: advice.daily_limit }

  <div class="suggestion">
    <Icon name={icons.lightbulb}/>
    <p>
      "At {advice.daily_limit} min a day, "
      if advice.late_count == 0 {
        "every post would be on time."
      } else {
        "every post would have a day, and {advice.late_count} would be late."
      }
    </p>
    <button on.click={_ = await Server.hires.reschedule(hire.id, Edit.of(hire.schedule, @raised))}>
      "Raise the limit to {advice.daily_limit} min"
    </button>
  </div>
}
