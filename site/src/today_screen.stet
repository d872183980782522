// A hire's first screen, with today's reading and a glimpse of what's next.
import icons { Icon }
import locale
import ../../src/agenda { Agenda, Day }
import ../../src/reading
import ../../src/teams
import ./day_list { DayList }
import ./entries { all_entries, minutes_in, minutes_read_in, next_to_read }
import ./layout { Shell }
import ./post_parts { DepartmentBadge }
import ./wording

view TodayScreen() at "/today" in Shell {
  live agenda = await Server.reading.my_agenda()
  live my_teams = await Server.teams.mine()

  <title>"Today"</title>
  if @agenda is some(agenda) {
    <Today agenda={agenda} team_names={@my_teams}/>
  } else {
    <NoSchedule/>
  }
}

pub view NoSchedule() {
  <div class="empty">
    <Icon name={icons.calendar_clock}/>
    <p>"You have no reading yet. It will be here once a coordinator has set your start date."</p>
  </div>
}

view Today(agenda: Agenda, team_names: [Text]) {
  live today = agenda.today

  <header>
    <hgroup>
      <h1>{headline(agenda)}</h1>
      <p>
        {wording.long_date(@today.date)}
        if @today.number >= 1 and not is_weekend(@today) and not agenda.is_finished {
          " · your day {@today.number}"
        }
      </p>
    </hgroup>
    if next_to_read(agenda) is some(next) {
      <a class="button primary" href="/read/{next.id}">
        if @today.entries.any(it => it.is_read) { "Keep reading" } else { "Start reading" }
        <Icon name={icons.arrow_right}/>
      </a>
    }
  </header>
  <div class="with-aside">
    <div class="stack days">
      if not @today.entries.is_empty() {
        <section class="card" aria-label="Today's reading">
          <header>
            <h2>"Today's reading"</h2>
            <p class="muted">
              "{minutes_read_in(@today.entries)} of {minutes_in(@today.entries)} min read"
            </p>
          </header>
          <DayList day={@today} today={@today.date}/>
        </section>
      }
      if agenda.days.first_where(day => day.date > @today.date) is some(next_day) {
        <section class="card later" aria-label="Coming up">
          <header>
            <h2>"Coming up on {wording.long_date(next_day.date)}"</h2>
            <p class="muted">"{minutes_in(next_day.entries)} min"</p>
          </header>
          <DayList day={next_day} today={@today.date}/>
        </section>
      } else {
        <p class="empty">"Nothing is planned after today."</p>
      }
    </div>
    <Overall agenda={agenda} team_names={team_names}/>
  </div>
}

fn is_weekend(day: Day) -> Bool { day.date.weekday() > 5 }

fn headline(agenda: Agenda) -> Text {
  today = agenda.today
  left = minutes_in(today.entries) - minutes_read_in(today.entries)
  if left > 0 { return "{left.with_noun("minute", "minutes")} to read today" }
  if agenda.is_finished { return "Your first weeks are over" }
  if not today.entries.is_empty() { return "That's all for today" }
  if today.date < agenda.first_date { return "See you on {wording.long_date(agenda.first_date)}" }
  if is_weekend(today) { "Enjoy your weekend" } else { "Nothing to read today" }
}

view Overall(agenda: Agenda, team_names: [Text]) {
  live entries = all_entries(agenda)
  live read_count = @entries.count(it => it.is_read)

  <aside class="card stack overall">
    <h2>"Your first weeks"</h2>
    if not team_names.is_empty() {
      <p class="own-teams">
        "{if team_names.size == 1 { "Your team" } else { "Your teams" }}: {locale.list(team_names)}"
      </p>
    }
    <progress aria-label="Posts read" max={max(1, @entries.size)} value={@read_count}></progress>
    <p>"You've read {@read_count} of {@entries.size.with_noun("post", "posts")}."</p>
    <ul class="list">
      for name in Set.of(@entries.map(it => it.department)).keys().sorted() {
        theirs = @entries.filter(it => it.department == name)
        <li>
          <div><DepartmentBadge name={name}/></div>
          <span class="muted">"{theirs.count(it => it.is_read)} of {theirs.size}"</span>
        </li>
      }
    </ul>
    <small class="muted">
      "You never get more than {agenda.today.limit} min a day. If you miss a day, your plan moves with you."
    </small>
  </aside>
}
