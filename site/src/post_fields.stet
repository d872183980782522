// The fields of a post that's being written or edited.
import editing { Draft }
import text_search
import widgets/combobox { Option }
import ../../src/posts { Details, ListedPost }
import ../../src/rows { Audience }
import ../../src/teams { Team }
import ./layout { Field }
import ./prose
import ./reach_panels { ForecastPanel }
import ./suggesting_field { SuggestingField }
import ./team_parts { TeamsField }

// `id` is none for a new post, and the children are the form's buttons.
pub view PostFields(
  edit post: Draft<Details>,
  teams: List<Team>,
  others: List<ListedPost>,
  id: Text? = none,
  children: view(),
) {
  live departments = Set.of(others.map(other => other.department)).keys().sorted()

  <div class="card stack">
    <Field label="Title" value={edit @post.title} required/>
    <SuggestingField
      label="Department"
      text={@post.department.text()}
      form-part={edit @post.department}
      on.enter={editing.enter(edit @post.department, value)}
      choices={@departments}
    />
    <div>
      <label>"Text" <textarea value={edit @post.text} required></textarea></label>
      <small class="muted">
        "Begin a line with # for a heading, or - for a list. Web addresses become links."
      </small>
    </div>
  </div>
  <aside class="stack">
    <div>
      <Field
        label="Reading time in minutes"
        type="number"
        value={edit @post.timing.minutes}
        required
      />
      <small class="muted">
        "The text alone takes about {prose.minutes_to_read(@post.text.text())} min."
      </small>
    </div>
    <div>
      <Field label="Due on working day" type="number" value={edit @post.timing.due_day} required/>
      <small class="muted">"Day 1 is each hire's first. Weekends don't count."</small>
    </div>
    <AudienceFields audience={edit @post.audience} teams={teams}/>
    <PrerequisitesField ids={edit @post.timing.prerequisites} others={others}/>
    <div class="row">children()</div>
    if @post.timing.value() is some(timing) and @post.audience.value() is some(audience) {
      <ForecastPanel id={id} timing={timing} audience={audience}/>
    }
  </aside>
}

// Everyone is a choice of its own, so that removing the last team can't send a post to them all.
view AudienceFields(edit audience: Draft<Audience>, teams: List<Team>) {
  <div class="stack">
    <label>
      "Audience"
      <select value={edit @audience}>
        <option value="everyone">"Everyone"</option>
        <option value="teams">"Some teams"</option>
      </select>
    </label>
    if @audience.teams.is_on() { <TeamsField ids={edit @audience.teams} teams={teams}/> }
  </div>
}

view PrerequisitesField(edit ids: Draft<List<Text>>, others: List<ListedPost>) {
  var search = ""
  live chosen = (@ids.value() else []).filter_map(
    id => others.first_where(post => post.id == id).map(option_for)
  )
  live offered =
    others.filter(post => not post.is_withdrawn and text_search.contains(post.title, @search))

  <div class="two-lines">
    <label for="prerequisites">"Must be read first"</label>
    // If nothing matches, Enter would otherwise send the post without its prerequisite.
    <combobox.MultiSelect
      id="prerequisites"
      placeholder={if @chosen.is_empty() { "Find a post" }}
      chosen={@chosen}
      options={@offered.map(option_for)}
      on.search={@search = value}
      on.keydown.enter.prevent={}
      on.change={@ids.set(value.map(option => option.value))}
    />
  </div>
}

fn option_for(post: ListedPost) -> Option { Option { value: post.id, label: post.title } }
