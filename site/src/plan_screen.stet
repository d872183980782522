// All of a hire's reading, where they can also search it, and go back to what they've read.
import ../../src/agenda { Agenda }
import ../../src/reading
import ./calendar { Calendar }
import ./layout { Shell }
import ./search_results { SearchResults }
import ./today_screen { NoSchedule }
import ./wording

view PlanScreen() at "/plan" in Shell {
  live found = await Server.reading.my_agenda()
  var search = ""  // It isn't in the address, which a long paste would make too long to reload.

  <title>"My plan"</title>
  <hgroup>
    <h1>"My plan"</h1>
    <p>"What's due soonest comes first. You can open anything that you've read again."</p>
  </hgroup>
  if @found is some(agenda) {
    <div role="search">
      <input
        type="search"
        aria-label="Search my posts"
        placeholder="Search my posts"
        value={edit @search}
      />
    </div>
    if @search.is_blank() {
      <WholePlan agenda={agenda}/>
    } else {
      <SearchResults typed={@search} today={agenda.today.date}/>
    }
  } else {
    <NoSchedule/>
  }
}

view WholePlan(agenda: Agenda) {
  if not agenda.unplanned.is_empty() {
    titles = wording.quoted(agenda.unplanned.map(entry => entry.title))
    <p class="alert">
      "Your daily limit leaves no day for {titles}. Your coordinator can see that."
    </p>
  }
  if agenda.days.is_empty() { <p class="empty">"Nothing is planned for you."</p> }
  <Calendar agenda={agenda} has_links={true}/>
}
