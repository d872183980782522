// Tells an author how a post fares with the current hires, or how it would.
import calls
import ../../src/reach { Reach }
import ../../src/rows { Audience, Timing }
import ./wording

pub view ReachPanel(heading: Str, reach: Reach, children: view()) {
  <section class="related reach">
    <h2>{heading}</h2>
    if reach == Reach {} { <p class="muted">"It's in no current hire's plan."</p> }
    if reach.have_read > 0 {
      <p class="status success">"Read by {hires(reach.have_read)}"</p>
    }
    if reach.on_time > 0 {
      <p class="status primary">"On time for {hires(reach.on_time)}"</p>
    }
    if reach.late > 0 { <p class="status warning">"Late for {hires(reach.late)}"</p> }
    if reach.unfit > 0 {
      <p class="status danger">"Can't fit for {hires(reach.unfit)}"</p>
    }
    children()
  </section>
}

fn hires(count: Int) -> Text { count.with_noun("hire", "hires") }

pub view ForecastPanel(id: Text?, timing: Timing, audience: Audience) {
  live latest = Server.reach.forecast(id, timing, audience)
  live kept = calls.keep_previous(@latest)  // Otherwise it would blink at each key.

  if @kept.value is some(some(forecast)) {
    <ReachPanel heading="With this timing and audience" reach={forecast.reach}>
      if not forecast.pushed_late.is_empty() {
        titles = wording.quoted(forecast.pushed_late)
        <p class="alert warning">"{titles} would no longer be on time for someone."</p>
      }
    </ReachPanel>
  }
}
