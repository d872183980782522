// reports.tests reads the commonest reasons back from the page. These are the others.
import messages
import time { Date }
import ../../src/lateness { Cause }

with Intl = messages.English {}

const monday = Date { year: 2027, month: 3, day: 1 }
const friday = Date { year: 2027, month: 3, day: 5 }

fn why(cause: Cause) -> Text {
  explain(Trouble { post_id: "", title: "", minutes: 15, due: monday, planned: none, cause })
}

expect why(:crowded(5)) == "It takes 15 min, and no day that's early enough has over 5 free."
expect why(:crowded(0)) == "Other posts fill every day on which it could be read in time."

expect why(:waits_for("Keys"))
  == "It has to follow “Keys”, which only finds room after this is due."

expect why(:posted_late(friday)) == "It was posted or retimed on Fri, Mar 5, after it was due."

expect why(:scheduled_late(friday))
  == "Their plan began, or began again, on Fri, Mar 5, after this was due."

expect why(:posted_late(monday))
  == "It was posted or retimed on Mon, Mar 1, after work on the day it was due."

expect why(:gained_late(monday))
  == "It only became theirs on Mon, Mar 1, after work on the day it was due."
