// The rows that the server saves. A form shows the message that follows each `where`.

pub type UserName = Text
  where not it.is_blank() and it.char_count() <= 100, "Enter a name of up to 100 characters."

// ## Posts

pub type Title = Text
  where not it.is_blank() and it.char_count() <= 100, "Enter a title of up to 100 characters."

pub type Department = Text
  where not it.is_blank() and it.char_count() <= 30, "Enter a department of up to 30 characters."

pub type PostText = Text
  where not it.is_blank() and it.char_count() <= 50_000, "Write up to 50,000 characters."

pub type Minutes = Int where 1 <= it <= 480, "Enter from 1 to 480 minutes."

// One of a hire's working days. Their first is day 1.
pub type DueDay = Int where 1 <= it <= 90, "Enter a day from 1 to 90."

// All that a plan needs to know about a post.
pub data Timing { minutes: Minutes, due_day: DueDay, prerequisites: List<Text> }

pub data Post {
  author_id: Text,
  title: Title,
  department: Department,
  timing: Timing,
  // When it was posted or restored, or its timing last changed. No hire is counted as behind on it
  // for the days before that.
  timed_at: Moment,
  is_withdrawn: Bool = false,
}
