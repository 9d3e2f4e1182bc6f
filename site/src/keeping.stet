// A browser may clear a page's data when the device is short of room, unless it has agreed to keep
// it for good.
pub port Keeping {
  earlier_answer() within forever -> agreed | not_agreed

  // Some browsers put this to the person, who may never answer.
  ask() within forever -> agreed | not_agreed
}

pub var may_be_cleared = false
var has_asked = false

// The caller stops this if a session comes up first.
pub fn ask_once() {
  if @has_asked { return }
  @may_be_cleared = await Keeping.earlier_answer() is not :agreed
  if @may_be_cleared { ask() }
}

// It's an action so that the answer is heard even if a session has begun since.
action ask() {
  skip if running

  @has_asked = true
  @may_be_cleared = await Keeping.ask() is not :agreed
}
