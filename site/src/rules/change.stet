// Every change that a screen can ask for. A change is a value and not a closure, so there's none
// that the claims on `Notebook.apply` don't cover.
import ./cell { Scope }
import ./cover { CoverEdit }
import ./plan { Part, PlanEdit }
import ./record { Entry, Prompt }
import ./session { Minutes }

pub type Change =
  | begin(Minutes)
  | reply(seen: Prompt, reply: Reply)
  | extend
  | resume  // Puts the next question, if corrections have left one to ask.
  | end
  | decline(Scope)
  | set_private(scope: Scope, is_private: Bool)
  | set_unsure(position: Int, is_unsure: Bool)
  | set_slip(position: Int, is_slip: Bool)
  | set_picks(position: Int, picks: List<Int>)
  | edit_cover(CoverEdit)
  | edit_plan(PlanEdit)
  | remove(Part)

pub type Reply = answered(Entry) | skipped | declined(scope: Scope, is_private: Bool)
