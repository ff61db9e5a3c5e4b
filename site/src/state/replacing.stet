// Replacing the whole plan, and the question that comes first. Undo isn't enough, since it doesn't
// outlast a reload, and the browser may hold the plan's only copy.
import ../rules/hall { Name }
import ../rules/layouts
import ../rules/plan { Plan }
import ./session
import ./store

pub data Question { present: Name, next: Name, outside_saves: Int }

// The question that's open, if any.
pub var question: Question? = none
var is_agreed: Bool? = none

// Once another tab has saved, the question no longer counts, even if that tab undoes its change.
pub live is_out_of_date = @question is some(asked) and asked.outside_saves != store.outside_saves

// Returns whether `next` has become the plan.
pub fn offer(next: Plan) -> Bool {
  // A file that was slow to read mustn't take over a question that has opened since.
  if @question is not none { return false }

  present = copy store.saved
  if present == next { return true }
  if present != layouts.example() and not await ask(present, next) { return false }

  session.start_over(present, next)
}

fn ask(present: Plan, next: Plan) -> Bool {
  @question = Question {
    present: present.name,
    next: next.name,
    outside_saves: store.outside_saves,
  }

  @is_agreed = none
  on_exit(() => @question = none)

  await until @is_agreed is not none
  @is_agreed == true and not @is_out_of_date
}

pub fn agree() { @is_agreed = true }
pub fn cancel() { @is_agreed = false }
