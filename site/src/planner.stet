// The plan, which is kept in the browser, and all that follows from it.
import storage
import ./plan { Plan }
import ./shortlist

live saved = storage.slot("anchorage-plan", plan.example)

pub live current: Plan = @saved.value
pub live list = shortlist.narrow(@current)
