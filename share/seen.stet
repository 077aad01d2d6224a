// What someone was shown when they took a step that fixes a draft. A case's revision isn't enough
// for that, since a draft changes without it.
import ./record { Entry }

// All that a side has put in its statement. A file never changes, so its id stands for it.
pub data Contents { entries: List<Entry>, file_ids: List<Text> }

pub data WholeCase { revision: Int, by_customer: Contents, by_provider: Contents }
