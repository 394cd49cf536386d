// Why an entry or a change wasn't made, in a sentence for the person who tried it.
pub data Refusal { reason: Text }

pub fn refuse(reason: Str) -> never fails Refusal { fail Refusal { reason } }
