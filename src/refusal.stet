// Why a run has to stop, in words for the person who started it. A message says where the trouble
// is and doesn't quote a row's cells, since messages get pasted into tickets.
pub data Refusal { message: Text }

pub fn Refusal.new(take message: Text) -> Refusal { Refusal { message } }

pub fn Refusal.at(self, place: Str) -> Refusal { Refusal("{place}: {@message}") }
