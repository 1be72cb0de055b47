// Why no report can be made. It holds a message for each problem, so that one edit can mend them
// all.
pub data Refusal { messages: List<Text> }

pub fn Refusal.new(take message: Text) -> Refusal { Refusal { messages: [message] } }
