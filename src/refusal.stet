// Why a request gets no answer. Every stage fails with a Refusal, which the protocol sends as it
// is.

// A case's name is the `reason` in the reply.
pub type Reason =
  | bad_request
  | unreadable
  | too_large
  | unknown_unit
  | unknown_gauge
  | ambiguous
  | wrong_dimension
  | wrong_kind
  | too_coarse

// `choices` has what could be written in place of something ambiguous.
pub data Refusal { reason: Reason, message: Text, choices: List<Text> = [] }

pub fn Refusal.new(reason: Reason, message: Str) -> Refusal { Refusal { reason, message } }

// Outside the quantity and the tool, a doubt is still asked about, but any other mistake is a bad
// request. `place` names the field.
pub fn Refusal.within(self, place: Str) -> Refusal {
  Refusal {
    reason: if @reason == :ambiguous { :ambiguous } else { :bad_request },
    message: "in {place}, {@message}",
    choices: @choices,
  }
}
