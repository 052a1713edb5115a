// A sitter's request to spend more than the limit, and where it stands at any moment.
import /share/money { Money, Price }
import /share/permission { Standing }
import /share/terms { Category, Wait }
import /share/texts { Note, Purpose }

// What the sitter asks for. It can't be changed once it's posted.
pub data Ask { category: Category, amount: Price, purpose: Purpose, note: Note = "" }

pub data Approval { at: Moment, amount: Price, note: Note = "" }
pub data Refusal { at: Moment, note: Note = "" }

// An approval stays on record after a refusal, since it still covers what was bought in between.
pub data Request {
  ask: Ask,
  asked_at: Moment,
  wait: Wait,  // The one that was in force at `asked_at`.
  approval: Approval? = none,
  refusal: Refusal? = none,
  withdrawn_at: Moment? = none,
} where (approval?.amount else ask.amount) <= ask.amount

// This is none if only an answer or a withdrawal ends the wait.
pub fn Request.wait_ends(self, silence_ends: Moment?) -> Moment? {
  end_of_wait(@wait, @asked_at, silence_ends)
}

// A wait that wouldn't end before silence does has no end.
pub fn end_of_wait(wait: Wait, asked_at: Moment, silence_ends: Moment?) -> Moment? {
  wait_ends = asked_at + (try wait.length)
  if is_over(wait_ends, silence_ends) { none } else { wait_ends }
}

pub fn is_over(at: Moment, silence_ends: Moment?) -> Bool {
  silence_ends is some(end) and end <= at
}

// Whatever happened after `at` makes no difference, so pass `Stay.silence_ends(at)`.
pub fn Request.standing_at(self, at: Moment, silence_ends: Moment?) -> Standing {
  spec was_refused = @refusal is some(refusal) and refusal.at <= at
  spec was_approved = @approval is some(approval) and approval.at <= at
  spec was_withdrawn = @withdrawn_at is some(withdrawn_at) and withdrawn_at <= at
  spec is_ended = was_refused or was_withdrawn
  spec has_waited = @wait.length is some(length) and @asked_at + length <= at
  spec is_unanswered = not was_approved and not is_ended
  spec was_over = silence_ends is some(end) and end <= at
  spec needs_answer = @wait is :until_answered
    or (@wait.length is some(length) and silence_ends is some(end) and end <= @asked_at + length)
  claim (result is :silent) == (has_waited and is_unanswered and not was_over)
  claim (result is :silence_ended) == (is_unanswered and was_over and not needs_answer)
  claim if needs_answer and @asked_at <= at and is_unanswered { result is :waiting }

  claim (result is :approved(_)) == (was_approved and not is_ended)
  claim if result is :approved(amount) { amount == @approval?.amount and amount <= @ask.amount }

  if @refusal is some(refusal) and refusal.at <= at { return :refused }
  if @withdrawn_at is some(withdrawn_at) and withdrawn_at <= at { return :withdrawn }
  if @approval is some(approval) and approval.at <= at { return :approved(approval.amount) }
  if @wait_ends(silence_ends) is some(wait_ends) and wait_ends <= at {
    return if is_over(at, silence_ends) { :silence_ended } else { :silent }
  }

  if @asked_at <= at { :waiting } else { :not_asked }
}

// The most that it covers, in all, for what's bought at `at`.
pub fn Request.allowed_at(self, at: Moment, silence_ends: Moment?) -> Money {
  match @standing_at(at, silence_ends) {
    :approved(amount) => amount
    :silent => @ask.amount
    else => 0
  }
}
