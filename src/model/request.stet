// A sitter's request to spend more than the limit, and where it stands at any moment.
import /share/money { Money, Price }
import /share/permission { Standing }
import /share/terms { Category, Wait }
import /share/texts { Note, Purpose }
import ./stay_time { StayTime }

// What the sitter asks for. It can't be changed once it's posted.
pub data Ask { category: Category, amount: Price, purpose: Purpose, note: Note = "" }

pub data Approval { at: Moment, amount: Price, note: Note = "" }
pub data Refusal { at: Moment, note: Note = "" }

// An approval stays on record after a refusal, since it still covers what was bought in between.
pub data Request {
  ask: Ask,
  asked_at: Moment,
  wait: Wait,  // The one that was in force at `asked_at`.
  approval: Approval? = none,
  refusal: Refusal? = none,
  withdrawn_at: Moment? = none,
} where (approval?.amount else ask.amount) <= ask.amount

// What comes of a request that gets no answer.
pub type Outlook =
  | allowed_from(Moment)
  | switched_off  // Its wait is "Until I answer".
  | too_late      // Its wait wouldn't end before silence does.

pub fn outlook(wait: Wait, asked_at: Moment, time: StayTime) -> Outlook {
  length = wait.length else return :switched_off
  wait_ends = asked_at + length
  if time.is_over_by(wait_ends) { :too_late } else { :allowed_from(wait_ends) }
}

// This is none if only an answer or a withdrawal ends the wait.
pub fn Request.wait_ends(self, time: StayTime) -> Moment? {
  if outlook(@wait, @asked_at, time) is :allowed_from(wait_ends) { wait_ends } else { none }
}

// Whatever happened afterward makes no difference.
pub fn Request.standing_at(self, time: StayTime) -> Standing {
  spec was_refused = @refusal is some(refusal) and refusal.at <= time.at
  spec was_approved = @approval is some(approval) and approval.at <= time.at
  spec was_withdrawn = @withdrawn_at is some(withdrawn_at) and withdrawn_at <= time.at
  spec is_ended = was_refused or was_withdrawn
  spec has_waited = @wait.length is some(length) and @asked_at + length <= time.at
  spec is_unanswered = not was_approved and not is_ended
  spec was_over = time.silence_ends is some(end) and end <= time.at
  spec needs_answer = @wait is :until_answered
    or (@wait.length is some(length)
      and time.silence_ends is some(end)
      and end <= @asked_at + length)
  claim (result is :silent) == (has_waited and is_unanswered and not was_over)
  claim (result is :silence_ended) == (is_unanswered and was_over and not needs_answer)
  claim if needs_answer and @asked_at <= time.at and is_unanswered { result is :waiting }

  claim (result is :approved(_)) == (was_approved and not is_ended)
  claim if result is :approved(amount) { amount == @approval?.amount and amount <= @ask.amount }

  if @refusal is some(refusal) and refusal.at <= time.at { return :refused }
  if @withdrawn_at is some(withdrawn_at) and withdrawn_at <= time.at { return :withdrawn }
  if @approval is some(approval) and approval.at <= time.at { return :approved(approval.amount) }
  if @wait_ends(time) is some(wait_ends) and wait_ends <= time.at {
    return if time.is_over() { :silence_ended } else { :silent }
  }

  if @asked_at <= time.at { :waiting } else { :not_asked }
}

// The most that it covers, in all, for what's bought at that time.
pub fn Request.allowed_at(self, time: StayTime) -> Money {
  match @standing_at(time) {
    :approved(amount) => amount
    :silent => @ask.amount
    else => 0
  }
}
