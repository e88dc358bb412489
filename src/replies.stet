// Finds the request or stop that a reply repeats. Mail programs mark a quote in too many ways for
// the form's reader to know them all, but they do name the messages that a reply or a forward
// follows.
import ./form { Form }
import ./instructions { Instruction, Thread }
import ./mailbox { Letter }
import ./message_ids { MessageId }

// Accepted requests or stops. Who sent them doesn't count, since an owner's address may change.
pub type Quotable<T: Instruction> { by_thread: Map<Thread, List<T>> }
  claim every thread, listed in @by_thread {
    every each in listed { thread == each.thread() }
  }

pub fn Quotable.new() -> Quotable<T> {
  claim every each: T { not result.has(each) }

  Quotable { by_thread: Map() }
}

pub fn Quotable.add(edit self, accepted: T) {
  claim every other: T { @has(other) == ((old self).has(other) or other == accepted) }

  @by_thread.get_or_insert(accepted.thread(), []).push(accepted)
}

// Whether the letter repeats one that it names as an earlier message of its thread.
pub fn Quotable.is_quoted_by(self, letter: Letter<T.Form>) -> Bool {
  claim result == any each: T { @has(each) and quotes(letter, each) }

  letter.replies_to.any(id => @is_repeated_by(:given(id), letter.form))
}

// Whether the form repeats one with this ID, or with none recorded.
pub fn Quotable.is_repeated_by(self, recorded_id: MessageId?, form: T.Form) -> Bool {
  claim result == any each: T {
    @has(each) and each.thread().0 == recorded_id and each.is_restated_by(form)
  }

  listed = @by_thread.get((recorded_id, form.contract_number())) else return false
  listed.any(each => each.has_terms_of(form) and not each.has_other_day_in(form))
}

// The terms that the claims use.

pub spec fn Quotable.has(self, accepted: T) -> Bool {
  @by_thread.get(accepted.thread()) is some(listed) and listed.has(accepted)
}

pub spec fn quotes<T: Instruction>(letter: Letter<T.Form>, accepted: T) -> Bool {
  accepted.thread().0 is some(:given(id))
    and letter.replies_to.has(id)
    and accepted.is_restated_by(letter.form)
}
