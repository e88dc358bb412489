// The rules on copies and replies, for both requests and stops. `Answers.judge` has them in order.
import zone { Zone }
import ./form { Form }
import ./identity { Delivery, Identity }
import ./instructions { Instruction }
import ./mailbox { Letter, Refused }
import ./refusal { Refusal }
import ./register { Register }
import ./replies { Quotable, quotes }

// The requests or the stops that earlier runs accepted.
pub data History<T: Instruction> {
  accepted: List<T>,           // in the ledger's order
  known: Map<Identity, Size>,  // where each is in `accepted`
  delivered: Set<Delivery>,
  quotable: Quotable<T>,
}

pub fn History.of(take accepted: List<T>) -> History<T> {
  claim result.accepted == old accepted and result.is_indexed()

  var known = Map<Identity, Size>(), delivered = Set<Delivery>(), quotable = Quotable<T>.new()
  known.reserve(accepted.size)
  delivered.reserve(accepted.size)
  for at, each in accepted {
    invariant every identity, place in known {
      place < at and accepted[place].identity() == identity
    }

    invariant every done in accepted[..at] { known.has(done.identity()) }
    invariant every delivery: Delivery {
      delivered.has(delivery) == any done in accepted[..at] { done.delivery() == delivery }
    }

    known.put(each.identity(), at)
    delivered.add(each.delivery())
  }

  for _, at in known {
    invariant every each: T {
      quotable.has(each)
        == (not _rest.has(each.identity())
          and known.get(each.identity()) is some(place)
          and accepted[place] == each)
    }

    quotable.add(accepted[at])
  }

  History { accepted, known, delivered, quotable }
}

pub fn History.get(self, identity: Identity) -> read T? { @accepted[try @known.get(identity)] }

// What has become of one export's requests or stops so far. Each Int is a message's position.
pub data Answers<T: Instruction> {
  added: List<T> = [],                    // the new ones
  positions: Map<Identity, Int> = Map(),  // of those, and of the ones that are already reported
  delivered: Map<Delivery, Int> = Map(),  // of the new ones
  quotable: Quotable<T>,                  // the new ones
  refused: List<Refused> = [],
  dated_stops: Map<Delivery, Int> = Map(),  // of the refused stops that have an Effective line
}

pub fn Answers.new() -> Answers<T> { Answers { quotable: Quotable.new() } }

pub type Verdict<T> = new(T) | already_reported

// Puts letters in receipt order, with ties in file order. Copies of one delivery come together, and
// the one whose text and form have the most comes first, since the others were cut short.
pub fn in_order<F: Form>(letters: [Letter<F>]) -> List<Letter<F>> {
  claim is_permutation(result, letters)
  claim every j in 0..result.size {
    every i in 0..j { result[i].received_at <= result[j].received_at }
  }

  var first_seen = Map<Delivery, Int>(), place_of = Map<Int, Int>()
  for letter in letters {
    position = letter.heading.position
    place_of[position] = first_seen.get_or_insert(Delivery.of_letter(letter), position)
  }

  letters.sorted_by(letter => {
    is_cut = letter.cut_from is not none
    (letter.received_at, place_of[letter.heading.position], is_cut, -letter.form.detail_count())
  })
}

// Fails with the first reason to refuse the letter. The letters have to come as `in_order` has
// them, since the copy that counts is the first that's accepted.
pub fn Answers.judge(
  self,
  letter: Letter<T.Form>,
  history: History<T>,
  register: Register,
  desk_zone: Zone,
) -> Verdict<T> {
  proved require history.is_indexed()

  claim if succeeds {
    @is_right_verdict(result, letter, history, register, desk_zone)
  }

  claim if fails { @may_refuse(letter, history, register, desk_zone) }

  identity = Identity.of_letter(letter)

  // 1. This export has had the message already.
  if @positions.get(identity) is some(position) { fail Refusal.duplicate(position) }

  // 2. An earlier run accepted it, so it stays accepted, even if it's cut or from an old address.
  //    But its ID may have been reused, or it may be the whole of one that was cut before its day.
  //    The clerk has to hear of either.
  if history.get(identity) is some(was) {
    if was.receipt() != letter.received_at { fail Refusal.other_delivery(T.kind) }
    if was.has_other_day_in(letter.form) { fail Refusal.changed_copy(T.kind) }
    return :already_reported
  }

  // 3. Its text is the start of another's in this export, whatever became of that one.
  if letter.cut_from is some(position) { fail Refusal.duplicate(position) }

  // 4. The register or its dates rule it out.
  instruction = T.accept(letter, register, desk_zone)

  // 5. Another copy of its delivery counts. Check 3 misses that one if it was in an earlier export,
  //    or if neither text is the start of the other, as when lines are gone from the middle.
  //    Checks 1 and 2 miss it if it has other payments.
  delivery = Delivery.of_letter(letter)
  if history.delivered.has(delivery) { fail Refusal.changed_copy(T.kind) }
  if @delivered.get(delivery) is some(position) { fail Refusal.duplicate(position) }

  // A stop's Effective line counts even if that copy was refused, since one without it would stop
  // more than the owner asked.
  if letter.form.day() is none and @dated_stops.get(delivery) is some(position) {
    fail Refusal.duplicate(position)
  }

  // 6. It's a reply that only repeats what has been accepted (replies.stet).
  if history.quotable.is_quoted_by(letter) or @quotable.is_quoted_by(letter) {
    fail Refusal.quoted(T.kind)
  }

  // 7. The caller may still refuse it, if there's nothing left for it to take free or to stop.
  :new(instruction)
}

pub fn Answers.accept(edit self, letter: Letter<T.Form>, take verdict: Verdict<T>) {
  proved require @are_indexed() and not @positions.has(Identity.of_letter(letter))
  proved require if verdict is :new(instruction) {
    has_keys_of(instruction, letter) and not @delivered.has(Delivery.of_letter(letter))
  }

  claim @are_indexed()

  @positions.put(Identity.of_letter(letter), letter.heading.position)
  :new(instruction) = take verdict else return
  @delivered.put(Delivery.of_letter(letter), letter.heading.position)
  @quotable.add(instruction)
  @added.push(instruction)
}

pub fn Answers.refuse(edit self, letter: Letter<T.Form>, take refusal: Refusal) {
  @refused.push(Refused { heading: letter.heading, refusal })
  if T.kind is :stop and letter.form.day() is not none {
    @dated_stops.put(Delivery.of_letter(letter), letter.heading.position)
  }
}

// The terms that the claims use.

// The indexes have just what was accepted. Of two with one Identity, only one can be found or
// quoted.
pub spec fn History.is_indexed(self) -> Bool {
  (every identity, at in @known { at < @accepted.size and @accepted[at].identity() == identity })
    and (every each in @accepted { @known.has(each.identity()) })
    and (every delivery: Delivery {
      @delivered.has(delivery) == any each in @accepted { each.delivery() == delivery }
    })
    and every each: T { @quotable.has(each) == @has(each) }
}

pub spec fn History.has(self, each: T) -> Bool { @found(each.identity()) == each }

pub spec fn History.found(self, identity: Identity) -> T? {
  @accepted.get(try @known.get(identity))
}

// Nothing has been added twice, and the indexes have just what was added.
pub spec fn Answers.are_indexed(self) -> Bool {
  @added.all_distinct(each => each.identity())
    and @added.all_distinct(each => each.delivery())
    and (every each in @added {
      @positions.has(each.identity()) and @delivered.has(each.delivery())
    })
    and (every delivery, _ in @delivered {
      any each in @added { each.delivery() == delivery }
    })
    and every each: T { @quotable.has(each) == @added.has(each) }
}

// Each message that has been accepted is either known or added.
pub spec fn Answers.are_known_or_added(self, history: History<T>) -> Bool {
  every identity, _ in @positions {
    history.known.has(identity) or any each in @added { each.identity() == identity }
  }
}

spec fn has_keys_of<T: Instruction>(instruction: T, letter: Letter<T.Form>) -> Bool {
  instruction.identity() == Identity.of_letter(letter)
    and instruction.delivery() == Delivery.of_letter(letter)
}

spec fn History.has_reported(self, letter: Letter<T.Form>) -> Bool {
  @found(Identity.of_letter(letter)) is some(was)
    and was.receipt() == letter.received_at
    and not was.has_other_day_in(letter.form)
}

// Whether the letter is neither a cut copy, nor a copy of or a reply to what has been accepted.
spec fn Answers.is_original(self, letter: Letter<T.Form>, history: History<T>) -> Bool {
  letter.cut_from is none
    and not history.known.has(Identity.of_letter(letter))
    and not history.delivered.has(Delivery.of_letter(letter))
    and not @delivered.has(Delivery.of_letter(letter))
    and not (letter.form.day() is none and @dated_stops.has(Delivery.of_letter(letter)))
    and not (any each: T { history.quotable.has(each) and quotes(letter, each) })
    and not any each: T { @quotable.has(each) and quotes(letter, each) }
}

spec fn Answers.is_right_verdict(
  self,
  verdict: Verdict<T>,
  letter: Letter<T.Form>,
  history: History<T>,
  register: Register,
  desk_zone: Zone,
) -> Bool {
  not @positions.has(Identity.of_letter(letter)) and match verdict {
    :already_reported => history.has_reported(letter)
    :new(instruction) => @is_original(letter, history)
      and T.can_accept(letter, register, desk_zone)
      and instruction.is_made_from(letter, register, desk_zone)
  }
}

spec fn Answers.may_refuse(
  self,
  letter: Letter<T.Form>,
  history: History<T>,
  register: Register,
  desk_zone: Zone,
) -> Bool {
  @positions.has(Identity.of_letter(letter))
    or not (history.has_reported(letter)
      or (@is_original(letter, history) and T.can_accept(letter, register, desk_zone)))
}
