// Few values, so that messages often share them.
data Drawn { is_later: Bool, has_id: Bool, is_from_ann: Bool, letters: [Bool?; 3] }

fn Drawn.body(self, position: Int) -> Body {
  Body {
    position,
    received_at: Moment.epoch() + if @is_later { 1s } else { 0s },
    message_id: if @has_id { :given("a") } else { :absent },
    sender: if @is_from_ann { "ann" } else { "bob" },
    text: @letters.filter_map(letter => letter).map(is_a => u8(if is_a { 'a' } else { 'b' })),
  }
}

fn is_cut_from(cut: Body, fuller: Body) -> Bool {
  Body { ..cut, position: fuller.position, text: fuller.text } == fuller
    and fuller.text.starts_with(cut.text)
    and fuller.text != cut.text
}

test "the cut copies are just those that start a fuller message of their delivery" (
  drawn: [Drawn; 12],
) {
  bodies = List.filled_by(drawn.size, at => drawn[at].body(at))
  cut_from = find(bodies)
  for body in bodies {
    expect cut_from.has(body.position) == bodies.any(other => is_cut_from(body, other))
    if cut_from.get(body.position) is some(fuller) {
      expect is_cut_from(body, bodies[fuller]) and not cut_from.has(fuller)
    }
  }
}
