// Lays out the score. Positions and widths are percentages of its width.
import ./exchange { Credit, Exchange }
import ./finale { Pair }
import ./phrase { Note }

// The call is on the left of the bar line and the reply on its right, as the figures stand.
pub const bar_line = 43.0
const margin = 1.5

// The echoes leave this much for the ending, so that its label fits on the narrowest phone.
const ending_room = 10.0

// Percent for each millisecond, when there's room.
const roomy_scale = 0.016

pub type Role = plain | motif | borrowed | echo | ending

pub data Mark { degree: Int, left: F64, width: F64, role: Role = :plain }

// `top` is the highest degree under the bracket. `short_label` is for when `label` won't fit.
pub data Bracket { role: Role, left: F64, width: F64, top: Int, label: Text, short_label: Text }

// Marks the first `size` notes of the call. It goes below home, where a call has no notes.
pub data Underline { size: Int, left: F64, width: F64, label: Text }

pub data Sheet { marks: List<Mark>, brackets: List<Bracket> = [], underline: Underline? = none }

// The highest degree on the player's side.
pub fn Sheet.call_top(self) -> Int {
  call = @marks.filter(mark => mark.left < bar_line)
  call.map(mark => mark.degree).max() else panic("a call has at least one note")
}

pub fn engrave_call(call: [Note]) -> Sheet { Sheet { marks: call_marks(call, roomy_scale) } }

// The notes from `start` up to `end` of an exchange, counting from the first of its call.
data Span { role: Role, start: Int, end: Int, label: Text, short_label: Text }

// What each bracket spans, from left to right.
fn spans_of(exchange: Exchange) -> List<Span> {
  spec motif = exchange.motif
  spec playings = motif.earlier.size + 1
  spec last = playings + exchange.echoes.size

  // There's one for each playing of the motif, of which he borrows the last.
  claim result.size == last + 1
  claim every n in 0..playings {
    result[n].start == motif.playing(n)
      and result[n].end == motif.playing(n) + motif.size
      and result[n].role == if n == playings - 1 { Role.borrowed } else { Role.motif }
  }

  // The rest cover the reply with no gap: one for each echo, and then one for the ending.
  claim every i, echo in exchange.echoes {
    span = result[playings + i]
    span.role == :echo
      and span.start == exchange.call.size + echo.start
      and span.end == span.start + motif.size
      and span.end == result[playings + i + 1].start
  }

  claim result[last].role == :ending and result[last].end == exchange.note_count()

  // No bracket is empty or runs off the notes, and no note is under two.
  claim every span in result { 0 <= span.start < span.end <= exchange.note_count() }

  claim every i in 1..result.size { result[i - 1].end <= result[i].start }

  size = exchange.motif.size
  earlier = exchange.motif.earlier.map(start => Span {
    role: :motif,
    start,
    end: start + size,
    label: "your motif",
    short_label: "",
  })

  borrowed = Span {
    role: :borrowed,
    start: exchange.motif.start,
    end: exchange.motif.start + size,
    label: "borrowed",
    short_label: "borrowed",
  }

  echoes = exchange.echoes.map(echo => echo_span(exchange.call.size + echo.start, size, echo.drop))
  ending = Span {
    role: :ending,
    start: exchange.call.size + exchange.ending_start,
    end: exchange.note_count(),
    label: if exchange.was_settled() { "new question" } else { "way home" },
    short_label: if exchange.was_settled() { "ask" } else { "home" },
  }

  earlier + [borrowed] + echoes + [ending]
}

fn echo_span(start: Int, size: Int, drop: Int) -> Span {
  Span {
    role: :echo,
    start,
    end: start + size,
    label: drop.with_noun("step", "steps") + " lower",
    short_label: "↓{drop}",
  }
}

// A pair of the finale has the paper to itself, so it's drawn larger.
pub fn engrave_pair(pair: Pair) -> Sheet {
  scale = scale_to_fit(pair.call, bar_line, 2.0 * roomy_scale)
  var sheet = Sheet {
    marks: lay_out(pair.call, 0.0, scale)
      + lay_out(pair.reply, bar_line, scale_to_fit(pair.reply, 100.0 - bar_line, scale)),
  }

  size = pair.call.size
  name = "exchange {pair.first + 1}"
  sheet.bracket(Span { role: :borrowed, start: 0, end: size, label: name, short_label: name })
  sheet.bracket(echo_span(size, size, pair.drop))
  sheet
}

pub fn engrave(exchange: Exchange) -> Sheet {
  // The two sides share a scale if they can, so that an echo looks just like its motif.
  scale = reply_scale(exchange)
  var sheet = Sheet {
    marks: call_marks(exchange.call, scale) + lay_out(exchange.reply, bar_line, scale),
  }

  for span in spans_of(exchange) { sheet.bracket(span) }
  if exchange.credit is some(credit) { sheet.underline = underline_for(credit, sheet.marks) }
  sheet
}

fn underline_for(credit: Credit, marks: [Mark]) -> Underline {
  size = credit.size()
  label: Text = match credit {
    :question => "his question"
    :theme(first, _) => "theme from exchange {first + 1}"
  }

  Underline { size, left: marks[0].left, width: marks[..size].sum(mark => mark.width), label }
}

fn Sheet.bracket(edit self, take span: Span) {
  Span { role, start, end, label, short_label } = take span
  var top = @marks[start].degree
  for i in start..end {
    @marks[i].role = role
    top = max(top, @marks[i].degree)
  }

  left = @marks[start].left
  last = @marks[end - 1]
  @brackets.push(Bracket {
    role,
    left,
    width: last.left + last.width - left,
    top,
    label,
    short_label,
  })
}

fn call_marks(call: [Note], largest_scale: F64) -> List<Mark> {
  lay_out(call, 0.0, scale_to_fit(call, bar_line, largest_scale))
}

fn reply_scale(exchange: Exchange) -> F64 {
  width = 100.0 - bar_line
  echoes = exchange.reply[..exchange.ending_start]
  scale_to_fit(exchange.reply, width, scale_to_fit(echoes, width - ending_room, roomy_scale))
}

fn scale_to_fit(notes: [Note], width: F64, largest: F64) -> F64 {
  min(largest, (width - 2.0 * margin) / F64(notes.sum(room_for)))
}

fn lay_out(notes: [Note], from: F64, scale: F64) -> List<Mark> {
  var marks = List<Mark>(), left = from + margin
  for note in notes {
    width = F64(room_for(note)) * scale
    marks.push(Mark { degree: note.degree, left, width })
    left += width
  }

  marks
}

// As in print, a quick note gets more than its share of room, and a very long one less.
fn room_for(note: Note) -> Int { 150 + min(Int(note.length), 900) }
