// Lays out the score. Positions and widths are percentages of its width.
import ./exchange { Exchange }
import ./phrase { Note }

// The call is on the left of the bar line and the reply on its right, as the figures stand.
pub const bar_line = 43.0
const margin = 1.5

// The echoes leave this much for the ending, so that its label fits on the narrowest phone.
const ending_room = 10.0

// Percent for each millisecond, when there's room.
const roomy_scale = 0.016

pub type Role = plain | motif | borrowed | echo | ending

pub data Mark { degree: Int, left: F64, width: F64, role: Role = :plain }

// `top` is the highest degree under the bracket. `short_label` is for when `label` won't fit.
pub data Bracket { role: Role, left: F64, width: F64, top: Int, label: Text, short_label: Text }

pub data Sheet { marks: List<Mark>, brackets: List<Bracket> = [] }

// The highest degree on the player's side.
pub fn Sheet.call_top(self) -> Int {
  call = @marks.filter(mark => mark.left < bar_line)
  call.map(mark => mark.degree).max() else panic("a call has at least one note")
}

pub fn engrave_call(call: [Note]) -> Sheet { Sheet { marks: call_marks(call, roomy_scale) } }

pub fn engrave(exchange: Exchange) -> Sheet {
  // The two sides share a scale if they can, so that an echo looks just like its motif.
  scale = reply_scale(exchange)
  var sheet = Sheet {
    marks: call_marks(exchange.call, scale) + lay_out(exchange.reply, bar_line, scale),
  }

  size = exchange.motif.size
  for start in exchange.motif.earlier { sheet.bracket(:motif, start, size, "your motif", "") }
  sheet.bracket(:borrowed, exchange.motif.start, size, "borrowed", "borrowed")

  for echo in exchange.echoes {
    label = echo.drop.with_noun("step", "steps") + " lower"
    sheet.bracket(:echo, exchange.call.size + echo.start, size, label, "↓{echo.drop}")
  }

  ending = exchange.call.size + exchange.ending_start
  (long, short) = if exchange.was_settled() {
    ("new question", "ask")
  } else {
    ("way home", "home")
  }

  sheet.bracket(:ending, ending, sheet.marks.size - ending, long, short)
  sheet
}

fn Sheet.bracket(edit self, role: Role, start: Int, size: Int, label: Str, short_label: Str) {
  var top = @marks[start].degree
  for i in start..start + size {
    @marks[i].role = role
    top = max(top, @marks[i].degree)
  }

  left = @marks[start].left
  last = @marks[start + size - 1]
  @brackets.push(Bracket {
    role,
    left,
    width: last.left + last.width - left,
    top,
    label,
    short_label,
  })
}

fn call_marks(call: [Note], largest_scale: F64) -> List<Mark> {
  lay_out(call, 0.0, scale_to_fit(call, bar_line, largest_scale))
}

fn reply_scale(exchange: Exchange) -> F64 {
  width = 100.0 - bar_line
  echoes = exchange.reply[..exchange.ending_start]
  scale_to_fit(exchange.reply, width, scale_to_fit(echoes, width - ending_room, roomy_scale))
}

fn scale_to_fit(notes: [Note], width: F64, largest: F64) -> F64 {
  min(largest, (width - 2.0 * margin) / F64(notes.sum(room_for)))
}

fn lay_out(notes: [Note], from: F64, scale: F64) -> List<Mark> {
  var marks = List<Mark>(), left = from + margin
  for note in notes {
    width = F64(room_for(note)) * scale
    marks.push(Mark { degree: note.degree, left, width })
    left += width
  }

  marks
}

// As in print, a quick note gets more than its share of room, and a very long one less.
fn room_for(note: Note) -> Int { 150 + min(Int(note.length), 900) }
