import ./endings { Question }
import ./exchange { answer }
import ./finale { compose_finale }
import ./helpers { degrees_of, even_notes, random_duet, timed_notes }
import ./phrase { Length }
import ./scale { Key }

test "a longer note is wider, and each starts where the last one ends" {
  marks = engrave_call(timed_notes([0, 4, 2], [100, 350, 2000])).marks
  expect marks.map(mark => mark.left.to_fixed(1)) == ["1.5", "5.5", "13.5"]
  expect marks.map(mark => mark.width.to_fixed(1)) == ["4.0", "8.0", "16.8"]
}

test "brackets span their own notes, and clear the highest" {
  sheet = engrave(answer(even_notes([7, 0, 2, 1, 5, 3, 5, 4, 4]), 0, :up_to_sol))
  spanned = sheet.brackets.map(bracket => {
    under = sheet.marks.filter(mark => 0.0 < mark.left + 0.1 - bracket.left < bracket.width)
    under.map(mark => mark.degree)
  })

  expect spanned == [[0, 2, 1], [3, 5, 4], [2, 4, 3], [1, 3, 2], [0, 2, 1], [-1, 0]]
  expect sheet.brackets.map(bracket => bracket.top) == [2, 5, 4, 3, 2, 0]
}

test "any call and its reply stay on their own sides" (
  keys: List<(Key, Length)>,
  last: Key,
  round: u8,
  question: Question,
) {
  call = keys.map(((degree, length)) => Note { degree, length }) + even_notes([last])
  for i, mark in engrave(answer(call, round, question)).marks {
    (from, to) = if i < call.size { (0.0, bar_line) } else { (bar_line, 100.0) }
    expect from < mark.left < mark.left + mark.width < to
  }
}

// This reads the sheet as a player would, by what lies under each bracket.
test "each echo's bracket holds the borrowed notes, as far down as it says" (
  keys: List<(Key, Length)>,
  last: Key,
  round: u8,
  question: Question,
) {
  call = keys.map(((degree, length)) => Note { degree, length }) + even_notes([last])
  exchange = answer(call, round, question)
  sheet = engrave(exchange)
  expect sheet.marks.map(mark => mark.degree) == degrees_of(call + exchange.reply)

  var borrowed = List<Int>(), bracketed = 0
  for bracket in sheet.brackets {
    under =
      sheet.marks.filter(mark => 0.0 < mark.left + mark.width / 2.0 - bracket.left < bracket.width)
    degrees = under.map(mark => mark.degree)
    expect under.all(mark => mark.role == bracket.role) and degrees.max() == bracket.top
    bracketed += under.size
    if bracket.role == :borrowed { borrowed = degrees }
    if bracket.role == :echo {
      drop = borrowed[0] - degrees[0]
      expect degrees == borrowed.map(degree => degree - drop)
      expect bracket.label.starts_with("{drop} step") and bracket.short_label == "↓{drop}"
    }
  }

  expect bracketed == sheet.marks.count(mark => mark.role != :plain)
  expect sheet.marks[call.size..].all(mark => mark.role is :echo | :ending)
}

test "a credit is marked under just the notes that earned it, whatever he borrows" {
  (credit, size) = each((Credit.question, 3), (Credit.theme(0, 5), 5))
  sheet = engrave(answer(even_notes([2, 3, 4, 7, 6, 7, 6, 5]), 1, :up_to_sol, credit: credit))
  underline = sheet.underline else panic("the credit is marked")
  expect underline.size == size and underline.left == sheet.marks[0].left
  expect (underline.left + underline.width - sheet.marks[size].left).abs() < 0.001
}

test "each half of a finale's pair is on its own side, under its own bracket" (seed: u32) {
  for pair in compose_finale(random_duet(seed).rounds) {
    sheet = engrave_pair(pair)
    expect sheet.marks.map(mark => mark.degree) == degrees_of(pair.call + pair.reply)
    for i, mark in sheet.marks {
      (side, from, to) = if i < pair.call.size { (0, 0.0, bar_line) } else { (1, bar_line, 100.0) }
      bracket = sheet.brackets[side]
      expect from < bracket.left <= mark.left < bracket.left + bracket.width < to
    }
  }
}
