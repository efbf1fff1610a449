// Wraps a long melody onto more lines, as printed music does, so that its shortest note stays in
// sight.
import ../../share/melody { Melody, Span }
import ../../share/rhythm { beat }
import ./timeline { Piece }

// The times at which a note, a rest or a bar ends, in order.
fn ends_of(whole: [Piece], typed: Melody) -> List<Int> {
  Set.of(whole.map(piece => piece.end()) + typed.bar_ends).keys().sorted()
}

// The least time from one note, rest or bar line to the next, up to a beat.
pub fn shortest(whole: [Piece], typed: Melody) -> Int {
  var least = beat, last = 0
  for end in ends_of(whole, typed) { (least, last) = (min(least, end - last), end) }
  least
}

// No line is longer than `room`. Each ends at a bar line if it can, and otherwise between two notes
// or rests, unless just one of those fills it.
pub fn wrap(whole: [Piece], typed: Melody, room: Int) -> List<Span> {
  require room >= shortest(whole, typed)

  (ends, least) = (ends_of(whole, typed), shortest(whole, typed))
  var lines = List<Span>(), start = 0
  while ends.first_where(end => end > start) is some(next) {
    bar_end = typed.bar_ends.first_where(end => end > start) else typed.length
    end = even_break(typed.bar_ends, start, typed.length, room)
      else even_break(ends, start, bar_end, room)
      else min(start + room, next - least)
    lines.push(Span { start, end })
    start = end
  }

  lines
}

// Shares the time until `goal` about evenly, so that the last line isn't left with a note or two.
fn even_break(breaks: [Int], start: Int, goal: Int, room: Int) -> Int? {
  share = (goal - start).ceil_div((goal - start).ceil_div(room))
  in_reach = breaks.filter(at => start < at <= start + room)
  in_reach.first_where(at => at >= start + share) else try in_reach.last()
}

const digit_width = 8.0

// The row for the number over each note that changes, by the note's position. A number that would
// touch its neighbor goes in another row.
pub fn number_rows(line: [Piece], pixels_per_tick: F64) -> Map<Int, Int> {
  var rows = Map<Int, Int>(), right_edges = List<F64>()
  for piece in line {
    note = piece.note else continue
    if note.fate is :kept or piece.is_held() { continue }
    middle = F64(piece.start) + F64(piece.length) / 2.0
    reach = (F64("{note.position + 1}".size) * digit_width + 4.0) / 2.0 / pixels_per_tick
    row = right_edges.find_where(edge => edge <= middle - reach) else right_edges.size
    if row == right_edges.size {
      right_edges.push(middle + reach)
    } else {
      right_edges[row] = middle + reach
    }

    rows[note.position] = row
  }

  rows
}
