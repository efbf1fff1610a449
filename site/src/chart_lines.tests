import ../../share/arrangement { Arrangement }
import ../../share/notation
import ../../share/rhythm { BeatsInBar, Ending }
import ./chart_layout

fn pieces_of(typed: Melody) -> List<Piece> {
  timeline.pieces(chart_layout.place(Arrangement { melody: typed, shift: 0 }, Set()), typed)
}

fn beats_by_line(text: Str, room: Int, beats_in_bar: BeatsInBar? = none) -> List<Text> {
  typed = notation.read(text, beats_in_bar)
  wrap(pieces_of(typed), typed, room * beat).map(line => rhythm.in_beats(line.length()))
}

test "a long melody wraps onto even lines" {
  expect beats_by_line("C ".repeat(50), 48) == ["25", "25"]
  expect beats_by_line("C ".repeat(50), 50) == ["50"]
}

test "a line ends at a bar line if it can, and a long bar or note is split" {
  expect beats_by_line("C | " + "C D E | ".repeat(4), 8, beats_in_bar: 3) == ["7", "6"]
  expect beats_by_line("C D E F G A | C D E F G A", 5, beats_in_bar: 6) == ["3", "3", "3", "3"]
  expect beats_by_line("C/4 D - - - - - - - - - - -", 5) == ["¼", "5", "5", "2"]
}

test "the part of a note that's held over a bar line counts as the shortest" {
  typed = notation.read("C D | -/4 E/2. F", 2)
  expect shortest(pieces_of(typed), typed) == 3
}

type Holds = Int where 0 <= it <= 9
type Room = Int where 16 <= it <= 71

test "wrapping strikes each note once, on time, and leaves no gap or sliver" (
  written: List<(Bool, Ending, Holds)>,
  room: Room,
) {
  words = written[..min(written.size, 299)].map(((is_rest, ending, holds)) => {
    "{if is_rest { "R" } else { "C" }}{ending.text}" + " -{ending.text}".repeat(holds)
  })

  // Any bars will do here, so these are cut without regard to the notes.
  var typed = notation.read("{words.join(" ")} D")
  if each(false, true) {
    typed.bar_ends = List.filled_by(typed.length.ceil_div(36), i => min(36 * i + 36, typed.length))
  }

  whole = pieces_of(typed)
  least = shortest(whole, typed)
  lines = wrap(whole, typed, room * least)
  drawn = lines.flat_map(line => timeline.within(whole, line))
  expect lines.all(line => line.length() <= room * least) and drawn.all(it => it.length >= least)
  expect drawn.sum(it => it.length) == typed.length
  for i, piece in drawn {
    expect piece.start == if i == 0 { 0 } else { drawn[i - 1].end() }
  }

  expect drawn.filter(it => it.note is not none and not it.is_held()).map(it => it.start)
    == typed.notes.map(it => it.start)
}

test "numbers that would touch go in other rows" {
  line = pieces_of(notation.read("C/4 ".repeat(102)))
  rows = number_rows(line, pixels_per_tick: 4.0)
  expect [0, 1, 2, 8].map(position => rows.get(position)) == [0, 0, 0, 0]
  expect [9, 10, 11, 12].map(position => rows.get(position)) == [1, 0, 1, 0]
  expect [99, 100, 101].map(position => rows.get(position)) == [1, 0, 2]
}
