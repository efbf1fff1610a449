// A melody's notes and rests in the order that they're played, for the chart, the sheet and the
// sound.
import ../../share/melody { Melody, Span }
import ./chart_layout { Placed }

// A note or a rest, or the part of one that's in some bar or line. It's a rest if it has no note.
pub data Piece { key start: Int, length: Int, note: Placed? }

pub fn Piece.end(self) -> Int { @start + @length }

// Whether its note was struck earlier, and is only ringing on.
pub fn Piece.is_held(self) -> Bool { @note is some(note) and note.start < @start }

pub fn pieces(notes: [Placed], typed: Melody) -> List<Piece> {
  struck = notes.map(note => Piece { start: note.start, length: note.length, note })
  silent = typed.rests.map(rest => Piece { start: rest.start, length: rest.length, note: none })
  (struck + silent).sorted_by(piece => piece.start)
}

// Cuts off whatever is outside the span.
pub fn within(whole: [Piece], span: Span) -> List<Piece> {
  whole.filter(piece => piece.start < span.end and span.start < piece.end()).map(piece => {
    start = max(piece.start, span.start)
    Piece { ..piece, start, length: min(piece.end(), span.end) - start }
  })
}
