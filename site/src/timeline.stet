// A melody's notes and rests in the order that they're played, for the sheet and the sound.
import ../../share/melody { Melody }
import ./chart_layout { Placed }

// It's a rest if it has no note.
pub data Piece { key start: Int, length: Int, note: Placed? }

pub fn pieces(notes: [Placed], typed: Melody) -> List<Piece> {
  struck = notes.map(note => Piece { start: note.start, length: note.length, note })
  silent = typed.rests.map(rest => Piece { start: rest.start, length: rest.length, note: none })
  (struck + silent).sorted_by(piece => piece.start)
}
