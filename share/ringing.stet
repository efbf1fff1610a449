// How fast the tower can ring, and the tempo that this leaves a melody.
import ./melody { Note }
import ./rhythm { Tempo, beat }

// In strikes a minute. A form shows the message that follows the `where`.
pub type Limit = Int
  where 120 <= it <= 1_440,
    "Enter from 120 to 1,440 strikes a minute, as a whole number, or leave it blank."

// The tempo to slow these notes to, or none if they can go at the one that was typed.
pub fn slowed_tempo(notes: [Note], typed: Tempo, limit: Limit?) -> Tempo? {
  claim if limit is none or notes.size <= 1 { result is none }
  claim every gap: Int {
    if limit is some(strikes) and is_shortest_gap(gap, notes) {
      (result else typed) == min(typed, strikes * gap / 12)
    }
  }

  // These are the harms: a tune is hurried, it's too quick for the tower, or it drags for nothing.
  claim if result is some(slowed) { slowed < typed }
  claim can_ring(notes, result else typed, limit)
  claim if result is some(slowed) { not can_ring(notes, slowed + 1, limit) }

  allowed = (try limit) * (try shortest_gap(notes)) / beat

  // No gap is under a quarter of a beat, so the lowest limit still allows the lowest tempo.
  if allowed < typed { Tempo(allowed) } else { none }
}

// In ticks from one strike to the next, so it counts the rests between them.
fn shortest_gap(notes: [Note]) -> Int? {
  claim is_shortest_gap(result, notes)

  var shortest: Int? = none
  for i in 1..notes.size {
    gap = notes[i].start - notes[i - 1].start
    shortest = min(gap, shortest else gap)
  }

  shortest
}

// ## For the claims

spec fn is_shortest_gap(shortest: Int?, notes: [Note]) -> Bool {
  gap = shortest else return notes.size <= 1
  (every i in 1..notes.size { gap <= notes[i].start - notes[i - 1].start })
    and any i in 1..notes.size { gap == notes[i].start - notes[i - 1].start }
}

// A gap lasts `ticks / (12 * tempo)` of a minute, and a strike needs `1 / limit` of one.
pub spec fn can_ring(notes: [Note], tempo: Int, limit: Limit?) -> Bool {
  strikes = limit else return true
  every i in 1..notes.size {
    12 * tempo <= strikes * (notes[i].start - notes[i - 1].start)
  }
}
