// How fast the tower can ring, and the tempo that this leaves a melody.
import ./melody { Note }
import ./rhythm { Tempo, beat }

// In strikes a minute. A form shows the message that follows the `where`.
pub type Limit = Int
  where 120 <= it <= 1_440,
    "Enter from 120 to 1,440 strikes a minute, as a whole number, or leave it blank."

// The tempo to slow these notes to, or none if they can go at the one that was typed.
pub fn slowed_tempo(notes: [Note], typed: Tempo, limit: Limit?) -> Tempo? {
  allowed = (try limit) * (try shortest_gap(notes)) / beat

  // No gap is under a quarter of a beat, so the lowest limit still allows the lowest tempo.
  if allowed < typed { Tempo(allowed) } else { none }
}

// In ticks from one strike to the next, so it counts the rests between them.
fn shortest_gap(notes: [Note]) -> Int? {
  var shortest: Int? = none
  for i in 1..notes.size {
    gap = notes[i].start - notes[i - 1].start
    shortest = min(gap, shortest else gap)
  }

  shortest
}
