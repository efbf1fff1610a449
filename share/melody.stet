// A melody as its family typed it. Times are in ticks from its beginning.
import ./pitch { Pitch }
import ./rhythm { Length }

pub const max_notes = 300
pub const max_rests = 300

pub data Note { pitch: Pitch, start: Int, length: Length }
pub data Rest { start: Int, length: Length }

pub type Notes = List<Note> where 1 <= it.size <= max_notes
pub type Rests = List<Rest> where it.size <= max_rests

// The rests are kept apart, since they have no note numbers and make no difference to the fit.
pub data Melody {
  notes: Notes,
  rests: Rests,
  bar_ends: List<Int>,  // It's empty if the beats in a bar weren't given.
  length: Int,
}

// A stretch of time, which doesn't include its end.
pub data Span { key start: Int, end: Int }

pub fn Span.length(self) -> Int { @end - @start }

pub fn Melody.bars(self) -> List<Span> {
  List.filled_by(@bar_ends.size, i => Span {
    start: if i == 0 { 0 } else { @bar_ends[i - 1] },
    end: @bar_ends[i],
  })
}

// Bars are numbered from 1.
pub fn Melody.bar_at(self, time: Int) -> Int { 1 + @bar_ends.count(end => end <= time) }
