// Works out when each note and rest begins, and where the bars end, from the signs that were typed.
import ./melody { Melody, Note, Notes, Rest, Rests, max_notes, max_rests }
import ./notation { Mistake }
import ./pitch { Pitch }
import ./rhythm { BeatsInBar, Length, beat, max_beats }

pub type Sign = note(Pitch, Length) | rest(Length) | dash(Length) | bar_line

fn Sign.length(self) -> Int {
  match self {
    :note(_, length) | :rest(length) | :dash(length) => length
    :bar_line => 0
  }
}

pub fn melody_of(signs: [Sign], beats_in_bar: BeatsInBar?) -> Melody {
  // Each note that's typed is there once, and begins when all that's typed before it has ended.
  claim if succeeds {
    has_typed_notes(result.notes, signs) and result.length == time_of(signs)
  }

  // This is the harm: a bell strikes during a rest, or while another note is being held.
  claim if succeeds { are_apart(result.notes, result.rests) }

  claim if succeeds { has_right_bars(result, beats_in_bar) }
  claim if succeeds and beats_in_bar is not none { ends_at_bar_lines(result.bar_ends, signs) }

  var notes = List<Note>(), rests = List<Rest>(), now = 0, is_resting = false
  for done, sign in signs {
    invariant now == time_of(signs[..done]) and has_typed_notes(notes, signs[..done])
    invariant are_apart(notes, rests)
    invariant every note in notes { note.start + note.length <= now }
    invariant every rest in rests { rest.start + rest.length <= now }
    invariant if is_resting {
      rests.size > 0 and rests[rests.size - 1].start + rests[rests.size - 1].length == now
    }

    invariant if not is_resting and notes.size > 0 {
      notes[notes.size - 1].start + notes[notes.size - 1].length == now
    }

    match sign {
      :note(pitch, length) => {
        notes.push(Note { pitch, start: now, length })
        is_resting = false
      }
      :rest(length) => {
        rests.push(Rest { start: now, length })
        is_resting = true
      }
      :dash(length) if is_resting => hold(edit rests[rests.size - 1].length, length, "rest")
      :dash(length) if not notes.is_empty() =>
        hold(edit notes[notes.size - 1].length, length, "note")
      :dash(_) => fail Mistake {
        message: "A dash holds the note or rest before it, so begin with one of those.",
      }
      :bar_line => {}
    }

    now += sign.length()
  }

  if notes.is_empty() {
    fail Mistake {
      message: if rests.is_empty() {
        "Type the melody as note names, such as C4 E4 G4."
      } else {
        "A melody needs a note, and this has only rests."
      },
    }
  }

  typed = Melody {
    notes: Notes.of(notes) else fail too_many(notes.size, max_notes, "notes"),
    rests: Rests.of(rests) else fail too_many(rests.size, max_rests, "rests"),
    bar_ends: if beats_in_bar is none { [] } else { bar_ends(signs) },
    length: now,
  }

  if beats_in_bar is some(beats) { check_bars(typed, beats) }
  typed
}

// A bar line only ends a bar that has some beats in it.
fn bar_ends(signs: [Sign]) -> List<Int> {
  claim ends_at_bar_lines(result, signs)
  claim (result.last() else 0) == time_of(signs)
  claim every i, end in result {
    end > if i == 0 { 0 } else { result[i - 1] }
  }

  var ends = List<Int>(), now = 0
  for done, sign in signs {
    invariant now == time_of(signs[..done]) and 0 <= (ends.last() else 0) <= now
    invariant every i in 0..done {
      if signs[i] is :bar_line and time_of(signs[..i]) > 0 { ends.has(time_of(signs[..i])) }
    }

    now += sign.length()
    if sign is :bar_line and now > (ends.last() else 0) { ends.push(now) }
  }

  if now > (ends.last() else 0) { ends.push(now) }
  ends
}

fn check_bars(typed: Melody, beats: BeatsInBar) {
  claim if has_right_bars(typed, beats) { succeeds }
  claim if succeeds {
    every i in 0..typed.bar_ends.size { is_right_size(typed.bar_ends, i, beats) }
  }

  bars = typed.bars()
  for i, bar in bars {
    invariant every done in 0..i { is_right_size(typed.bar_ends, done, beats) }

    may_be_short = i == 0 or i == bars.size - 1
    if bar.length() > beats * beat or (bar.length() < beats * beat and not may_be_short) {
      wanted = if may_be_short { "can have up to" } else { "should have" }
      fail Mistake {
        message: "Bar {i + 1} has {rhythm.in_words(bar.length())}, but {wanted} {beats}.",
      }
    }
  }
}

fn hold(edit length: Length, more: Length, what: Str) {
  length = Length.of(Int(length) + more)
    else fail Mistake { message: "A {what} can be held for up to {max_beats} beats." }
}

fn too_many(count: Int, most: Int, what: Str) -> Mistake {
  Mistake { message: "A melody can have up to {most} {what}, and this has {count}." }
}

// ## The rules of rhythm, for the claims

// This doesn't call Sign.length, or a slip there would change the rule too.
spec fn time_of(signs: [Sign]) -> Int {
  signs.sum(sign => match sign {
    :note(_, length) | :rest(length) | :dash(length) => Int(length)
    :bar_line => 0
  })
}

spec fn notes_in(signs: [Sign]) -> Int { signs.count(sign => sign is :note(_, _)) }

spec fn has_typed_notes(notes: [Note], signs: [Sign]) -> Bool {
  notes.size == notes_in(signs) and every i, sign in signs {
    if sign is :note(pitch, _) {
      notes.get(notes_in(signs[..i])) is some(note)
        and note.pitch == pitch
        and note.start == time_of(signs[..i])
    }
  }
}

spec fn ends_at_bar_lines(ends: [Int], signs: [Sign]) -> Bool {
  (every end in ends {
    end == time_of(signs)
      or any i, sign in signs { sign is :bar_line and end == time_of(signs[..i]) }
  })
    and every i, sign in signs {
      if sign is :bar_line and time_of(signs[..i]) > 0 { ends.has(time_of(signs[..i])) }
    }
}

// The bars cover the whole melody. None is empty or too long, and only the first and last are
// short.
pub spec fn has_right_bars(typed: Melody, beats_in_bar: BeatsInBar?) -> Bool {
  ends = typed.bar_ends
  beats = beats_in_bar else return ends.is_empty()
  ends.last() == typed.length
    and every i in 0..ends.size { bar_length(ends, i) > 0 and is_right_size(ends, i, beats) }
}

spec fn bar_length(ends: [Int], i: Int) -> Int {
  require 0 <= i < ends.size

  ends[i] - if i == 0 { 0 } else { ends[i - 1] }
}

spec fn is_right_size(ends: [Int], i: Int, beats: Int) -> Bool {
  require 0 <= i < ends.size

  if i == 0 or i == ends.size - 1 {
    bar_length(ends, i) <= beats * 12
  } else {
    bar_length(ends, i) == beats * 12
  }
}

spec fn are_apart(notes: [Note], rests: [Rest]) -> Bool {
  every i, note in notes {
    (every j in (i + 1)..notes.size { note.start + note.length <= notes[j].start })
      and every rest in rests {
        note.start + note.length <= rest.start or rest.start + rest.length <= note.start
      }
  }
}
