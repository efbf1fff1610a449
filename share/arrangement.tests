import ./fitting { tower }
import ./notation

const bells = tower("C4 D4 E4 F4 G4")

// No shift fits this, so it stays where it is and lacks its two C♯s. The first becomes a D.
fn half_replaced() -> Arrangement {
  var arranged = Arrangement(notation.read("C4 C#4 D4 E4 G4 C#4 C4 E4"), bells)
  arranged.replacements[1] = 62
  arranged
}

test "every note moves by the same amount" {
  arranged = Arrangement(notation.read("D4 E4 F#4 A4"), bells)
  expect arranged.shift == -2 and arranged.struck() == [60, 62, 64, 67]
  expect arranged.is_playable_on(bells)
}

test "it's playable only once every missing note has a real bell" {
  var arranged = half_replaced()
  expect arranged.struck() == [60, 62, 62, 64, 67, 61, 60, 64]
  expect arranged.unplayable_count(bells) == 1 and not arranged.is_playable_on(bells)
  arranged.replacements[5] = 63
  expect not arranged.is_playable_on(bells)
  arranged.replacements[5] = 60
  expect arranged.is_playable_on(bells)
}

test "it isn't fitted with a worse shift, or a replacement that's needless or unplayable" {
  var arranged = half_replaced()
  expect arranged.is_fitted_to(bells)
  expect not Arrangement { melody: arranged.melody, shift: 1 }.is_fitted_to(bells)
  (position, bell) = each((0, 62), (8, 62), (-1, 62), (5, 63))
  arranged.replacements[position] = bell
  expect not arranged.is_fitted_to(bells)
}

fn kept_count(melody: Str, new_bells: Str) -> Int {
  half_replaced().refitted(notation.read(melody), tower(new_bells)).replacements.size
}

test "a replacement outlasts a change that doesn't touch it" {
  expect kept_count("C4 C#4 - D4 E4 G4 F4 C4 E4", "C4 D4 E4 F4 G4") == 1
  expect kept_count("C4 C#4 D4 E4 G4 C#4 C4 E4", "C4 D4 E4 G4 C7") == 1
}

test "a replacement goes when its note, its bell, the shift or the need for it does" {
  expect kept_count("C4 Eb4 D4 E4 G4 F4 C4 E4 G4", "C4 D4 E4 F4 G4") == 0
  expect kept_count("C4", "C4 D4 E4 F4 G4") == 0
  expect kept_count("C4 C#4 D4 E4 G4 C#4 C4 E4", "C4 E4 G4") == 0
  expect kept_count("C4 C#4 D4 E4 G4 C#4 C4 E4", "C4 C#4 D4 E4 G4") == 0
  expect kept_count("C4 C#4 D4 E4 G4 C#4 C4 E4", "D4 C5 D5 E5 G5") == 0
}
