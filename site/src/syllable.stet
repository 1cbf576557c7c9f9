// The sounds that a doodle can make, and the shape that its mouth takes for each.

pub type MouthShape = gape | round | grin | pucker | ajar

// A vowel has one row here, so a syllable has one mouth shape. Loops go through them in this order.
pub table Vowel | shape: MouthShape {
  ah            | :gape
  oh            | :round
  ee            | :grin
  oo            | :pucker
  eh            | :ajar
}

// Vowels that sound different never look the same.
claim every a: Vowel {
  every b: Vowel { a == b or a.shape != b.shape }
}

pub fn Vowel.next(self) -> Vowel {
  claim result != self

  Vowel.all[(Int(self) + 1) % Vowel.all.size]
}

pub type Consonant = p | t | k | b | d | m | s | sh | z

// What makes a syllable the same one, whatever tune it's said to.
pub data Sound { consonant: Consonant? = none, vowel: Vowel }

pub fn Sound.spelling(self) -> Text {
  consonant = @consonant else return @vowel.name
  consonant.name + @vowel.name
}

// How far up a voice's range a note is, in hundredths.
pub type Pitch = Int where 0 <= it <= 100

// The three notes that a syllable glides through.
pub data Tune { first: Pitch, middle: Pitch, last: Pitch }

// The parabola through the three notes, as `share` goes from 0 to 1.
pub fn Tune.pitch_at(self, share: F64) -> F64 {
  (first, middle, last) = (F64(@first), F64(@middle), F64(@last))
  first + (last - first) * share + (4.0 * middle - 2.0 * (first + last)) * share * (1.0 - share)
}

pub fn Tune.highest(self) -> Pitch {
  claim @first <= result and @middle <= result and @last <= result

  max(@first, max(@middle, @last))
}

pub fn Tune.lowest(self) -> Pitch {
  claim result <= @first and result <= @middle and result <= @last

  min(@first, min(@middle, @last))
}

// In milliseconds. The shortest has room for any consonant and then a vowel, and lasts for ten
// frames, so that its mouth shape can be seen.
pub const shortest = 170
pub const longest = 900
pub type Length = Int where shortest <= it <= longest

pub data Syllable { sound: Sound, tune: Tune, length: Length }

expect Sound { vowel: :oo }.spelling() == "oo"
expect Sound { consonant: :sh, vowel: :ah }.spelling() == "shah"
expect Vowel.all.map(vowel => vowel.next()) == [:oh, :ee, :oo, :eh, :ah]
