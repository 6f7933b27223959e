// A pronunciation is a list of sounds, such as HH AE1 P IY0. Each sound that has a stress digit is
// the vowel of one syllable.

pub table Stress | digit: Str {
  unstressed     | "0"
  primary        | "1"
  secondary      | "2"
}

pub type Sound { pub readonly name: Text, pub readonly stress: Stress? }
  // It's one of the 39, and has a stress just when it's a vowel.
  claim arpabet_vowels.has(@name) or arpabet_consonants.has(@name)
  claim (@stress is not none) == arpabet_vowels.has(@name)

pub data Pronunciation { sounds: List<Sound> } where sounds.size > 0

// A spec function needs a value even for a choice that's out of range.
pub spec fn placeholder() -> Pronunciation {
  Pronunciation { sounds: [Sound { name: "M", stress: none }] }
}

pub type SoundError = unknown(Text) | vowel_without_stress(Text) | consonant_with_stress(Text)

pub fn SoundError.message(self) -> Text {
  match self {
    :unknown(field) => "{field} isn't one of the CMU dictionary's 39 sounds:"
      + " a vowel ends in 0, 1 or 2, and an entry is for one word"
    :vowel_without_stress(vowel) => "the vowel {vowel} needs a stress digit: 0, 1 or 2"
    :consonant_with_stress(field) => "{field} is a consonant, so it takes no stress digit"
  }
}

// These are the CMU dictionary's 39 sounds.
const arpabet_vowels: List<Text> =
  "AA AE AH AO AW AY EH ER EY IH IY OW OY UH UW".words().map(name => "{name}")

const arpabet_consonants: List<Text> =
  "B CH D DH F G HH JH K L M N NG P R S SH T TH V W Y Z ZH".words().map(name => "{name}")

fn parse_sound(field: Str) -> Sound {
  stress = Stress.all.first_where(each => field.ends_with(each.digit))
  written = if stress is some(found) { field.trim_suffix(found.digit) } else { field }
  name = written.upper_ascii()
  is_vowel = arpabet_vowels.has(name)
  if not is_vowel and not arpabet_consonants.has(name) { fail SoundError.unknown(field) }
  if is_vowel and stress is none { fail SoundError.vowel_without_stress(field) }
  if not is_vowel and stress is not none { fail SoundError.consonant_with_stress(field) }

  Sound { name, stress }
}

// Reads one sound from each field.
pub fn parse(fields: [Str]) -> Pronunciation {
  require fields.size > 0

  Pronunciation { sounds: fields.map(field => parse_sound(field)) }
}

pub spec fn Pronunciation.spelled(self) -> [u8] {
  @sounds.map(sound => sound.name.bytes + (sound.stress?.digit else "").bytes).join(" ")
}

pub fn Pronunciation.text(self) -> Text {
  claim result == @spelled()

  @sounds.map(sound => "{sound.name}{sound.stress?.digit else ""}").join(" ")
}

// Returns the stress of each syllable.
pub fn Pronunciation.stresses(self) -> List<Stress> { @sounds.filter_map(sound => sound.stress) }
