// A pronunciation is a list of sounds, such as HH AE1 P IY0. Each sound that has a stress digit is
// the vowel of one syllable.

pub table Stress | digit: Str {
  unstressed     | "0"
  primary        | "1"
  secondary      | "2"
}

pub data Sound { name: Text, stress: Stress? }
pub data Pronunciation { sounds: List<Sound> }

pub type SoundError = malformed(Text) | vowel_without_stress(Text) | no_syllables

pub fn SoundError.message(self) -> Text {
  match self {
    :malformed(sound) => "{sound} isn't a sound: expected letters, then 0, 1 or 2 if it's a vowel"
    :vowel_without_stress(vowel) => "the vowel {vowel} needs a stress digit: 0, 1 or 2"
    :no_syllables => "none of the sounds has a stress digit"
  }
}

// Sounds may come from any alphabet. ARPAbet's are listed only to catch a forgotten digit, which
// would drop a syllable from the word.
const arpabet_vowels: List<Text> =
  "AA AE AH AO AW AY EH ER EY IH IY OW OY UH UW".words().map(name => "{name}")

const arpabet_consonants: List<Text> =
  "B CH D DH F G HH JH K L M N NG P R S SH T TH V W Y Z ZH".words().map(name => "{name}")

fn parse_sound(field: Str) -> Sound {
  stress = Stress.all.first_where(each => field.ends_with(each.digit))
  name = (if stress is some(found) { field.trim_suffix(found.digit) } else { field }).upper_ascii()
  if name.is_empty() or name.bytes.any(byte => byte.is_digit()) { fail SoundError.malformed(field) }

  if stress is none and arpabet_vowels.has(name) { fail SoundError.vowel_without_stress(name) }

  Sound { name, stress }
}

// Reads one sound from each field.
pub fn parse(fields: [Str]) -> Pronunciation {
  sounds = fields.map(field => parse_sound(field))

  // A few words, such as "hmm", really have no vowel.
  if sounds.all(sound => sound.stress is none and arpabet_consonants.has(sound.name)) {
    return Pronunciation { sounds }
  }

  if sounds.all(sound => sound.stress is none) { fail SoundError.no_syllables }

  Pronunciation { sounds }
}

pub fn Pronunciation.text(self) -> Text {
  @sounds.map(sound => "{sound.name}{sound.stress?.digit else ""}").join(" ")
}

// Returns the stress of each syllable.
pub fn Pronunciation.stresses(self) -> List<Stress> { @sounds.filter_map(sound => sound.stress) }
