// A pronunciation is a list of sounds, such as HH AE1 P IY0. Each sound that has a stress digit is
// the vowel of one syllable.
import unicode

pub table Stress | digit: Str {
  unstressed     | "0"
  primary        | "1"
  secondary      | "2"
}

pub type Sound { pub readonly name: Text, pub readonly stress: Stress? }
  // It's one of the 39, and has a stress just when it's a vowel.
  claim arpabet_vowels.has(@name) or arpabet_consonants.has(@name)
  claim (@stress is not none) == arpabet_vowels.has(@name)

pub data Pronunciation { sounds: List<Sound> } where sounds.size > 0

// A spec function needs a value even for a choice that's out of range.
pub spec fn placeholder() -> Pronunciation {
  Pronunciation { sounds: [Sound { name: "M", stress: none }] }
}

pub type SoundError =
  | malformed(Text)
  | vowel_without_stress(Text)
  | not_a_consonant(Text)
  | second_word(Text)
  | stray_mark(Text)
  | mixed_case
  | no_syllables

pub fn SoundError.message(self) -> Text {
  match self {
    :malformed(sound) => "{sound} isn't a sound: expected letters, then 0, 1 or 2 if it's a vowel"
    :vowel_without_stress(vowel) => "the vowel {vowel} needs a stress digit: 0, 1 or 2"
    :not_a_consonant(sound) =>
      "{sound} isn't a consonant: a vowel ends in 0, 1 or 2, and an entry is for one word"
    :second_word(field) => "{field} looks like a second word, since the sounds are in capitals"
    :stray_mark(sound) => "{sound} has a stray mark, since the sounds are otherwise ARPAbet"
    :mixed_case => "the sounds mix capitals and small letters, but case can't tell sounds apart"
    :no_syllables => "none of the sounds has a stress digit"
  }
}

// Sounds may come from any alphabet. ARPAbet's are listed only to catch slips, which would give a
// word the wrong number of syllables.
const arpabet_vowels: List<Text> =
  "AA AE AH AO AW AY EH ER EY IH IY OW OY UH UW".words().map(name => "{name}")

const arpabet_consonants: List<Text> =
  "B CH D DH F G HH JH K L M N NG P R S SH T TH V W Y Z ZH".words().map(name => "{name}")

const stress_digits = ascii_set("012")

fn parse_sound(field: Str) -> Sound {
  stress = Stress.all.first_where(each => field.ends_with(each.digit))
  written = if stress is some(found) { field.trim_suffix(found.digit) } else { field }
  name = unicode.nfd(written).upper_ascii()
  if name.is_empty() or name.bytes.any(byte => byte.is_digit()) { fail SoundError.malformed(field) }

  if stress is none and arpabet_vowels.has(name) { fail SoundError.vowel_without_stress(name) }

  Sound { name, stress }
}

// In any alphabet, these letters mean a vowel that has lost its digit, as in AHO for AH0, or a word
// that isn't a sound at all. A Y is a consonant only at the start.
fn has_vowel_letter(name: Str) -> Bool {
  name.bytes.any(byte => byte is 'A' | 'E' | 'I' | 'O' | 'U') or name.bytes[1..].has('Y')
}

fn is_arpabet_in_capitals(field: Str) -> Bool {
  arpabet_consonants.has(field) or arpabet_vowels.has(field.trim_chars(stress_digits))
}

// Only its case tells the "d" of "vitamin d  V AY1 T AH0 M IH0 N D IY1" from a sound.
fn begins_with_word(fields: [Str]) -> Bool {
  fields[0] != fields[0].upper_ascii()
    and not fields[0].bytes.any(byte => byte.is_digit())
    and fields[1..].all(field => is_arpabet_in_capitals(field))
}

fn Sound.is_arpabet_but_for_marks(self) -> Bool {
  name = unicode.split_where(@name, char => unicode.is_punctuation_or_symbol(char)).join("")
  if @stress is none {
    name.is_empty() or arpabet_consonants.has(name)
  } else {
    arpabet_vowels.has(name)
  }
}

// Other alphabets use marks as sounds, but the full stop of "K AE1 T." is a slip.
fn with_stray_mark(sounds: [Sound]) -> Sound? {
  marked = try sounds.first_where(
    sound => sound.name.chars.any(char => unicode.is_punctuation_or_symbol(char))
  )
  if sounds.all(sound => sound.is_arpabet_but_for_marks()) { marked } else { none }
}

fn has_both_cases(fields: [Str]) -> Bool {
  fields.any(field => field.bytes.any(byte => byte is 'a'..='z'))
    and fields.any(field => field.bytes.any(byte => byte is 'A'..='Z'))
}

// Reads one sound from each field.
pub fn parse(fields: [Str]) -> Pronunciation {
  require fields.size > 0

  sounds = fields.map(field => parse_sound(field))

  // A few words, such as "hmm", really have no vowel.
  if sounds.all(sound => sound.stress is none and arpabet_consonants.has(sound.name)) {
    return Pronunciation { sounds }
  }

  if sounds.all(sound => sound.stress is none) { fail SoundError.no_syllables }

  if sounds.first_where(sound => sound.stress is none and has_vowel_letter(sound.name))
      is some(odd) {
    fail SoundError.not_a_consonant(odd.name)
  }

  if begins_with_word(fields) { fail SoundError.second_word(fields[0]) }

  if with_stray_mark(sounds) is some(odd) { fail SoundError.stray_mark(odd.name) }

  // Case is ignored, which would make one sound of SAMPA's s and S.
  if has_both_cases(fields) and not sounds.all(sound => sound.is_arpabet_but_for_marks()) {
    fail SoundError.mixed_case
  }

  Pronunciation { sounds }
}

pub spec fn Pronunciation.spelled(self) -> [u8] {
  @sounds.map(sound => sound.name.bytes + (sound.stress?.digit else "").bytes).join(" ")
}

pub fn Pronunciation.text(self) -> Text {
  claim result == @spelled()

  @sounds.map(sound => "{sound.name}{sound.stress?.digit else ""}").join(" ")
}

// Returns the stress of each syllable.
pub fn Pronunciation.stresses(self) -> List<Stress> { @sounds.filter_map(sound => sound.stress) }
