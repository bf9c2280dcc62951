import ./melody { Melody }
import ./pitch { Pitch }

// Reads a melody such as "2 3 4 . 3 4 2 .", where a dot is a rest.
pub fn melody_of(text: Str) -> Melody {
  Melody { notes: text.split(' ').list().map(word => Pitch.of(try word.to_int())) }
}
