// A word list has few shapes, however many words it has. So to find its words among a line's marks,
// only the stretches that have one of those shapes need to be looked up.
import ./spelling { is_mark }

// One mark, or a run of other characters. So "w/o" has three pieces, and "Yahoo!!" has too.
pub data Piece { start: Int, end: Int, is_mark: Bool }

// The pieces' positions are counted in characters.
pub fn pieces_of(text: Str) -> List<Piece> {
  var pieces = List<Piece>(), at = 0
  for char in text.chars {
    piece = Piece { start: at, end: at + 1, is_mark: is_mark(char) }
    if not piece.is_mark and pieces.last()?.is_mark == false {
      pieces[pieces.size - 1].end = piece.end
    } else {
      pieces.push(piece)
    }

    at += 1
  }

  pieces
}

// A word has the same shape as its key, though it may not have the same length.
pub data Shape { pieces: Size, marked_ends: (Bool, Bool), is_all_marks: Bool }

pub fn shape_of(word: Str) -> Shape {
  pieces = pieces_of(word)
  Shape {
    pieces: pieces.size,
    marked_ends: (pieces.first()?.is_mark == true, pieces.last()?.is_mark == true),
    is_all_marks: pieces.all(piece => piece.is_mark),
  }
}

expect shape_of("Yahoo!!") == Shape { pieces: 3, marked_ends: (false, true), is_all_marks: false }
expect shape_of("R&B") == Shape { pieces: 1, marked_ends: (false, false), is_all_marks: false }
expect shape_of(":-)") == Shape { pieces: 3, marked_ends: (true, true), is_all_marks: true }

test "a word has the same shape as its key" {
  for code in 0..0x2_0000 {
    char = Char.of(u32(code)) else continue
    word = spelling.plain("a{char}b")
    expect shape_of(spelling.key(word)) == shape_of(word)
  }
}
