// Why marked words stand for a text's lines.
part of scanning

// These words hold these numbers, and the first is marked if it begins a line.
spec fn spells(words: [u32], numbers: [Int], begins_line: Bool) -> Bool {
  words.size == numbers.size and every at in 0..words.size {
    0 <= numbers[at] < 0x8000_0000
      and words[at] == numbers[at] + if at == 0 and begins_line { 0x8000_0000 } else { 0 }
  }
}

proof fn one_line(words: [u32], numbers: [Int]) {
  require spells(words, numbers, true)
  claim begin_a_line(words)
  claim lines_in(words) == if numbers.size == 0 { [] } else { [numbers] }

  if words.size > 0 {
    prove every end in 1..words.size + 1 { lines_before(words, end) == [numbers] }
  }
}

// Words can be cut before any mark.
pub proof fn words_join(left: [u32], right: [u32]) {
  require begin_a_line(right)
  claim lines_in(left + right) == lines_in(left) + lines_in(right)

  lines_are_kept(left + right, left.size, right, right.size)
}

proof fn lines_are_kept(whole: [u32], first: Int, piece: [u32], end: Int) {
  require 0 <= first, first + piece.size <= whole.size, 0 <= end <= piece.size
  require every at in 0..piece.size { whole[first + at] == piece[at] }
  require first + piece.size == whole.size or is_head_at(whole, first + piece.size)
  decreases end
  claim lines_before(whole, first + end) == lines_before(whole, first) + lines_before(piece, end)

  if end > 0 {
    lines_are_kept(whole, first, piece, end - 1)
    nets.next_head_is_kept(whole, first, piece, end)
  }
}

pub proof fn each_head_is_a_line(words: [u32], end: Int) {
  require 0 <= end <= words.size
  claim lines_before(words, end).size == words[..end].count(word => word >= 0x8000_0000)

  if end > 0 { each_head_is_a_line(words, end - 1) }
}

// These are the first pieces of a text that's cut after every `size` bytes.
pub proof fn pieces_cover(pieces: [Piece], text: [u8], size: Int) {
  require size > 0
  require every index, piece in pieces {
    text.slice(index * size, min((index + 1) * size, text.size)) == piece.text
  }

  decreases pieces.size
  claim text_of(pieces) == text[..min(pieces.size * size, text.size)]

  if pieces.size > 0 {
    last = pieces.size - 1
    pieces_cover(pieces[..last], text, size)
  }
}
