// Turns text into numbers, in pieces that threads can scan without knowing what came before.
part proofs/scanning, proofs/tidy_text

import masks
import ./grammar { lines_of, numbers_in, unless_blank }
import ./nets { head_bit, is_head_at, pins_from }
import ./rows { use_vectors }

const block_size = 64

// The numbers of some whole lines. The first of each line has `head_bit` added.
pub data Numbers { words: List<u32> = [], line_count: Size = 0 }

// The lines at a piece's ends may go on in its neighbors, so they're left as text. `middle` is none
// if the piece has no lines between those.
pub type Piece {
  start: List<u8>,
  middle: Numbers?,
  end: List<u8>,
  pub readonly text: ProofOnly<List<u8>>,
}
  claim if @middle is some(numbers) {
    is_cut_into(@text, @start, numbers, @end)
  } else {
    @start == @text
  }

// Something other than numbers below 2^31, which is all that valid input has, and comments.
pub type NotNumbers {}

pub fn scan(text: [u8]) -> Piece {
  claim if succeeds { result.text == text }

  // Scanning reads a word before the middle, and a block after it.
  inner = text.slice(7, text.size - block_size) else text[..0]
  (some(first), some(last)) = (inner.find('\n'), inner.find_last('\n'))
    else return Piece { start: text, middle: none, end: [], text: proof_only(text) }

  (from, to) = (first + 8, last + 8)
  middle = scan_tidy(text, from, to) else scan_any(text[from..to])
  Piece { start: text[..from], middle, end: text[to..], text: proof_only(text) }
}

// Returns all the numbers of the text that the pieces were cut from, in order.
pub fn joined(take pieces: List<Piece>) -> List<Numbers> {
  claim if succeeds {
    are_whole(result) and all_lines(result) == lines_of(text_of(old pieces))
  }

  var all = List<Numbers>(), between = List<u8>()
  spec var done: [u8] = []
  prove lines_of([]).size == 0
  for index, piece in take pieces {
    invariant done + between == text_of((old pieces)[..index])
    invariant are_whole(all) and all_lines(all) == lines_of(done)

    // What's been scanned ends with a whole line, so no number or comment is cut in two.
    invariant done.size == 0 or done[done.size - 1] == '\n'

    spec text = piece.text
    spec inner = text.slice(piece.start.size, text.size - piece.end.size) else []
    prove if piece.middle is not none { text == piece.start + inner + piece.end }
    between.extend(piece.start)
    middle = take piece.middle else continue
    all.push(scan_any(between))
    all.push(middle)
    proof grammar.lines_join(done, between)
    proof grammar.lines_join(done + between, inner)
    spec done = done + between + inner
    between = take piece.end
  }

  all.push(scan_any(between))
  proof grammar.lines_join(done, between)
  all
}

fn scan_any(text: [u8]) -> Numbers {
  claim if succeeds { result.are_of(text) }

  var numbers = Numbers {}
  for line in text.split('\n') {
    invariant lines_of(text)
      == lines_in(numbers.words) + _rest.remaining().flat_map(later => unless_blank(later))

    numbers.add_line(line)
  }

  numbers
}

inline fn Numbers.add_line(edit self, line: [u8]) {
  proved require @is_whole()
  claim if succeeds {
    @is_whole() and lines_in(@words) == lines_in(old @words) + unless_blank(line)
  }

  var mark = head_bit
  spec var added: [u32] = []
  spec var found: [Int] = []
  for word in line.words() {
    invariant @words == old @words + added and spells(added, found, true)
    invariant mark == if found.size == 0 { head_bit } else { 0 }
    invariant numbers_in(line.word_list()) == found + numbers_in(_rest.remaining())

    if word[0] == '%' { break }
    number = word.parse_digits_max(10, head_bit - 1) else fail NotNumbers {}
    prove u32(number) | mark == number + mark
    @words.push(u32(number) | mark)
    spec added = added + [u32(number) | mark]
    spec found = found + [number]
    mark = 0
  }

  proof one_line(added, found)
  proof words_join(old @words, added)
  @line_count += Int(mark == 0)
}

// Scans the lines in text[from..to] with vectors. Returns none if they have a comment, an indent, a
// number of over seven digits or a mistake.
simd fn scan_tidy(text: [u8], from: Int, to: Int) -> Numbers? {
  proved require 8 <= from <= to <= text.size, text[from - 1] == '\n', text[to - 1] == '\n'
  claim if result is some(numbers) { numbers.are_of(text[from..to]) }

  use_vectors()
  var ends = List.filled((to - from).ceil_div(block_size), u64(0))
  count = try mark_ends(text, from, to, edit ends)

  var words = List.filled(count, u32(0)), done = 0
  var tails = [u64(0); tails_per_batch + block_size]
  var waiting = 0
  spec var written: [Int] = []
  spec var listed: [Int] = []
  for index, mask in ends {
    invariant written + listed == number_ends(text, from, min(from + index * block_size, to))
    invariant 0 <= done <= words.size and are_words_for(words[..done], text, written)
    invariant 0 <= waiting <= tails.size and are_tails_for(tails[..waiting], text, listed)
    invariant index < ends.size or waiting == 0

    at = from + index * block_size
    spec block_ends = number_ends(text, at, min(at + block_size, to))
    proof bits_are_ends(mask, text, at, at, min(at + block_size, to))
    proof ends_join(text, from, at, min(at + block_size, to))
    waiting = list_tails(text, at, mask, edit tails, waiting)
    spec listed = listed + block_ends
    if waiting >= tails_per_batch or index == ends.size - 1 {
      if not convert(
        tails[..waiting],
        edit words[done..done + waiting],
        proof_only(text),
        proof_only(listed),
      ) {
        return none
      }

      (done, waiting) = (done + waiting, 0)
      spec written = written + listed
      spec listed = []
    }
  }

  proof tidy_lines(words, text, from, to)
  proof each_head_is_a_line(words, words.size)
  Numbers { line_count: words.count(word => word >= head_bit), words }
}

// Gives each block a mask, with a bit for each byte that comes just after a number. Returns how
// many numbers there are, or none if the text isn't tidy.
inline fn mark_ends(text: [u8], from: Int, to: Int, edit ends: [u64]) -> Int? {
  proved require 0 < from <= to <= text.size, follows_newline(text, from)
  proved require ends.size == (to - from).ceil_div(block_size)
  claim every index in 0..ends.size { marks_ends(ends[index], text, from + index * block_size, to) }
  claim if result is some(count) {
    is_tidy(text, from, to) and count == number_ends(text, from, to).size
  }

  var count = 0, untidy: u64 = 0, last_digit: u64 = 0, last_newline: u64 = 1
  for index, edit mask in ends {
    spec seen = from + index * block_size

    invariant count == number_ends(text, from, min(seen, to)).size
    invariant untidy != 0 or is_tidy(text, from, min(seen, to))

    at = from + index * block_size
    block = Block(text, at, min(to - at, block_size), last_digit, last_newline)
    untidy |= block.untidy
    mask = block.ends
    count += mask.count_ones()
    (last_digit, last_newline) = (block.last_digit, block.last_newline)
    proof bits_are_ends(mask, text, at, at, min(at + block_size, to))
    proof bits_are_counted(mask)
    proof ends_join(text, from, at, min(at + block_size, to))
  }

  if untidy == 0 { count } else { none }
}

// Masks of a block's bytes, and a bit each for whether it ends with a digit or a newline.
type Block { ends: u64, untidy: u64, last_digit: u64, last_newline: u64 }

// The masks leave out all but the first `size` bytes. The two bits are those of the block before.
inline fn Block.new(text: [u8], at: Int, size: Int, last_digit: u64, last_newline: u64) -> Block {
  proved require 1 <= size <= block_size
  proved require last_digit == Int(is_digit_at(text, at - 1)),
    last_newline == Int(follows_newline(text, at))
  claim marks_ends(result.ends, text, at, at + size)
  claim result.untidy != 0 or is_tidy(text, at, at + size)
  claim result.last_digit == Int(is_digit_at(text, at + block_size - 1))
  claim result.last_newline == Int(follows_newline(text, at + block_size))

  bytes = text[at..at + block_size]
  inside = ~u64(0) >> (block_size - size)
  digits = masks.bitmask_x64(k => bytes[k] -% '0' <= 9)
  newlines = masks.bitmask_x64(k => bytes[k] == '\n')
  blanks = masks.bitmask_x64(k => (bytes[k] == ' ') | (bytes[k] == '\r') | (bytes[k] == '\t'))
  indents = blanks & ((newlines <<% 1) | last_newline)
  untidy = (indents | ~(digits | newlines | blanks)) & inside
  ends = ((digits <<% 1) | last_digit) & ~digits & inside

  Block { ends, untidy, last_digit: digits >> 63, last_newline: newlines >> 63 }
}

const tails_per_batch = 1024

// A tail is the eight bytes that end with a number. This adds one for each bit of a block's mask,
// from `first` on, and returns where they end. It may overwrite a few more.
inline fn list_tails(text: [u8], at: Int, mask: u64, edit tails: [u64], first: Int) -> Int {
  proved require 0 <= first <= tails.size
  spec bits = set_bits(mask)
  claim result == first + bits.size and result <= tails.size
  claim every index in 0..first { tails[index] == (old tails)[index] }
  claim every index in first..result { is_tail(tails[index], text, at + bits[index - first]) }

  bytes = text[at - 8..][..block_size + 8]
  var left = mask, next = first
  proof bits_are_counted(mask)
  loop {
    invariant first <= next and set_bits(left) == bits[min(next - first, bits.size)..]
    invariant every index in first..min(next, first + bits.size) {
      is_tail(tails[index], text, at + bits[index - first])
    }

    edit slots = tails[next..next + 6]
    for step in 0..6 {
      invariant set_bits(left) == bits[min(next + step - first, bits.size)..]
      invariant every index in first..min(next + step, first + bits.size) {
        is_tail(tails[index], text, at + bits[index - first])
      }

      proof loaded_word_has_bytes(bytes, masks.first_set_bit(left))
      prove is_tail(
        bytes.load_le64(masks.first_set_bit(left)),
        text,
        at + masks.first_set_bit(left),
      )
      slots[step] = bytes.load_le64(masks.first_set_bit(left))
      left = masks.clear_first_set_bit(left)
    }

    next += 6
    if left == 0 { break }
  }

  first + mask.count_ones()
}

// Returns false if a tail is all digits.
inline fn convert(
  tails: [u64],
  edit words: [u32],
  text: ProofOnly<List<u8>>,
  ends: ProofOnly<List<Int>>,
) -> Bool {
  require tails.size == words.size
  proved require are_tails_for(tails, text, ends), every end in ends { is_set_apart(text, end) }
  claim if result { are_words_for(words, text, ends) }

  var separated: u64 = 1
  for index, tail in tails {
    invariant separated <= 1
    invariant separated == 0
      or every done in 0..index { words[done] == word_ending_at(text, ends[done]) }

    before = bytes_before_number(tail)
    separated &= before
    words[index] = word_of(tail, before)
    proof tail_has_word(tail, text, ends[index])
  }

  separated == 1
}

const each_byte: u64 = 0x0101_0101_0101_0101

// Has a 1 in each byte up to the last that isn't a digit. Of the bytes that can be there, only
// digits have bit 4 set.
inline fn bytes_before_number(tail: u64) -> u64 {
  var before = ~(tail >> 4) & each_byte
  before |= before >> 8
  before |= before >> 16
  before | (before >> 32)
}

inline fn word_of(tail: u64, ones_before: u64) -> u32 {
  before = (ones_before <<% 8) -% ones_before
  separator = before ^ (before >> 8)
  starts_line = (tail ^ ('\n' * each_byte)) & separator == 0
  u32.wrap(number_of(tail & ~before & (0x0f * each_byte))) | if starts_line { head_bit } else { 0 }
}

// Each byte has the value of a digit, and the lowest byte comes first.
inline fn number_of(digits: u64) -> u64 {
  claim if every k in 0..8 { byte_of(digits, k) <= 9 } { result == decimal_value(digits) }

  pairs = ((digits <<% 3) +% (digits <<% 1) +% (digits >> 8)) & 0x00ff_00ff_00ff_00ff
  fours = (pairs *% 100 +% (pairs >> 16)) & 0x0000_ffff_0000_ffff
  (fours & 0xffff) * 10_000 + (fours >> 32)
}

// They're the numbers on all of this text's lines.
pub spec fn Numbers.are_of(self, text: [u8]) -> Bool {
  @is_whole() and lines_in(@words) == lines_of(text)
}

pub spec fn Numbers.is_whole(self) -> Bool {
  begin_a_line(@words) and @line_count == lines_in(@words).size
}

pub spec fn begin_a_line(words: [u32]) -> Bool { words.size == 0 or is_head_at(words, 0) }

pub spec fn lines_in(words: [u32]) -> [[Int]] { lines_before(words, words.size) }

pub spec fn lines_before(words: [u32], end: Int) -> [[Int]] {
  if end <= 0 { return [] }
  earlier = lines_before(words, end - 1)
  if is_head_at(words, end - 1) { earlier + [line_at(words, end - 1)] } else { earlier }
}

pub spec fn line_at(words: [u32], head: Int) -> [Int] {
  [Int(words.get(head) else 0) - 0x8000_0000] + pins_from(words, head + 1).map(word => Int(word))
}

pub spec fn are_whole(runs: [Numbers]) -> Bool {
  every run in runs { run.is_whole() }
}

pub spec fn all_lines(runs: [Numbers]) -> [[Int]] { runs.flat_map(run => lines_in(run.words)) }

pub spec fn text_of(pieces: [Piece]) -> [u8] { pieces.flat_map(piece => piece.text) }

spec fn is_cut_into(text: [u8], start: [u8], middle: Numbers, end: [u8]) -> Bool {
  (from, to) = (start.size, text.size - end.size)
  0 < from <= to
    and start == text[..from]
    and end == text[to..]
    and text[from - 1] == '\n'
    and text[to - 1] == '\n'
    and middle.are_of(text[from..to])
}
