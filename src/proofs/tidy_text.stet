// Why the vector scanner, which only looks at the bytes before each number's end, finds the lines.
part of scanning

spec fn is_digit_at(text: [u8], at: Int) -> Bool { 0 <= at < text.size and '0' <= text[at] <= '9' }

spec fn follows_newline(text: [u8], at: Int) -> Bool {
  0 < at <= text.size and text[at - 1] == '\n'
}

spec fn ends_number(text: [u8], at: Int) -> Bool {
  is_digit_at(text, at - 1) and not is_digit_at(text, at)
}

spec fn is_tidy_at(text: [u8], at: Int) -> Bool {
  0 <= at < text.size
    and (is_digit_at(text, at)
      or text[at] == '\n'
      or (text[at] is ' ' | '\r' | '\t' and not follows_newline(text, at)))
}

spec fn is_tidy(text: [u8], from: Int, to: Int) -> Bool {
  every at in from..to { is_tidy_at(text, at) }
}

// Where the digits that end here begin.
spec fn number_start(text: [u8], end: Int) -> Int {
  decreases max(end, 0)
  claim result <= end and (result == end or result >= 0) and not is_digit_at(text, result - 1)
  claim every at in result..end { is_digit_at(text, at) }

  if is_digit_at(text, end - 1) { number_start(text, end - 1) } else { end }
}

// The word for the number that ends here, or -1 if it has over seven digits.
spec fn word_ending_at(text: [u8], end: Int) -> Int {
  start = number_start(text, end)
  if end - start > 7 or not 0 <= start <= end <= text.size { return -1 }
  value_of_digits(text[start..end], 10) + if follows_newline(text, start) { 0x8000_0000 } else { 0 }
}

spec fn number_ends(text: [u8], from: Int, to: Int) -> [Int] {
  decreases max(to - from, 0)
  claim every end in result { from <= end < to and ends_number(text, end) }

  if from >= to { return [] }
  later = number_ends(text, from + 1, to)
  if ends_number(text, from) { [from] + later } else { later }
}

spec fn are_words_for(words: [u32], text: [u8], ends: [Int]) -> Bool {
  words.size == ends.size
    and every at in 0..ends.size { words[at] == word_ending_at(text, ends[at]) }
}

spec fn are_tails_for(tails: [u64], text: [u8], ends: [Int]) -> Bool {
  tails.size == ends.size and every at in 0..ends.size { is_tail(tails[at], text, ends[at]) }
}

spec fn is_tail(tail: u64, text: [u8], end: Int) -> Bool {
  opaque
  8 <= end <= text.size and every k in 0..8 { byte_of(tail, k) == text[end - 8 + k] }
}

// The mask has a bit for each number that ends in the block at `at`.
spec fn marks_ends(mask: u64, text: [u8], at: Int, to: Int) -> Bool {
  every k in 0..64 {
    has_bit(mask, k) == (at + k < to and ends_number(text, at + k))
  }
}

proof fn ends_join(text: [u8], from: Int, middle: Int, to: Int) {
  require from <= middle <= to
  decreases middle - from
  claim number_ends(text, from, to)
    == number_ends(text, from, middle) + number_ends(text, middle, to)

  if from < middle { ends_join(text, from + 1, middle, to) }
}

proof fn no_ends(text: [u8], from: Int, to: Int) {
  require every at in from..to { not ends_number(text, at) }
  decreases max(to - from, 0)
  claim number_ends(text, from, to).size == 0

  if from < to { no_ends(text, from + 1, to) }
}

// The positions of a mask's bits, in rising order.
spec fn set_bits(mask: u64) -> [Int] {
  decreases mask
  claim every k in result { 0 <= k < 64 }

  if mask == 0 {
    []
  } else {
    [masks.first_set_bit(mask)] + set_bits(masks.clear_first_set_bit(mask))
  }
}

proof fn bits_are_counted(mask: u64) {
  decreases mask
  claim set_bits(mask).size == mask.count_ones()

  if mask != 0 {
    bits_are_counted(masks.clear_first_set_bit(mask))
    prove (mask & (mask -% 1)).count_ones() == mask.count_ones() - 1 by bits
  }
}

proof fn bits_are_ends(mask: u64, text: [u8], at: Int, from: Int, to: Int) {
  require at <= from <= to <= at + 64
  require every k in 0..64 {
    has_bit(mask, k) == (from <= at + k < to and ends_number(text, at + k))
  }

  decreases to - from
  claim number_ends(text, from, to) == set_bits(mask).map(k => at + k)

  if from < to and ends_number(text, from) {
    bits_are_ends(masks.clear_first_set_bit(mask), text, at, from + 1, to)
  } else if from < to {
    bits_are_ends(mask, text, at, from + 1, to)
  }
}

proof fn seven_digits_fit(digits: [u8]) {
  require digits.size <= 7, every digit in digits { '0' <= digit <= '9' }
  claim value_of_digits(digits, 10) < 10_000_000
}

// The words for the rest of a line, from a place that isn't inside a number up to its newline.
proof fn rest_of_line(words: [u32], text: [u8], from: Int, end: Int) {
  require 0 < from <= end < text.size, text[end] == '\n', every at in from..end { text[at] != '\n' }
  require is_tidy(text, from, end), not (is_digit_at(text, from - 1) and is_digit_at(text, from))
  require are_words_for(words, text, number_ends(text, from + 1, end + 1))
  decreases end - from
  claim spells(words, numbers_in(text[from..end].word_list()), follows_newline(text, from))

  line = text[from..end]
  start = from + line.word_start(0)
  prove every at in from..start { not is_digit_at(text, at) }

  if start < end {
    stop = from + line.word_end(start - from + 1)

    no_ends(text, from + 1, stop)
    ends_join(text, from + 1, stop, end + 1)
    seven_digits_fit(text[start..stop])
    rest_of_line(words[1..], text, stop, end)
  }
}

proof fn tidy_lines(words: [u32], text: [u8], from: Int, to: Int) {
  require 0 < from <= to <= text.size, follows_newline(text, from), follows_newline(text, to)
  require is_tidy(text, from, to), are_words_for(words, text, number_ends(text, from, to))
  decreases to - from
  claim begin_a_line(words) and lines_in(words) == lines_of(text[from..to])

  if from < to {
    rest = text[from..to]
    end = from + rest.find_or_end('\n')
    grammar.first_line(rest, end - from)
    ends_join(text, from + 1, end + 1, to)
    count = number_ends(text, from + 1, end + 1).size
    rest_of_line(words[..count], text, from, end)
    one_line(words[..count], numbers_in(text[from..end].word_list()))
    tidy_lines(words[count..], text, end + 1, to)
    words_join(words[..count], words[count..])
  }
}

// A number ends here, and has white space before it.
spec fn is_set_apart(text: [u8], end: Int) -> Bool {
  start = number_start(text, end)
  0 < start < end <= text.size and text[start - 1] is ' ' | '\r' | '\t' | '\n'
}

spec fn decimal_value(digits: u64) -> Int {
  10_000_000 * Int(byte_of(digits, 0))
    + 1_000_000 * Int(byte_of(digits, 1))
    + 100_000 * Int(byte_of(digits, 2))
    + 10_000 * Int(byte_of(digits, 3))
    + 1000 * Int(byte_of(digits, 4))
    + 100 * Int(byte_of(digits, 5))
    + 10 * Int(byte_of(digits, 6))
    + Int(byte_of(digits, 7))
}

// What a tail's masks are, if its digits begin at this byte.
proof fn tail_masks(tail: u64, start: Int) {
  require 0 <= start <= 7, every k in 0..8 { k < start or '0' <= byte_of(tail, k) <= '9' }
  require every k in 0..8 {
    k != start - 1 or byte_of(tail, k) is ' ' | '\r' | '\t' | '\n'
  }

  spec ones = bytes_before_number(tail)
  spec before = (ones <<% 8) -% ones
  claim (ones & 1 == 1) == (start > 0)
  claim every k in 0..8 {
    byte_of(tail & ~before & (0x0f * each_byte), k)
      == if k < start { 0 } else { byte_of(tail, k) - '0' }
  }

  claim every k in 0..8 {
    k != start - 1
      or ((tail ^ ('\n' * each_byte)) & (before ^ (before >> 8)) == 0) == (byte_of(tail, k) == '\n')
  }
}

proof fn padded_digits(digits: u64, number: [u8]) {
  require number.size <= 7, every digit in number { '0' <= digit <= '9' }
  require every k in 0..8 {
    byte_of(digits, k) == if k < 8 - number.size { 0 } else { number[k - 8 + number.size] - '0' }
  }

  claim decimal_value(digits) == value_of_digits(number, 10)
}

proof fn tail_has_word(tail: u64, text: [u8], end: Int) {
  require is_tail(tail, text, end), is_set_apart(text, end)
  claim bytes_before_number(tail) & 1 == 0
    or word_of(tail, bytes_before_number(tail)) == word_ending_at(text, end)

  start = number_start(text, end)
  prove every k in 0..8 { byte_of(tail, k) == text[end - 8 + k] }
  tail_masks(tail, max(start - end + 8, 0))
  if end - start <= 7 {
    ones = bytes_before_number(tail)
    digits = tail & ~((ones <<% 8) -% ones) & (0x0f * each_byte)
    padded_digits(digits, text[start..end])
    seven_digits_fit(text[start..end])
    prove number_of(digits) == value_of_digits(text[start..end], 10)
  }
}
