// Why lines of numbers that are packed where they are become the nets that they describe.
part of assembling

// What `is_nearly_packed` finds of each word and the next.
spec fn is_packable_at(words: [u32], at: Int, part_count: Int) -> Bool {
  word = words.get(at) else return true
  next = words.get(at + 1) else return word <= part_count
  if word >= 0x8000_0000 {
    word < 0x80ff_ffff and 0 < next < 0x8000_0000
  } else {
    word <= part_count and word < next
  }
}

spec fn is_packable(words: [u32], part_count: Int) -> Bool {
  begin_a_line(words)
    and part_count < 0x8000_0000
    and (every word in words { word > 0 })
    and every at in 0..words.size { is_packable_at(words, at, part_count) }
}

// What a word becomes, before a head is given its size.
spec fn shifted(words: [u32], at: Int) -> Int {
  word = Int(words.get(at) else 0)
  if word >= 0x8000_0000 { 0x8000_0000 + (word - 0x8000_0000) * 128 } else { word - 1 }
}

spec fn packed_word(words: [u32], at: Int) -> Int {
  shifted(words, at)
    + if is_head_at(words, at) { min(head_from(words, at + 1) - at - 1, 127) } else { 0 }
}

// The heads before this one have their sizes.
spec fn is_packed_before(packed: [u32], words: [u32], head: Int) -> Bool {
  packed.size == words.size and every at in 0..words.size {
    is_head_at(packed, at) == is_head_at(words, at)
      and packed[at] == if at < head { packed_word(words, at) } else { shifted(words, at) }
  }
}

proof fn packed_lines(packed: [u32], words: [u32], part_count: Int, end: Int) {
  require is_packable(words, part_count), is_packed_before(packed, words, words.size)
  require 0 <= end <= words.size
  decreases end
  claim are_nets(lines_before(words, end), true, part_count)
  claim nets_before(packed, [], end) == nets_on(lines_before(words, end), true)
  claim every net in 0..end { is_packed_at(packed, [], net) }

  if end > 0 {
    packed_lines(packed, words, part_count, end - 1)
    if is_head_at(words, end - 1) { packed_line(packed, words, part_count, end - 1) }
  }
}

proof fn packed_line(packed: [u32], words: [u32], part_count: Int, net: Int) {
  require is_packable(words, part_count), is_packed_before(packed, words, words.size)
  require is_head_at(words, net)
  claim is_net(line_at(words, net), true, part_count) and is_packed_at(packed, [], net)
  claim net_at(packed, [], net) == net_on(line_at(words, net), true)

  end = head_from(words, net + 1)
  line = line_at(words, net)
  prove every at in net + 1..end { packed[at] == words[at] - 1 and 1 <= words[at] <= part_count }

  prove end == words.size or is_head_at(packed, end)
  pins = packed[net + 1..end]
  prove parts_named(line[1..]) == pins

  grammar.rising_parts_are_sorted(pins)
}

// The lines of several runs are those of their words, end to end.
proof fn runs_join(runs: [Numbers]) {
  require are_whole(runs)
  decreases runs.size
  claim begin_a_line(runs.flat_map(run => run.words))
  claim lines_in(runs.flat_map(run => run.words)) == all_lines(runs)

  if runs.size > 0 {
    runs_join(runs[..runs.size - 1])
    scanning.words_join(runs[..runs.size - 1].flat_map(run => run.words), runs[runs.size - 1].words)
  }
}

proof fn only_line(words: [u32]) {
  require begin_a_line(words), lines_in(words).size == 1
  claim lines_in(words)[0] == words.map(word => Int(word & ~head_bit))

  end = head_from(words, 1)
  prove every at in 1..end + 1 { lines_before(words, at) == [line_at(words, 0)] }
}

// With as many lines as words, each word is a line.
proof fn lines_of_one(words: [u32], end: Int) {
  require 0 <= end <= words.size, lines_in(words).size == words.size
  decreases end
  claim lines_before(words, end).size == end
  claim every at in 0..end { lines_before(words, end)[at] == [Int(words[at] & ~head_bit)] }

  scanning.each_head_is_a_line(words, words.size)
  if end > 0 { lines_of_one(words, end - 1) }
}

proof fn pieces_are_described(header: Header, runs: [Numbers], pieces: [Nets]) {
  require runs.size == pieces.size
  require every index in 0..runs.size {
    header.describes(lines_in(runs[index].words), pieces[index])
  }

  decreases runs.size
  claim are_nets(all_lines(runs), header.has_net_weights, header.part_count)
  claim pieces.flat_map(piece => piece.listed()) == nets_on(all_lines(runs), header.has_net_weights)

  if runs.size > 0 {
    pieces_are_described(header, runs[..runs.size - 1], pieces[..runs.size - 1])
  }
}
