// A hypergraph's nets, end to end in one array of words. Each has a head, with its size and weight,
// and then its pins. So looking one up misses the cache once, and a loop over all the pins doesn't
// have to branch where a net ends.
part proofs/nets

import parallel
import ./grammar { sorted_distinct }
import ./hypergraph { Part }
import ./wiring { PlainNet, pin_count_of }

// A net is named by where its head is. Every net has a pin, so two billion pins leave room for it.
pub type Net = u32

// A head has its top bit set, which no part does. Then come 24 bits of weight and 7 of size, and
// each of those is all ones if the number doesn't fit.
pub const head_bit: u32 = 0x8000_0000
pub const long_size = 127
pub const heavy_weight = 0xff_ffff

// Every net has at least one pin, and its pins are in rising order with no repeats.
pub data Nets {
  words: List<u32> = [],
  count: Size = 0,
  // The weights that don't fit in their heads, each at half of its net's position.
  heavy_weights: List<Int> = [],
}

pub inline fn is_head(word: u32) -> Bool { word >= head_bit }

pub inline fn head_of(weight: Size, size: Size) -> u32 {
  claim result == 0x8000_0000 + min(weight, 0xff_ffff) * 128 + min(size, 127)

  head_bit | (u32(min(weight, heavy_weight)) << 7) | u32(min(size, long_size))
}

// These two give what a head has room for.
pub inline fn short_size(head: u32) -> Int { Int(head & long_size) }

pub inline fn light_weight(head: u32) -> Int { Int((head >> 7) & heavy_weight) }

pub fn Nets.new() -> Nets {
  claim result.is_packed() and result.listed().size == 0

  Nets {}
}

pub inline fn Nets.pin_count(self) -> Int {
  claim if @is_packed() { result == pin_count_of(@listed()) }

  proof words_add_up(@words, @heavy_weights, @words.size)
  @words.size - @count
}

pub inline fn Nets.size_of(self, net: Int) -> Int {
  claim if @is_packed() and is_head_at(@words, net) { result == pins_from(@words, net + 1).size }

  size = short_size(@words[net])
  if size < long_size { size } else { @next_head(net + long_size) - net - 1 }
}

// It looks only at the net's head, so it's quick however long the net is.
pub inline fn Nets.has_more_pins_than(self, net: Int, count: Int) -> Bool {
  require count < long_size

  short_size(@words[net]) > count
}

pub inline fn Nets.pins(self, net: Int) -> [Part] {
  claim if @is_packed() and is_head_at(@words, net) { result == pins_from(@words, net + 1) }

  @words[net + 1..net + 1 + @size_of(net)]
}

pub inline fn Nets.weight(self, net: Int) -> Int {
  claim if is_head_at(@words, net) { result == weight_at(@words, @heavy_weights, net) }

  weight = light_weight(@words[net])
  if weight < heavy_weight { weight } else { @heavy_weights[net / 2] }
}

// Returns the first net that begins at this word or later, or else the number of words.
pub simd fn Nets.next_head(self, from: Int) -> Int {
  require from >= 0
  claim min(from, @words.size) <= result <= @words.size
  claim every at in from..result { not is_head(@words[at]) }
  claim result == @words.size or is_head(@words[result])

  for at in from..@words.size {
    if is_head(@words[at]) { return at }
  }

  @words.size
}

// Cuts the words between nets, into shares whose heads are within share_size words of their starts.
pub fn Nets.bounds(self, share_size: Int) -> List<Int> {
  count = @words.size.ceil_div(share_size)
  for share in 0..count { @words.prefetch(share * share_size) }

  var bounds: List<Int> = [0], end = 0
  for share in 1..=count {
    if share * share_size <= end { continue }
    end = @next_head(share * share_size)
    bounds.push(end)
  }

  bounds.dedup()
  bounds
}

// Visits each net from `first` up to `end`, with its pins.
pub inline fn Nets.each_in(self, first: Int, end: Int, visit: fn(Net, [Part])) {
  var net = first
  while net < end {
    pins = @pins(net)
    visit(Net(net), pins)
    net += 1 + pins.size
  }
}

pub inline fn Nets.each(self, visit: fn(Net, [Part])) { @each_in(0, @words.size, visit) }

pub fn Nets.add(edit self, weight: Int, pins: [Part]) {
  require weight >= 0, pins.size > 0, every i in 1..pins.size { pins[i - 1] < pins[i] }
  claim if (old self).is_packed() and every pin in pins { pin < 0x8000_0000 } {
    @is_packed() and @listed() == (old self).listed() + [PlainNet { weight, pins }]
  }

  if weight >= heavy_weight { set_heavy_weight(edit @heavy_weights, @words.size, weight) }
  head = head_of(min(weight, heavy_weight), pins.size)
  @words.push(head)
  @words.extend(pins)
  @count += 1
  proof one_net(head, weight, pins)
  proof nets_join(old @words, old @heavy_weights, [head] + pins, [weight], @heavy_weights)
}

pub inline fn Nets.set_weight(edit self, net: Int, weight: Int) {
  require weight >= 0

  @words[net] = head_of(min(weight, heavy_weight), short_size(@words[net]))
  if weight >= heavy_weight { set_heavy_weight(edit @heavy_weights, net, weight) }
}

fn set_heavy_weight(edit heavy_weights: List<Int>, net: Int, weight: Int) {
  claim heavy_weights.get(net / 2) == weight and heavy_weights.size >= old heavy_weights.size
  claim every at in 0..old heavy_weights.size {
    at == net / 2 or heavy_weights[at] == (old heavy_weights)[at]
  }

  heavy_weights.grow_to(net / 2 + 1, 0)
  heavy_weights[net / 2] = weight
}

pub fn Nets.joined(pieces: [Nets]) -> Nets {
  claim if every piece in pieces { piece.is_packed() } {
    result.is_packed() and result.listed() == pieces.flat_map(piece => piece.listed())
  }

  var bounds: List<Int> = [0]
  for index, piece in pieces {
    invariant every done in 0..index { bounds[done + 1] == bounds[done] + pieces[done].words.size }

    bounds.push(bounds[index] + piece.words.size)
  }

  var words = List.filled(bounds[pieces.size], u32(0))
  parallel.parts(edit words, bounds, (index, edit part) => {
    invariant words[..bounds[index]] == pieces[..index].flat_map(piece => piece.words)

    part.copy_from(pieces[index].words)
  })

  var heavy_weights = List<Int>()
  for index, piece in pieces {
    spec done = pieces[..index].flat_map(earlier => earlier.words)

    invariant done.size == bounds[index]
    invariant if every other in pieces { other.is_packed() } {
      are_packed(done, heavy_weights)
        and nets_before(done, heavy_weights, done.size)
          == pieces[..index].flat_map(earlier => earlier.listed())
        and pieces[..index].sum(earlier => Int(earlier.count))
          == nets_before(done, heavy_weights, done.size).size
    }

    spec before = heavy_weights
    piece.copy_heavy_weights(bounds[index], edit heavy_weights)
    proof nets_join(done, before, piece.words, piece.heavy_weights, heavy_weights)
  }

  Nets { words, count: pieces.sum(piece => Int(piece.count)), heavy_weights }
}

// Adds them to those of a whole, in which these words begin at `first`.
fn Nets.copy_heavy_weights(self, first: Int, edit heavy_weights: List<Int>) {
  require first >= 0
  claim keeps_before(old heavy_weights, first, heavy_weights)
  claim if @is_packed() {
    has_heavy_weights(@words, @heavy_weights, first, heavy_weights)
  }

  if @heavy_weights.is_empty() { return }
  for at, word in @words {
    if is_head(word) and light_weight(word) == heavy_weight {
      set_heavy_weight(edit heavy_weights, first + at, @heavy_weights[at / 2])
    }
  }
}

// Puts a net's pins in the form that `Nets.add` needs.
pub fn sort_and_dedup(edit pins: List<Part>) {
  claim pins == sorted_distinct(old pins)

  pins.sort()
  pins.dedup()
  proof same_members_sorted(pins, sorted_distinct(old pins), (a, b) => a < b)
}

// What the words stand for.
pub spec fn Nets.listed(self) -> [PlainNet] { nets_before(@words, @heavy_weights, @words.size) }

// Whether they're stored as described above. Only contraction's buffers aren't.
pub spec fn Nets.is_packed(self) -> Bool {
  are_packed(@words, @heavy_weights) and @count == @listed().size
}

pub spec fn nets_before(words: [u32], heavy_weights: [Int], end: Int) -> [PlainNet] {
  if end <= 0 { return [] }
  earlier = nets_before(words, heavy_weights, end - 1)
  if is_head_at(words, end - 1) {
    earlier + [net_at(words, heavy_weights, end - 1)]
  } else {
    earlier
  }
}

pub spec fn net_at(words: [u32], heavy_weights: [Int], net: Int) -> PlainNet {
  PlainNet { weight: weight_at(words, heavy_weights, net), pins: pins_from(words, net + 1) }
}

pub spec fn is_head_at(words: [u32], at: Int) -> Bool {
  0 <= at < words.size and words[at] >= 0x8000_0000
}

pub spec fn is_heavy_at(words: [u32], net: Int) -> Bool {
  is_head_at(words, net) and Int(words[net]) / 128 % 0x100_0000 == 0xff_ffff
}

// It's 0 if no net begins at this word.
pub spec fn weight_at(words: [u32], heavy_weights: [Int], net: Int) -> Int {
  if not is_head_at(words, net) { return 0 }
  if is_heavy_at(words, net) { return heavy_weights.get(net / 2) else 0 }
  Int(words[net]) / 128 % 0x100_0000
}

// The words from this one up to the next head.
pub spec fn pins_from(words: [u32], first: Int) -> [Part] {
  if 0 <= first <= words.size { words[first..head_from(words, first)] } else { [] }
}

pub spec fn head_from(words: [u32], first: Int) -> Int {
  require 0 <= first <= words.size
  decreases words.size - first
  claim first <= result <= words.size and (result == words.size or words[result] >= 0x8000_0000)
  claim every at in first..result { words[at] < 0x8000_0000 }

  if first == words.size or words[first] >= 0x8000_0000 {
    first
  } else {
    head_from(words, first + 1)
  }
}

pub spec fn are_packed(words: [u32], heavy_weights: [Int]) -> Bool {
  (words.size == 0 or is_head_at(words, 0))
    and every net in 0..words.size { is_packed_at(words, heavy_weights, net) }
}

pub spec fn is_packed_at(words: [u32], heavy_weights: [Int], net: Int) -> Bool {
  if not is_head_at(words, net) { return true }
  size = head_from(words, net + 1) - net - 1
  size > 0
    and Int(words[net]) % 128 == min(size, 127)
    and (not is_heavy_at(words, net) or net / 2 < heavy_weights.size)
}
