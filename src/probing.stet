// One thread's work in refinement: finding parts' best moves, and measuring what a batch does.
import masks
import ./gathering { Run, each_block, lookahead, other_pin, prefetch_net, store_block }
import ./hypergraph { Bay, Hypergraph, Part }
import ./layout {
  Gains, Layout, Move, bay_at, each_bay, first_lanes, have_true_weights, lanes_with,
  largest_small_net, next_bay_at, widest_estimated_net,
}
import ./nets { Net, head_bit, short_size }
import ./rows { Row, lanes, load, look_up, make_room, row_of, store, use_vectors }
import ./waking { Outbox, Region }

// A move wakes the other pins of its nets, unless a net has more than this.
const largest_waking_net = 64

// One of a part's nets. If it's small, its other pins are `others` of the neighbors, from `first`.
type Link { first: u32, others: u16, is_large: Bool, weight: Int }

// A pin of a large net that a batch moves.
pub data MovedPin { net: Net, from: Bay, to: Bay }

pub type Prober {
  run: Run = Run(),
  links: List<Link> = [],
  neighbors: List<Part> = [],
  places: List<u32> = [],  // These are the neighbors'.
  cut_links: List<u32> = [],
  pulls: List<Int>,
  pulled: List<u32> = [],
  gains: Gains,
}

pub fn Prober.new(bay_count: Size) -> Prober {
  Prober { pulls: List.filled(bay_count, 0), gains: Gains(bay_count) }
}

// Takes a run from the start of these parts, and finds its links and its neighbors' places.
simd fn Prober.gather(edit self, graph: Hypergraph, layout: Layout, parts: [Part]) {
  use_vectors()
  @run.gather(graph, parts)
  words = graph.nets.words[..]
  net_count = @run.net_count()
  make_room(edit @links, net_count, Link { first: 0, others: 0, is_large: false, weight: 0 })
  make_room(edit @cut_links, net_count + 1, 0)
  make_room(edit @pulled, min(net_count * largest_small_net, @pulls.size) + 1, 0)
  make_room(
    edit @neighbors,
    min(net_count * largest_small_net, graph.pin_count() * @run.part_count) + 2 * lanes,
    0,
  )
  make_room(edit @places, @neighbors.size, 0)
  edit links = @links[..net_count]
  edit neighbors = @neighbors[..]
  nets = @run.nets[..net_count + lookahead]
  owners = @run.owners[..net_count]
  for part in parts[..@run.part_count] { layout.places.prefetch(part) }

  var count: Size = 0
  for index in 0..net_count {
    prefetch_net(words, nets[index + lookahead])
    net = Int(nets[index])
    size = short_size(words[net])
    is_large = size > largest_small_net
    others = (size - 1) * Int(not is_large)
    owner = owners[index]
    links[index] = Link {
      first: u32(count),
      others: u16(others),
      is_large,
      weight: graph.nets.weight(net),
    }

    each_block(words, net + 1, others, (done, pins) => {
      store_block(edit neighbors, count + done, k => other_pin(pins, k, owner))
    })

    count += others
  }

  neighbors[count..count + lanes].fill(0)
  for at in 0..count by lanes {
    store(edit @places, at, look_up(layout.places, load(neighbors, at)))
  }
}

// Adds a move for each part that has one that loses nothing, and puts the others to sleep.
pub simd fn Prober.propose(
  edit self,
  graph: Hypergraph,
  layout: Layout,
  parts: [Part],
  edit region: Region,
  edit moves: List<Move>,
) {
  claim have_true_weights(moves, graph)

  use_vectors()
  var done = 0
  while done < parts.size {
    @gather(graph, layout, parts[done..])
    for index, part in parts[done..done + @run.part_count] {
      graph.weights.lows.prefetch(part)
      from = layout.bay_of(part)
      (first, end) = (@run.starts[index], @run.starts[index + 1])
      var outlook = @small_outlook(first, end, from)
      margin = outlook.loss - outlook.pull - outlook.unseen
      if margin <= 0 and outlook.unseen > 0 {
        outlook = @add_large_nets(layout, first, end, from, outlook)
      }

      for bay in @pulled[..outlook.bay_count] { @pulls[bay] = 0 }

      if max(outlook.pull, outlook.unseen) < max(outlook.loss, 1) {
        region.put_to_sleep(part, margin)
      } else if outlook.pull > outlook.unseen and not outlook.is_tied {
        moves.push(Move {
          part,
          from,
          to: Bay(outlook.bay),
          gain: outlook.pull - outlook.loss,
          weight: 0,
        })
      } else {
        @gains.estimate(graph, layout, part)
        if @gains.best_neighbor(bay => @gains.of_moving_to(bay) >= 0) is some(to) {
          moves.push(Move { part, from, to, gain: @gains.of_moving_to(to), weight: 0 })
        } else {
          region.put_to_sleep(part, margin)
        }
      }
    }

    done += @run.part_count
  }

  for edit move in moves { move.weight = graph.weights.of(move.part) }
}

// What a part loses by leaving, and which pulls it most of the bays that its small nets reach. The
// first bay_count of `pulled` are those bays. No other pulls by more than `unseen`.
type Outlook {
  loss: Int = 0,
  unseen: Int = 0,
  bay_count: Int = 0,
  bay: u32 = 0,
  pull: Int = 0,
  is_tied: Bool = false,
}

inline fn Outlook.consider(edit self, bay: u32, pull: Int) {
  @is_tied = (pull == @pull) | (@is_tied & (pull < @pull))
  @bay = if pull > @pull { bay } else { @bay }
  @pull = max(@pull, pull)
}

// It counts only the small nets' pulls and losses.
inline fn Prober.small_outlook(edit self, first: Int, end: Int, home: Bay) -> Outlook {
  links = @links[first..end]
  var outlook = Outlook {}, cut_count = 0
  for index, link in links {
    others = first_lanes(link.others)
    at_home = lanes_with(@bays_of(link), home) & others
    outlook.loss += link.weight * Int(at_home != 0)
    outlook.unseen += link.weight * Int(link.is_large)
    @cut_links[cut_count] = u32(index)
    cut_count += Int((at_home != others) & (link.weight > 0))
  }

  for index in @cut_links[..cut_count] {
    link = links[index]
    bays = @bays_of(link)
    each_bay(bays, first_lanes(link.others) & ~lanes_with(bays, home), (bay, _) => {
      @pulled[outlook.bay_count] = bay
      outlook.bay_count += Int(@pulls[bay] == 0)
      @pulls[bay] += link.weight
      outlook.consider(bay, @pulls[bay])
    })
  }

  outlook
}

// A large net may reach many bays, so it only looks for those that the small nets do.
fn Prober.add_large_nets(
  edit self,
  layout: Layout,
  first: Int,
  end: Int,
  home: Bay,
  small: Outlook,
) -> Outlook {
  var outlook = Outlook { loss: small.loss, bay_count: small.bay_count }
  pulled = @pulled[..small.bay_count]
  for index, link in @links[first..end] {
    if not link.is_large { continue }
    spread = layout.spread(@run.nets[first + index])
    if spread.bays.size > widest_estimated_net { continue }
    outlook.loss += link.weight * Int(spread.pins_in(home) > 1)
    outlook.unseen += link.weight * Int(spread.bays.size > 1)

    // But a hub's small nets may reach thousands, so it goes through the shorter list.
    if pulled.size <= spread.bays.size {
      for bay in pulled {
        @pulls[bay] += link.weight * Int(spread.pins_in(Bay(bay)) > 0)
      }
    } else {
      for bay in spread.bays { @pulls[bay] += link.weight * Int(@pulls[bay] > 0) }
    }
  }

  for bay in pulled { outlook.consider(bay, @pulls[bay]) }
  outlook
}

inline fn Prober.bays_of(self, link: Link) -> Row {
  places = load(@places, link.first)
  row_of(u32(0), k => bay_at(places[k]))
}

// Returns how much these moves of a begun batch raise the cost of the small nets, and lists their
// pins on large ones. Each is measured as if the batch's parts moved one at a time, in the order of
// their numbers, so the total is exact however they interfere.
pub simd fn Prober.measure(
  edit self,
  graph: Hypergraph,
  layout: Layout,
  moves: [Move],
  edit outbox: Outbox,
  edit moved_pins: List<MovedPin>,
) -> Int {
  use_vectors()
  parts = moves.map(move => move.part)
  var done = 0, rise = 0
  while done < parts.size {
    @gather(graph, layout, parts[done..])
    for index, Move { part, from, to, .. } in moves[done..done + @run.part_count] {
      for at in @run.starts[index]..@run.starts[index + 1] {
        link = @links[at]
        if link.is_large {
          moved_pins.push(MovedPin { net: @run.nets[at], from, to })
          wake_pins(graph, @run.nets[at], edit outbox)
          continue
        }

        (pins, places) = (load(@neighbors, link.first), load(@places, link.first))
        bays = row_of(u32(0), k => if pins[k] < part {
          next_bay_at(places[k])
        } else {
          bay_at(places[k])
        })

        left_behind = lanes_with(bays, from) & first_lanes(link.others)
        is_new_bay = lanes_with(bays, to) & first_lanes(link.others) == 0
        rise += link.weight * (Int(is_new_bay) - Int(left_behind == 0))

        // A new bay pulls every pin, and a pin that's left alone loses nothing by leaving.
        alone = left_behind * u64(Int(masks.clear_first_set_bit(left_behind) == 0))
        for lane, pin in @neighbors[link.first..link.first + u32(link.others)] {
          changes = Int(is_new_bay) + Int((alone >> lane) & 1)
          outbox.nudge(pin, link.weight * changes, true)
        }
      }
    }

    done += @run.part_count
  }

  rise
}

// A margin supposes the worst of a large net, so the pins' margins stay as they are.
fn wake_pins(graph: Hypergraph, net: Net, edit outbox: Outbox) {
  if graph.nets.has_more_pins_than(net, largest_waking_net) { return }
  for pin in graph.pins(net) { outbox.nudge(pin, 0, true) }
}

// Wakes the pins of those of the notable nets that are cut. A margin starts with 1 for each net,
// so that comes off, along with the most that the net could give to a move.
pub simd fn nudge_notable(graph: Hypergraph, layout: Layout, nets: [Net], edit outbox: Outbox) {
  use_vectors()
  words = graph.nets.words[..]
  for index, net in nets {
    if nets.get(index + lookahead) is some(later) { prefetch_net(words, later) }
    if nets.get(index + lookahead / 2) is some(later) and later + 4 < words.size {
      for pin in 1..=4 { layout.places.prefetch(words[later + pin] & ~head_bit) }
    }

    (pins, weight) = (graph.nets.pins(net), graph.nets.weight(net))
    if pins.size > largest_small_net {
      is_cut = layout.spread(net).bays.size > 1
      for pin in pins { outbox.nudge(pin, 1 + weight, is_cut) }
      continue
    }

    var bays = [u32(0); lanes]
    for lane, pin in pins { bays[lane] = layout.bay_of(pin) }
    its_lanes = first_lanes(pins.size)
    is_cut = lanes_with(bays, bays[0]) & its_lanes != its_lanes
    for lane, pin in pins {
      is_alone = (lanes_with(bays, bays[lane]) & its_lanes).count_ones() == 1
      outbox.nudge(pin, 1 + weight * Int(is_alone), is_cut)
    }
  }
}
