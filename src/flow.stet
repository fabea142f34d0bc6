// Searches for the cheapest shifts for one run of need.
//
// This is a minimum-cost flow along a line of time. If at most N custodians are missing at once, N
// units flow from the first minute to the last. Where M are missing, only N - M units can pass for
// free, so the other M have to take edges that stand for paid shifts.
import graph
import ./candidates
import ./need { Shortfall }
import ./overtime { Shift, Terms }
import ./premiums { PremiumDay }
import ./ranks
import ./spans { Span }

// Edges cost sixtieths of a cent, which is cents an hour times minutes. Each shift adds a token
// amount, so that a tie goes to fewer shifts, or to an extension before a call-in.
const extension_token = 2
const call_in_token = 3

const unlimited = u32.max_value()

// What `search` makes as low as it can, which is the unrounded pay and the tokens.
pub fn price(shifts: [Shift], terms: Terms, days: [PremiumDay]) -> Int {
  shifts.sum(shift => {
    token = if shift.kind is :call_in { call_in_token } else { extension_token }
    terms.unrounded_pay(shift, days) + token
  })
}

// Returns shifts that cover the `run` at the lowest price, if each extension also costs its
// `surcharge`. No call-in's pay starts before the `window`, though its minimum period may run on
// past it.
pub fn search(
  window: Span,
  run: [Shortfall],
  offers: [Shift],
  terms: Terms,
  days: [PremiumDay],
  surcharge: fn(Shift) -> Int,
) -> List<Shift> {
  proved require every offer in offers { offer.span.overlaps(window) }
  claim every shift in result { shift.is_on_offer(offers) }

  peak = run.map(shortfall => shortfall.missing()).max() else panic("a run isn't empty")

  var network = Network.new(candidates.times_within(window, run, offers, terms, days))
  missing = network.missing_counts(run)
  network.add_free_edges(missing, peak)
  call_ins = network.add_call_ins(missing, terms, days)
  var extensions = List<Choice>()
  for offer in offers {
    invariant every choice in extensions { choice.shift.is_on_offer(offers) }

    extensions += network.add_extension(offer, window, shift => {
      terms.unrounded_pay(shift, days) + surcharge(shift)
    })
  }

  flows = network.solve(peak)
  extended = extensions.filter(choice => flows[choice.edge] > 0).map(choice => choice.shift)
  extended + network.trimmed(chosen_call_ins(call_ins, flows), extended, missing)
}

// Node i stands for `times[i]`, and any other nodes come after those. An edge's number is its
// position in `edges`.
type Network { times: List<Int>, node_count: Size, edges: List<Edge> }
type Edge { from: Int, to: Int, capacity: u32, cost: u32 }

// An extension that's worked if its edge carries a unit.
type Choice { shift: Shift, edge: Int }

// An edge whose flow is a number of call-ins that start at a time, or that end at it.
type Count { time: Int, edge: Int }
type CallInEdges { starts: List<Count> = [], ends: List<Count> = [] }

fn Network.new(take times: List<Int>) -> Network {
  Network { node_count: times.size, times, edges: [] }
}

// Returns the first of the new nodes.
fn Network.add_nodes(edit self, count: Size) -> Int {
  @node_count += count
  @node_count - count
}

// Weeks of unchanging need can cost more than one edge holds, and then several are joined in a row.
fn Network.add_edge(edit self, from: Int, to: Int, capacity: u32, cost: Int) -> Int {
  var tail = from, unpaid = cost
  while unpaid > u32.max_value() {
    joint = @add_nodes(1)
    @edges.push(Edge { from: tail, to: joint, capacity, cost: u32.max_value() })
    tail = joint
    unpaid -= u32.max_value()
  }

  @edges.push(Edge { from: tail, to, capacity, cost: u32(unpaid) })
  @edges.size - 1
}

// Returns the node of the last time that isn't after `minute`.
fn Network.node_at(self, minute: Int) -> Int { @times.partition_point(time => time <= minute) - 1 }

// Returns how many custodians are missing between each time and the next.
fn Network.missing_counts(self, run: [Shortfall]) -> List<Int> {
  var missing = List.filled(@times.size - 1, 0)
  for shortfall in run {
    for i in @node_at(shortfall.span.start)..@node_at(shortfall.span.end) {
      missing[i] = shortfall.missing()
    }
  }

  missing
}

fn Network.add_free_edges(edit self, missing: [Int], peak: Int) {
  for i, count in missing {
    _ = @add_edge(i, i + 1, u32(peak - count), 0)
    _ = @add_edge(i + 1, i, unlimited, 0)  // This lets more custodians work than are needed.
  }
}

fn call_in_pay(start: Int, end: Int, terms: Terms, days: [PremiumDay]) -> Int {
  terms.call_in_rate.units * (end - start) + premiums.earned(days, start, end - start)
}

// A call-in pays for its minimum period by jumping to a second line of nodes. It moves along that
// line at the hourly rate, and can leave at any time. That takes far fewer edges than one for each
// start and end.
//
// With a longest call-in, the line is cut into blocks, so that nobody can move along it too far.
fn Network.add_call_ins(
  edit self,
  missing: [Int],
  terms: Terms,
  days: [PremiumDay],
) -> CallInEdges {
  minimum = terms.min_call_in_minutes
  blocks = @block_starts(missing, terms)
  working = @add_nodes(@times.size)

  var edges = CallInEdges {}
  for i in 0..@times.size {
    time = @times[i]
    if i > 0 and blocks[i] == blocks[i - 1] {
      pay = call_in_pay(@times[i - 1], time, terms, days)
      _ = @add_edge(working + i - 1, working + i, unlimited, pay)
    }

    after_minimum = working + @node_at(time + minimum)
    cost = call_in_pay(time, time + minimum, terms, days) + call_in_token
    edges.starts.push(Count { time, edge: @add_edge(i, after_minimum, unlimited, cost) })
    edges.ends.push(Count { time, edge: @add_edge(working + i, i, unlimited, 0) })
  }

  if terms.max_call_in_minutes is some(longest) {
    @add_limited_call_ins(edit edges, working, blocks, longest, terms, days)
  }

  edges
}

// No block is wider than the times at which a call-in may end. In the block that its minimum period
// ends in, it jumps to the earliest of those on the `working` line. In each later block, it jumps
// to the latest on a third line, and moves back from there. It pays as far as that block's start
// with the jump, and for the rest as it leaves.
fn Network.add_limited_call_ins(
  edit self,
  edit edges: CallInEdges,
  working: Int,
  blocks: [Int],
  longest: Int,
  terms: Terms,
  days: [PremiumDay],
) {
  backward = @add_nodes(@times.size)
  for i in 0..@times.size {
    time = @times[i]
    if i > 0 and blocks[i] == blocks[i - 1] {
      _ = @add_edge(backward + i, backward + i - 1, unlimited, 0)
    }

    rest = call_in_pay(blocks[i], time, terms, days)
    edges.ends.push(Count { time, edge: @add_edge(backward + i, i, unlimited, rest) })

    after_minimum = time + terms.min_call_in_minutes
    earliest = @node_at(after_minimum) + 1
    if earliest < @times.size and blocks[earliest] <= after_minimum {
      cost = call_in_pay(time, @times[earliest], terms, days) + call_in_token
      edges.starts.push(Count { time, edge: @add_edge(i, working + earliest, unlimited, cost) })
    }

    var latest = @node_at(time + longest)
    while blocks[latest] > after_minimum {
      cost = call_in_pay(time, blocks[latest], terms, days) + call_in_token
      edges.starts.push(Count { time, edge: @add_edge(i, backward + latest, unlimited, cost) })
      latest = @node_at(blocks[latest] - 1)
    }
  }
}

// Returns the first minute of the block that each time is in. A block has at most a minute for each
// length that a call-in may be paid for, so without a longest call-in there's only one.
//
// The blocks settle ties between equally cheap plans. So they're counted from where the need last
// began, which is the same on any day that has the same bookings.
fn Network.block_starts(self, missing: [Int], terms: Terms) -> List<Int> {
  longest = terms.max_call_in_minutes else return List.filled(@times.size, @times[0])
  width = longest - terms.min_call_in_minutes + 1
  var origin = @times[0], starts = List<Int>()
  for i, time in @times {
    if 0 < i < missing.size and missing[i - 1] == 0 and missing[i] > 0 { origin = time }
    starts.push(time - (time - origin) % width)
  }

  starts
}

// There's an edge for each length that the extension could have. They share a node that only one
// unit can pass through, since only one custodian is on offer.
fn Network.add_extension(
  edit self,
  offer: Shift,
  window: Span,
  pay: fn(Shift) -> Int,
) -> List<Choice> {
  proved require @times.is_sorted() and @times.has(max(offer.span.start, window.start))
  claim every choice in result { choice.shift.is_part_of(offer) }

  first = @node_at(max(offer.span.start, window.start))
  last = @node_at(offer.span.end)
  custodian = @add_nodes(1)
  is_early = offer.kind is :come_early(_)
  _ = if is_early { @add_edge(custodian, last, 1, 0) } else { @add_edge(first, custodian, 1, 0) }

  var choices = List<Choice>()
  for i in first..last {
    (from, to, span) = if is_early {
      (i, custodian, Span { ..offer.span, start: @times[i] })
    } else {
      (custodian, i + 1, Span { ..offer.span, end: @times[i + 1] })
    }

    shift = Shift { kind: offer.kind, span }
    edge = @add_edge(from, to, 1, pay(shift) + extension_token)
    choices.push(Choice { shift, edge })
  }

  choices
}

// Sends `units` from the first time to the last, and returns how many each edge carries.
fn Network.solve(self, units: Int) -> List<u32> {
  linked = graph.Network.from_edges(@node_count, @edges.map(edge => (edge.from, edge.to)))
    else panic("every edge joins two nodes")
  capacities = @edges.map(edge => edge.capacity)
  linked.min_cost_flow(
    0,
    @times.size - 1,
    capacities,
    @edges.map(edge => edge.cost),
    units,
  ).edge_flows
}

// Pairs each end with the earliest start that's still open. They've all had their minimum periods
// by then, and none is too long, which another pairing wouldn't ensure.
fn chosen_call_ins(edges: CallInEdges, flows: [u32]) -> List<Shift> {
  starts = edges.starts.flat_map(at => List.filled(flows[at.edge], at.time)).sorted()
  ends = edges.ends.flat_map(at => List.filled(flows[at.edge], at.time)).sorted()
  List.filled_by(starts.size, i => Shift {
    kind: :call_in,
    span: Span { start: starts[i], end: ends[i] },
  })
}

// Cuts each call-in down to run from its first duty to its last. That can change its rank, and so
// its duties, so this is repeated until nothing is cut.
fn Network.trimmed(self, call_ins: [Shift], extensions: [Shift], missing: [Int]) -> List<Shift> {
  claim every shift in result { shift.kind is :call_in }

  var left = copy missing, shifts = List<Shift>(), is_cut = false
  for shift in ranks.in_order(extensions + call_ins) {
    var first = max(@node_at(shift.span.start), 0), last = @node_at(shift.span.end)
    if shift.kind is :call_in {
      while left[first] <= 0 { first += 1 }
      while left[last - 1] <= 0 { last -= 1 }
      span = Span { start: @times[first], end: @times[last] }
      if span != shift.span { is_cut = true }
      shifts.push(Shift { kind: :call_in, span })
    }

    for i in first..last { left[i] -= 1 }
  }

  if is_cut { @trimmed(shifts, extensions, missing) } else { shifts }
}
