// Looks for conflicts, by pushing each event later until every gap is met.
//
// This is Bellman-Ford with Tarjan's subtree disassembly, which sees a loop as soon as it closes. A
// push that would cause a conflict is noted and not made, so that one pass finds many conflicts.
// Nothing here is proved. The solver checks whatever it finds.
import ./forest { Forest }
import ./network { Fact, Network }
import ./shorten { shorten }

// `days` has a day for each event. If there are no conflicts, those days meet all the facts.
pub data Findings { conflicts: List<List<Fact>>, days: List<Int> }

// Where an event starts if it has no earliest day. No chain of gaps reaches a real date from here.
const long_ago = -(1 << 62)

// While there are loops, pushes run on along ever longer chains. So a pass that has found one takes
// only this many more turns for each event, and leaves any other loops for the next pass.
const turns_after_a_loop = 8

type Search {
  network: read Network,
  gaps_from: List<List<Size>>,
  days: List<Int>,
  pushed_by: List<Size?>,  // This is the gap from an event's parent in the forest.
  forest: Forest,
  conflicts: List<List<Fact>> = [],
  // These keep one mistake from being explained in many slightly different ways.
  explained_dates: Set<(Size, Size)> = Set(),
  looping_gaps: Set<Size> = Set(),  // These push nothing more.
}

// Follows the pushes back from a gap, until `is_start` accepts an event and the days since it.
fn Search.chain_to(self, last: Size, is_start: fn(Size, Int) -> Bool) -> List<Size> {
  var chain = List<Size>(), at = last, days = 0
  loop {
    chain.push(at)
    gap = @network.gaps[at]
    days += gap.days
    if is_start(gap.from, days) { return chain.reversed() }
    at = @pushed_by[gap.from] else panic("a conflict starts at or below a root")
  }
}

// Takes the detours out of a chain that's longer than the `room` that it has to fit in.
fn Search.shortened(self, chain: [Size], room: Int) -> List<Size> {
  excess = chain.sum(at => @network.gaps[at].days) - room
  shorten(@network.gaps, @gaps_from, chain, excess)
}

fn facts_of(chain: [Size]) -> List<Fact> { chain.map(at => Fact.gap(at)) }

fn Search.note_loop(edit self, last: Size) {
  start = @network.gaps[last].to
  chain = @chain_to(last, (event, _) => event == start)
  if chain.any(at => @looping_gaps.has(at)) {
    @looping_gaps.add(last)
    return
  }

  // Two loops that share no gap may still shorten to the same one.
  ring = @shortened(chain, room: 0)
  if not ring.any(at => @looping_gaps.has(at)) { @conflicts.push(facts_of(ring)) }
  @looping_gaps.extend(chain)
  @looping_gaps.extend(ring)
}

// Blames the nearest date that's enough to push the event past its latest day.
fn Search.note_late_event(edit self, last: Size, latest: Int) {
  chain = @chain_to(last, (event, days) => {
    @network.dates[event].earliest is some(earliest) and earliest + days > latest
  })

  (first, late) = (@network.gaps[chain[0]].from, @network.gaps[last].to)
  if @explained_dates.has((first, late)) { return }
  @explained_dates.add((first, late))
  earliest = @network.dates[first].earliest else panic("the chain starts at an earliest day")
  path = @shortened(chain, room: latest - earliest)
  @conflicts.push([Fact.date(first)] + facts_of(path) + [Fact.date(late)])
}

// Returns whether the gap pushed its second event later.
fn Search.push(edit self, at: Size) -> Bool {
  gap = @network.gaps[at]
  day = @days[gap.from] + gap.days
  if day <= @days[gap.to] or @looping_gaps.has(at) { return false }

  if @forest.is_under(gap.from, gap.to) {
    @note_loop(at)
    return false
  }

  if @network.dates[gap.to].latest is some(latest) and day > latest {
    @note_late_event(at, latest)
    return false
  }

  @days[gap.to] = day
  @pushed_by[gap.to] = at
  @forest.move(gap.to, gap.from)
  true
}

// Finds at least one conflict if there are any, but one conflict may hide another.
pub fn search(network: Network) -> Findings {
  size = network.dates.size
  var state = Search {
    network,
    gaps_from: List.filled(size, List<Size>()),
    days: network.dates.map(span => span.earliest else long_ago),
    pushed_by: List.filled<Size?>(size, none),
    forest: Forest.new(size),
  }

  for at, gap in network.gaps { state.gaps_from[gap.from].push(at) }
  var queue = Deque.of(List.filled_by(size, event => event)), is_queued = List.filled(size, true)
  var turns_left = turns_after_a_loop * size
  while turns_left > 0 and queue.pop_front() is some(event) {
    if not state.looping_gaps.is_empty() { turns_left -= 1 }
    is_queued[event] = false

    // What pushed this event has itself been pushed since, so its turn will come again.
    if not state.forest.has(event) { continue }

    for position in 0..state.gaps_from[event].size {
      at = state.gaps_from[event][position]
      pushed = network.gaps[at].to
      if state.push(at) and not is_queued[pushed] {
        is_queued[pushed] = true
        queue.push_back(pushed)
      }
    }
  }

  Findings { conflicts: take state.conflicts, days: take state.days }
}
