// Why the groups of jumps.stet give what trying each window would.
//
// Both add up the same *cells*, each of which is a clean layer with one window on top. The code
// goes by the layer's entries, then the lowest digit and then the middle one, which is the reverse
// of the windows' own order.

part of auditing

// What routes stand for

Ways is Tallied {
  spec fn findings(self) -> Findings {
    Findings { count: @count, first: Pair { code: @code, typed: @typed } }
  }
}

spec fn Search.in_all(self, routes: Routes, code: Int, typed: Int) -> Findings {
  @in_entries(routes.entry_list(), routes.size, code, typed)
}

spec fn Search.leads_to_states(self, routes: Routes) -> Bool {
  every route in routes.entry_list() { @are_states(route.key) }
}

// Each middle digit below `end` that takes two states to ones that accept these rests.
spec fn Search.in_middles(
  self,
  code_state: Int,
  typed_state: Int,
  rests: Pair,
  end: Int,
) -> Findings {
  decreases end

  if end <= 0 { return nothing() }
  (earlier, digit) = (@in_middles(code_state, typed_state, rests, end - 1), end - 1)
  if @code.machine.holds(code_state, digit + @radix() * rests.code)
      and @typed.machine.holds(typed_state, digit + @radix() * rests.typed) {
    earlier.plus(just(@radix() * digit, @radix() * digit))
  } else {
    earlier
  }
}

// The routes have each middle digit below `end`, for all rests above the first `length` digits.
spec fn Search.has_middles(
  self,
  routes: Routes,
  code_state: Int,
  typed_state: Int,
  length: Int,
  end: Int,
) -> Bool {
  opaque

  every rests: Pair {
    if @is_rest(length, rests.code) and @is_rest(length, rests.typed) {
      @in_all(routes, rests.code, rests.typed) == @in_middles(code_state, typed_state, rests, end)
    }
  }
}

// Middles, as whole windows between these two digits.
spec fn Search.between(self, middles: Findings, top: Int, low: Int) -> Findings {
  middles.moved(low + @radix() * @radix() * top, top + @radix() * @radix() * low)
}

// The windows with these outer digits and a middle below `end`, that a pair accepts under a rest.
spec fn Search.in_low(
  self,
  pair: (State, State),
  top: Int,
  rest: Int,
  low: Int,
  end: Int,
) -> Findings {
  if low == top { return nothing() }
  (code_state, typed_state) =
    (@code.machine.target(pair.0, low), @typed.machine.target(pair.1, top))
  rests = Pair { code: top + @radix() * rest, typed: low + @radix() * rest }
  @between(@in_middles(code_state, typed_state, rests, end), top, low)
}

// The same for every middle, and each lowest digit below `end`.
spec fn Search.in_lows(self, pair: (State, State), top: Int, rest: Int, end: Int) -> Findings {
  decreases end

  if end <= 0 { return nothing() }
  @in_lows(pair, top, rest, end - 1).plus(@in_low(pair, top, rest, end - 1, @radix()))
}

spec fn Search.has_lows(
  self,
  routes: Routes,
  pair: (State, State),
  top: Int,
  length: Int,
  end: Int,
) -> Bool {
  opaque

  every rest: AnyNumber {
    if @is_rest(length, rest.value) {
      @in_all(routes, rest.value, rest.value) == @in_lows(pair, top, rest.value, end)
    }
  }
}

// `after` is `before`, and these ways if one more digit leads the pair to accept the rests.
spec fn Search.has_followed(
  self,
  after: Routes,
  before: Routes,
  pair: (State, State),
  code: Int,
  typed: Int,
  length: Int,
  ways: Findings,
) -> Bool {
  opaque

  every rests: Pair {
    was = @in_all(before, rests.code, rests.typed)
    if @is_rest(length, rests.code) and @is_rest(length, rests.typed) {
      @in_all(after, rests.code, rests.typed)
        == if @accepts(pair, code + @radix() * rests.code, typed + @radix() * rests.typed) {
          was.plus(ways)
        } else {
          was
        }
    }
  }
}

// `next` is the pair of states that these digits lead to.
spec fn Search.leads_to(
  self,
  pair: (State, State),
  code: Int,
  typed: Int,
  next: (State, State),
) -> Bool {
  @is_ready()
    and @are_states(pair)
    and 0 <= code < @radix()
    and 0 <= typed < @radix()
    and next.0 == @code.machine.target(pair.0, code)
    and next.1 == @typed.machine.target(pair.1, typed)
}

proof fn following(
  search: Search,
  pair: (State, State),
  code: Int,
  typed: Int,
  next: (State, State),
  rests: Pair,
) {
  require search.leads_to(pair, code, typed, next)
  claim search.accepts(next, rests.code, rests.typed) == search.accepts(
    pair,
    code + search.radix() * rests.code,
    typed + search.radix() * rests.typed,
  )

  reads_digit(search.code.machine, pair.0, code, rests.code)
  reads_digit(search.typed.machine, pair.1, typed, rests.typed)
}

proof fn route_is_dropped(
  search: Search,
  routes: Routes,
  pair: (State, State),
  code: Int,
  typed: Int,
  length: Int,
  ways: Findings,
  next: (State, State),
) {
  require search.leads_to(pair, code, typed, next), search.is_hopeless(next, length)
  claim search.has_followed(routes, routes, pair, code, typed, length, ways)

  prove every rests: Pair {
    if search.is_rest(length, rests.code) and search.is_rest(length, rests.typed) {
      not search.accepts(
        pair,
        code + search.radix() * rests.code,
        typed + search.radix() * rests.typed,
      )
    }
  } by {
    following(search, pair, code, typed, next, rests)
  }
}

proof fn route_is_kept(
  search: Search,
  before: Routes,
  after: Routes,
  pair: (State, State),
  code: Int,
  typed: Int,
  length: Int,
  ways: Findings,
  next: (State, State),
  at: Int,
) {
  require search.leads_to(pair, code, typed, next)
  require gains_at(before.entry_list(), after.entry_list(), next, ways, at)
  claim search.has_followed(after, before, pair, code, typed, length, ways)
  claim if search.leads_to_states(before) { search.leads_to_states(after) }

  prove every rests: Pair {
    was = search.in_all(before, rests.code, rests.typed)
    search.in_all(after, rests.code, rests.typed)
      == if search.accepts(
        pair,
        code + search.radix() * rests.code,
        typed + search.radix() * rests.typed,
      ) {
        was.plus(ways)
      } else {
        was
      }
  } by {
    following(search, pair, code, typed, next, rests)
    entries_gain(search, before.entry_list(), after.entry_list(), next, ways, at, after.size, rests)
  }
}

// `after` is `before`, and the first `end` of the middles between these two digits.
spec fn Search.has_closed(
  self,
  after: Routes,
  before: Routes,
  middles: Routes,
  top: Int,
  low: Int,
  length: Int,
  end: Int,
) -> Bool {
  opaque

  every rest: AnyNumber {
    (code, typed) = (top + @radix() * rest.value, low + @radix() * rest.value)
    if @is_rest(length, rest.value) {
      @in_all(after, rest.value, rest.value) == @in_all(before, rest.value, rest.value)
        .plus(@between(@in_entries(middles.entry_list(), end, code, typed), top, low))
    }
  }
}

proof fn middle_is_closed(
  search: Search,
  first: Routes,
  before: Routes,
  after: Routes,
  middles: Routes,
  top: Int,
  low: Int,
  length: Int,
  at: Int,
) {
  require 0 <= at < middles.size, search.has_closed(before, first, middles, top, low, length, at)

  spec route = middles.entry_list()[at]
  spec gain = search.between(route.value.findings(), top, low)

  require search.has_followed(after, before, route.key, top, low, length, gain)

  claim search.has_closed(after, first, middles, top, low, length, at + 1)
}

proof fn between_adds(search: Search, a: Findings, b: Findings, top: Int, low: Int) {
  claim search.between(a.plus(b), top, low)
    == search.between(a, top, low).plus(search.between(b, top, low))
}

proof fn low_is_done(
  search: Search,
  before: Routes,
  after: Routes,
  middles: Routes,
  pair: (State, State),
  top: Int,
  low: Int,
  length: Int,
) {
  spec code_state = search.code.machine.target(pair.0, low)
  spec typed_state = search.typed.machine.target(pair.1, top)

  require 0 <= low < search.radix(),
    0 <= top < search.radix(),
    low != top,
    1 <= length <= search.width
  require search.has_lows(before, pair, top, length, low)
  require search.has_middles(middles, code_state, typed_state, length - 1, search.radix())
  require search.has_closed(after, before, middles, top, low, length, middles.size)

  claim search.has_lows(after, pair, top, length, low + 1)

  prove every rest: AnyNumber {
    if search.is_rest(length, rest.value) {
      search.in_all(after, rest.value, rest.value) == search.in_lows(pair, top, rest.value, low + 1)
    }
  }
}

// Putting windows on top of a tally

// Each of a tally's low digits, which are `length` long, under each window, and then a rest.
spec fn Search.topped(
  self,
  tally: Findings,
  length: Int,
  windows: Findings,
  rest: Int,
) -> Findings {
  opaque

  first = windows.first else return Findings { count: tally.count * windows.count, first: none }
  tally.times(windows.count)
    .moved(@power(length) * first.code, @power(length) * first.typed)
    .moved(@power(length + 3) * rest, @power(length + 3) * rest)
}

proof fn topped_adds(
  search: Search,
  tally: Findings,
  length: Int,
  a: Findings,
  b: Findings,
  rest: Int,
) {
  claim search.topped(tally, length, a.plus(b), rest)
    == search.topped(tally, length, a, rest).plus(search.topped(tally, length, b, rest))
  claim search.topped(tally, length, nothing(), rest) == nothing()

  unit = search.power(length)
  if a.first is some(one) and b.first is some(other) { keeps_order(unit, one.code, other.code) }
}

proof fn keeps_order(unit: Int, a: Int, b: Int) {
  require unit >= 1
  claim (unit * a < unit * b) == (a < b) and (unit * a == unit * b) == (a == b)
}

// `slipped` is `first`, and the tally under the first `end` of the routes.
spec fn Search.has_routes(
  self,
  slipped: PairLayer,
  first: PairLayer,
  tally: Findings,
  routes: Routes,
  end: Int,
) -> Bool {
  opaque

  every rest: AnyNumber {
    windows = @in_entries(routes.entry_list(), end, rest.value, rest.value)
    @in_layer(slipped, rest.value, rest.value) == @in_layer(first, rest.value, rest.value)
      .plus(@topped(tally, first.length - 3, windows, rest.value))
  }
}

proof fn route_is_added(
  search: Search,
  first: PairLayer,
  before: PairLayer,
  after: PairLayer,
  tally: Findings,
  routes: Routes,
  at: Int,
) {
  require 0 <= at < routes.size, before.length == first.length, after.length == first.length
  require search.has_routes(before, first, tally, routes, at)

  spec (route, length) = (routes.entry_list()[at], first.length - 3)
  spec (ways, unit) = (route.value, search.power(length))
  spec gain = tally.times(ways.count).moved(unit * ways.code, unit * ways.typed)

  require gains(before.tallies.entry_list(), after.tallies.entry_list(), route.key, gain)

  claim search.has_routes(after, first, tally, routes, at + 1)

  prove every rest: AnyNumber {
    windows = search.in_entries(routes.entry_list(), at + 1, rest.value, rest.value)
    search.in_layer(after, rest.value, rest.value)
      == search.in_layer(first, rest.value, rest.value)
        .plus(search.topped(tally, length, windows, rest.value))
  } by {
    earlier = search.in_entries(routes.entry_list(), at, rest.value, rest.value)
    layer_gains(search, before, after, route.key, gain, Pair {
      code: rest.value,
      typed: rest.value,
    })

    topped_adds(search, tally, length, earlier, ways.findings(), rest.value)
  }
}

// Adding up the cells

// The windows that have this highest digit, on top of a layer's first `entries` and under a rest.
spec data Block { clean: PairLayer, entries: Int, top: Int, rest: Int }

spec fn Search.spelled(self, low: Int, middle: Int, top: Int, rest: Int) -> Int {
  low + @radix() * (middle + @radix() * (top + @radix() * rest))
}

spec fn Search.in_cell(self, block: Block, low: Int, middle: Int) -> Findings {
  opaque

  if low == block.top { return nothing() }
  @in_part(
    block.clean,
    block.entries,
    @spelled(low, middle, block.top, block.rest),
    @spelled(block.top, middle, low, block.rest),
  )
}

// The cells with one lowest digit, and a middle below `middles`.
spec fn Search.in_column(self, block: Block, low: Int, middles: Int) -> Findings {
  decreases middles

  if middles <= 0 { return nothing() }
  @in_column(block, low, middles - 1).plus(@in_cell(block, low, middles - 1))
}

spec fn Search.in_columns(self, block: Block, lows: Int, middles: Int) -> Findings {
  decreases lows

  if lows <= 0 { return nothing() }
  @in_columns(block, lows - 1, middles).plus(@in_column(block, lows - 1, middles))
}

spec fn Search.can_grow(self, block: Block) -> Bool {
  @is_ready()
    and @has_states(block.clean)
    and 0 <= block.entries < block.clean.tallies.size
    and 0 <= block.top < @radix()
}

spec fn Block.grown(self) -> Block { Block { ..self, entries: @entries + 1 } }

proof fn part_grows(search: Search, layer: PairLayer, at: Int, code: Int, typed: Int) {
  require 0 <= at < layer.tallies.size

  spec (entry, unit) = (layer.tallies.entry_list()[at], search.power(layer.length))
  spec was = search.in_part(layer, at, code, typed)
  claim search.in_part(layer, at + 1, code, typed)
    == if search.accepts(entry.key, code, typed) {
      was.plus(entry.value.findings().moved(unit * code, unit * typed))
    } else {
      was
    }
}

proof fn window_is_worth(search: Search, length: Int, low: Int, middle: Int, top: Int, rest: Int) {
  spec (radix, unit) = (search.radix(), search.power(length))

  require length >= 0

  claim unit * search.spelled(low, middle, top, rest)
    == unit * (radix * middle + (low + radix * radix * top)) + search.power(length + 3) * rest

  powers_multiply(search.code.machine.radix, length, 3)
}

proof fn cell_grows(search: Search, block: Block, low: Int, middle: Int) {
  require search.can_grow(block), 0 <= low < search.radix(), low != block.top

  spec (entry, radix) = (block.clean.tallies.entry_list()[block.entries], search.radix())
  spec (top, rest, was) = (block.top, block.rest, search.in_cell(block, low, middle))
  spec (code, typed) =
    (middle + radix * (top + radix * rest), middle + radix * (low + radix * rest))
  spec window = search.between(just(radix * middle, radix * middle), top, low)
  claim search.in_cell(block.grown(), low, middle)
    == if search.code.machine.holds(search.code.machine.target(entry.key.0, low), code)
        and search.typed.machine.holds(search.typed.machine.target(entry.key.1, top), typed) {
          was.plus(search.topped(entry.value.findings(), block.clean.length, window, rest))
        } else {
          was
        }

  (whole_code, whole_typed) =
    (search.spelled(low, middle, top, rest), search.spelled(top, middle, low, rest))
  unit = search.power(block.clean.length)
  reads_digit(search.code.machine, entry.key.0, low, code)
  reads_digit(search.typed.machine, entry.key.1, top, typed)
  part_grows(search, block.clean, block.entries, whole_code, whole_typed)
  window_is_worth(search, block.clean.length, low, middle, top, rest)
  window_is_worth(search, block.clean.length, top, middle, low, rest)
  prove search.topped(entry.value.findings(), block.clean.length, window, rest)
    == entry.value.findings().moved(unit * whole_code, unit * whole_typed)
}

proof fn column_grows(search: Search, block: Block, low: Int, middles: Int) {
  require search.can_grow(block), 0 <= low < search.radix()

  spec entry = block.clean.tallies.entry_list()[block.entries]
  spec (tally, length, top, rest) =
    (entry.value.findings(), block.clean.length, block.top, block.rest)
  claim search.in_column(block.grown(), low, middles) == search.in_column(block, low, middles)
    .plus(search.topped(tally, length, search.in_low(entry.key, top, rest, low, middles), rest))

  decreases middles

  radix = search.radix()
  (earlier, middle) = (search.in_low(entry.key, top, rest, low, middles - 1), middles - 1)
  window = search.between(just(radix * middle, radix * middle), top, low)
  topped_adds(search, tally, length, earlier, window, rest)
  if middles <= 0 { return }
  column_grows(search, block, low, middle)
  if low == top { return }

  cell_grows(search, block, low, middle)
  code_state = search.code.machine.target(entry.key.0, low)
  typed_state = search.typed.machine.target(entry.key.1, top)
  rests = Pair { code: top + radix * rest, typed: low + radix * rest }
  between_adds(
    search,
    search.in_middles(code_state, typed_state, rests, middle),
    just(radix * middle, radix * middle),
    top,
    low,
  )
  regrouping(
    search.in_column(block, low, middle),
    search.topped(tally, length, earlier, rest),
    search.in_cell(block, low, middle),
  )
  exchanging(
    search.in_column(block, low, middle),
    search.topped(tally, length, earlier, rest),
    search.in_cell(block, low, middle),
    search.topped(tally, length, window, rest),
  )
}

proof fn columns_grow(search: Search, block: Block, lows: Int) {
  require search.can_grow(block), lows <= search.radix()

  spec (entry, radix) = (block.clean.tallies.entry_list()[block.entries], search.radix())
  spec (tally, length, top, rest) =
    (entry.value.findings(), block.clean.length, block.top, block.rest)
  claim search.in_columns(block.grown(), lows, radix) == search.in_columns(block, lows, radix)
    .plus(search.topped(tally, length, search.in_lows(entry.key, top, rest, lows), rest))

  decreases lows

  earlier = search.in_lows(entry.key, top, rest, lows - 1)
  last = search.in_low(entry.key, top, rest, lows - 1, radix)
  topped_adds(search, tally, length, earlier, last, rest)
  if lows <= 0 { return }
  columns_grow(search, block, lows - 1)
  column_grows(search, block, lows - 1, radix)
  exchanging(
    search.in_columns(block, lows - 1, radix),
    search.topped(tally, length, earlier, rest),
    search.in_column(block, lows - 1, radix),
    search.topped(tally, length, last, rest),
  )
}

proof fn no_cells(search: Search, block: Block, lows: Int, middles: Int) {
  require block.entries == 0 or middles == 0
  claim search.in_columns(block, lows, middles) == nothing()
  decreases lows

  if lows <= 0 { return }
  no_cells(search, block, lows - 1, middles)
  empty_column(search, block, lows - 1, middles)
}

proof fn empty_column(search: Search, block: Block, low: Int, middles: Int) {
  require block.entries == 0 or middles == 0
  claim search.in_column(block, low, middles) == nothing()
  decreases middles

  if middles > 0 { empty_column(search, block, low, middles - 1) }
}

// The jump swaps in all windows before this one.
spec fn Search.in_earlier(
  self,
  clean: PairLayer,
  rest: Int,
  top: Int,
  middle: Int,
  low: Int,
) -> Findings {
  @in_windows(clean, :jump_swap, @power(3) * rest, low + @radix() * (middle + @radix() * top))
}

spec fn Search.is_whole(self, block: Block) -> Bool {
  block.entries == block.clean.tallies.size and 0 <= block.top < @radix() and block.rest >= 0
}

proof fn cell_is_window(search: Search, block: Block, middle: Int, low: Int) {
  require search.is_whole(block), 0 <= middle < search.radix(), 0 <= low < search.radix()
  claim search.in_earlier(block.clean, block.rest, block.top, middle, low + 1)
    == search.in_earlier(block.clean, block.rest, block.top, middle, low)
      .plus(search.in_cell(block, low, middle))

  (radix, top, rest) = (search.code.machine.radix, block.top, block.rest)
  (code, typed) = (search.spelled(low, middle, top, rest), search.spelled(top, middle, low, rest))
  prove search.power(3) == radix * radix * radix
  slips.jump_swap_of(radix, low, middle, top, rest)
  prove search.in_retyped(
    block.clean,
    :jump_swap,
    code,
    Slip.jump_swap.lowest_typos(radix, code).size,
  ) == search.in_cell(block, low, middle)
}

// The cells with one middle digit, and a lowest one below `lows`.
spec fn Search.in_row(self, block: Block, middle: Int, lows: Int) -> Findings {
  decreases lows

  if lows <= 0 { return nothing() }
  @in_row(block, middle, lows - 1).plus(@in_cell(block, lows - 1, middle))
}

proof fn columns_gain_row(search: Search, block: Block, middle: Int, lows: Int) {
  require middle >= 0
  claim search.in_columns(block, lows, middle + 1)
    == search.in_columns(block, lows, middle).plus(search.in_row(block, middle, lows))
  decreases lows

  if lows <= 0 { return }
  columns_gain_row(search, block, middle, lows - 1)
}

proof fn row_is_windows(search: Search, block: Block, middle: Int, lows: Int) {
  require search.is_whole(block), 0 <= middle < search.radix(), 0 <= lows <= search.radix()

  spec first = search.in_earlier(block.clean, block.rest, block.top, middle, 0)
  claim search.in_earlier(block.clean, block.rest, block.top, middle, lows)
    == first.plus(search.in_row(block, middle, lows))

  decreases lows

  if lows == 0 { return }
  row_is_windows(search, block, middle, lows - 1)
  cell_is_window(search, block, middle, lows - 1)
}

proof fn block_is_windows(search: Search, block: Block, middles: Int) {
  require search.is_whole(block), 0 <= middles <= search.radix()

  spec (first, radix) =
    (search.in_earlier(block.clean, block.rest, block.top, 0, 0), search.radix())
  claim search.in_earlier(block.clean, block.rest, block.top, middles, 0)
    == first.plus(search.in_columns(block, radix, middles))

  decreases middles

  if middles == 0 {
    no_cells(search, block, radix, 0)
    return
  }

  block_is_windows(search, block, middles - 1)
  row_is_windows(search, block, middles - 1, radix)
  columns_gain_row(search, block, middles - 1, radix)
}

// `slipped` is `first`, and the windows whose highest digit is below `top`, and those with `top` on
// the first `entries` of the clean layer.
spec fn Search.has_blocks(
  self,
  slipped: PairLayer,
  first: PairLayer,
  clean: PairLayer,
  top: Int,
  entries: Int,
) -> Bool {
  opaque

  every rest: AnyNumber {
    block = Block { clean, entries, top, rest: rest.value }
    if @is_rest(first.length, rest.value) {
      @in_layer(slipped, rest.value, rest.value)
        == @in_layer(first, rest.value, rest.value)
          .plus(@in_earlier(clean, rest.value, top, 0, 0))
          .plus(@in_columns(block, @radix(), @radix()))
    }
  }
}

proof fn block_begins(
  search: Search,
  first: PairLayer,
  slipped: PairLayer,
  clean: PairLayer,
  top: Int,
) {
  spec radix = search.radix()

  require search.has_windows(slipped, first, clean, :jump_swap, radix * radix * top, 0)

  claim search.has_blocks(slipped, first, clean, top, 0)

  prove every rest: AnyNumber {
    search.in_columns(Block { clean, entries: 0, top, rest: rest.value }, radix, radix) == nothing()
  } by {
    no_cells(search, Block { clean, entries: 0, top, rest: rest.value }, radix, radix)
  }
}

proof fn entry_is_added(
  search: Search,
  first: PairLayer,
  before: PairLayer,
  after: PairLayer,
  clean: PairLayer,
  routes: Routes,
  top: Int,
  at: Int,
) {
  require search.can_grow(Block { clean, entries: at, top, rest: 0 })
  require first.length == clean.length + 3, before.length == first.length

  spec (entry, radix) = (clean.tallies.entry_list()[at], search.radix())

  require search.has_blocks(before, first, clean, top, at)
  require search.has_lows(routes, entry.key, top, first.length, radix)
  require search.has_routes(after, before, entry.value.findings(), routes, routes.size)

  claim search.has_blocks(after, first, clean, top, at + 1)

  prove every rest: AnyNumber {
    block = Block { clean, entries: at + 1, top, rest: rest.value }
    if search.is_rest(first.length, rest.value) {
      search.in_layer(after, rest.value, rest.value)
        == search.in_layer(first, rest.value, rest.value)
          .plus(search.in_earlier(clean, rest.value, top, 0, 0))
          .plus(search.in_columns(block, radix, radix))
    }
  } by {
    block = Block { clean, entries: at, top, rest: rest.value }
    columns_grow(search, block, radix)
  }
}

proof fn block_ends(
  search: Search,
  first: PairLayer,
  slipped: PairLayer,
  clean: PairLayer,
  top: Int,
) {
  spec radix = search.radix()

  require 0 <= top < radix, search.has_blocks(slipped, first, clean, top, clean.tallies.size)

  claim search.has_windows(slipped, first, clean, :jump_swap, radix * radix * (top + 1), 0)

  prove every rest: AnyNumber {
    if search.is_rest(first.length, rest.value) {
      search.in_layer(slipped, rest.value, rest.value)
        == search.in_layer(first, rest.value, rest.value)
          .plus(search.in_earlier(clean, rest.value, top, radix, 0))
    }
  } by {
    block = Block { clean, entries: clean.tallies.size, top, rest: rest.value }
    block_is_windows(search, block, radix)
  }
}
