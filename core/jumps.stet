// Tallies the jump swaps at one position without trying each window, of which base 256 has 17
// million. A swap leaves its middle digit alone, so the middles that lead to the same two states
// are taken together, and a set that's in few states has few such groups.

part of auditing

// How many ways there are to fill in some of a window's digits. The first of those adds `code` to
// the code's window, and `typed` to the typo's.
//
// This is a Tally in plain Ints, which are enough for three digits. It stays a type of its own for
// speed: a Tally allocates at each addition, and Ways are added to in the innermost loop.
type Ways { count: Int, code: Int, typed: Int }

// Ways, by the states that they lead a code and its typo to, as a PairLayer has tallies.
type Routes = Map<(State, State), Ways>

// Adds each jump swap that can come right after the clean digits.
fn Search.add_jump_swaps(self, edit slipped: PairLayer, clean: PairLayer) {
  proved require @is_ready(), @has_states(slipped), @has_states(clean)
  proved require slipped.length == clean.length + 3, slipped.length <= @width
  claim if @has_room_for_pairs() { succeeds }
  claim if succeeds {
    slipped.length == old slipped.length
      and @has_states(slipped)
      and @has_windows(slipped, old slipped, clean, :jump_swap, @power(3), 0)
  }

  radix = @code.machine.radix
  unit = place(radix, clean.length)
  for top in 0..radix {
    invariant @has_windows(slipped, old slipped, clean, :jump_swap, radix * radix * top, 0)

    // This pairs with `block_ends`: the loop between them goes by entries, and not by windows.
    proof block_begins(self, old slipped, slipped, clean, top)
    for at in 0..clean.tallies.size {
      // The windows with this highest digit are on top of the entries so far.
      invariant @has_blocks(slipped, old slipped, clean, top, at)

      spec before = slipped
      routes = @jump_swaps(clean.tallies.key_at(at), top, slipped.length)
      @add_routes(edit slipped, clean.tallies.value_at(at), unit, routes)
      proof entry_is_added(self, old slipped, before, slipped, clean, routes, top, at)
    }

    proof block_ends(self, old slipped, slipped, clean, top)
  }

  prove @power(3) == radix * radix * radix
}

// Adds the tally's low digits with each window on top, where a window's 1 is worth `unit`.
fn Search.add_routes(self, edit slipped: PairLayer, tally: Tally, unit: Nat, routes: Routes) {
  proved require @has_states(slipped), @leads_to_states(routes)
  proved require unit.value() == @power(slipped.length - 3)
  claim if @has_room_for_pairs() { succeeds }
  claim if succeeds {
    slipped.length == old slipped.length
      and @has_states(slipped)
      and @has_routes(slipped, old slipped, tally.findings(), routes, routes.size)
  }

  for at in 0..routes.size {
    spec before = slipped
    ways = routes.value_at(at)
    code_worth = unit.mul(Nat.from_u64(u64(ways.code)))
    typed_worth = unit.mul(Nat.from_u64(u64(ways.typed)))
    @add(edit slipped, routes.key_at(at), tally, code_worth, typed_worth, times: ways.count)
    proof route_is_added(self, old slipped, before, slipped, tally.findings(), routes, at)
  }
}

// Follows each window whose highest digit is `top`, from a pair of states. Here and below, `length`
// is how many of a code's digits will then have been read.
fn Search.jump_swaps(self, pair: (State, State), top: Int, length: Int) -> Routes {
  proved require @is_ready(), @are_states(pair), 0 <= top < @radix(), 1 <= length <= @width
  claim @leads_to_states(result) and @has_lows(result, pair, top, length, @radix())

  radix = @code.machine.radix
  typed_state = @typed.machine.next(pair.1, top)
  var routes = Routes(), middles_from = Map<State, Routes>()
  for low in 0..radix {
    invariant @leads_to_states(routes) and @has_lows(routes, pair, top, length, low)
    invariant every state, known in middles_from {
      @leads_to_states(known) and @has_middles(known, state, typed_state, length - 1, radix)
    }

    if low == top { continue }
    code_state = @code.machine.next(pair.0, low)
    if not middles_from.has(code_state) {
      middles_from[code_state] = @middles((code_state, typed_state), length - 1)
    }

    spec before = routes
    middles = middles_from[code_state]
    @close(edit routes, middles, top, low, length)
    proof low_is_done(self, before, routes, middles, pair, top, low, length)
  }

  routes
}

// Follows each middle digit, from the states after a window's lowest digit.
fn Search.middles(self, pair: (State, State), length: Int) -> Routes {
  proved require @is_ready(), @are_states(pair), 0 <= length <= @width
  claim @leads_to_states(result) and @has_middles(result, pair.0, pair.1, length, @radix())

  radix = @code.machine.radix
  var routes = Routes()
  for digit in 0..radix {
    invariant @leads_to_states(routes) and @has_middles(routes, pair.0, pair.1, length, digit)

    ways = Ways { count: 1, code: radix * digit, typed: radix * digit }
    @follow(edit routes, pair, digit, digit, length, ways)
  }

  routes
}

// Adds the windows that have these middles between `top` and `low`.
fn Search.close(self, edit routes: Routes, middles: Routes, top: Int, low: Int, length: Int) {
  proved require @is_ready(), @leads_to_states(routes), @leads_to_states(middles)
  proved require 0 <= top < @radix(), 0 <= low < @radix(), 0 <= length <= @width
  claim @leads_to_states(routes)
    and @has_closed(routes, old routes, middles, top, low, length, middles.size)

  radix = @code.machine.radix
  for at in 0..middles.size {
    spec before = routes
    ways = middles.value_at(at).moved(low + radix * radix * top, top + radix * radix * low)
    @follow(edit routes, middles.key_at(at), top, low, length, ways)
    proof middle_is_closed(self, old routes, before, routes, middles, top, low, length, at)
  }
}

// Adds the ways to the states that one more digit of the code and of the typo lead to, unless the
// unread digits are too few for those.
fn Search.follow(
  self,
  edit routes: Routes,
  pair: (State, State),
  code: Int,
  typed: Int,
  length: Int,
  ways: Ways,
) {
  proved require @is_ready(), @leads_to_states(routes), @are_states(pair)
  proved require 0 <= code < @radix(), 0 <= typed < @radix(), 0 <= length <= @width
  claim @leads_to_states(routes)
    and @has_followed(routes, old routes, pair, code, typed, length, ways.findings())

  next = (@code.machine.next(pair.0, code), @typed.machine.next(pair.1, typed))
  if not @fits(next, length) {
    proof route_is_dropped(self, routes, pair, code, typed, length, ways.findings(), next)
    return
  }

  at = routes.position_or_insert(next, Ways { ..ways, count: 0 })
  routes.value_at(at).add(ways)
  proof route_is_kept(
    self,
    old routes,
    routes,
    pair,
    code,
    typed,
    length,
    ways.findings(),
    next,
    at,
  )
}

fn Ways.add(edit self, other: Ways) {
  claim @findings() == (old self).findings().plus(other.findings())

  @count += other.count
  if (other.code, other.typed) < (@code, @typed) { self = Ways { ..other, count: @count } }
}

fn Ways.moved(self, code: Int, typed: Int) -> Ways {
  claim result.findings() == @findings().moved(code, typed)

  Ways { count: @count, code: @code + code, typed: @typed + typed }
}
