// Tallies the jump swaps at one position without trying each window, of which base 256 has 17
// million. A swap leaves its middle digit alone, so the middles that lead to the same two states
// are taken together, and a set that's in few states has few such groups.

part of auditing

// How many ways there are to fill in some of a window's digits. The first of those adds `code` to
// the code's window, and `typed` to the typo's.
type Ways { count: Int, code: Int, typed: Int }

// Ways, by the states that they lead a code and its typo to.
type Routes = Map<(State, State), Ways>

// Adds each jump swap that can come right after the clean digits.
fn Search.add_jump_swaps(self, edit slipped: Layer, clean: Layer) {
  unit = place(@code.machine.radix, clean.length)
  for top in 0..@code.machine.radix {
    for at in 0..clean.tallies.size {
      routes = @jump_swaps(clean.tallies.key_at(at), top, @width - slipped.length)
      @add_routes(edit slipped, clean.tallies.value_at(at), unit, routes)
    }
  }
}

// Adds the tally's low digits with each window on top, where a window's 1 is worth `unit`.
fn Search.add_routes(self, edit slipped: Layer, tally: Tally, unit: Nat, routes: Routes) {
  for at in 0..routes.size {
    ways = routes.value_at(at)
    code_worth = unit.mul(Nat.from_u64(u64(ways.code)))
    typed_worth = unit.mul(Nat.from_u64(u64(ways.typed)))
    slipped.add(routes.key_at(at), tally, code_worth, typed_worth, times: ways.count)
    if slipped.tallies.size > @limit { fail TooManyStates { limit: @limit } }
  }
}

// Follows each window whose highest digit is `top`, from a pair of states.
fn Search.jump_swaps(self, pair: (State, State), top: Int, unread: Int) -> Routes {
  radix = @code.machine.radix
  typed_state = @typed.machine.next(pair.1, top)
  var routes = Routes(), middles_from = Map<State, Routes>()
  for low in 0..radix {
    if low == top { continue }
    code_state = @code.machine.next(pair.0, low)
    middles = middles_from.get_or_insert_by(
      code_state,
      () => @middles((code_state, typed_state), unread + 1),
    )
    for at in 0..middles.size {
      ways = middles.value_at(at).moved(low + radix * radix * top, top + radix * radix * low)
      @follow(edit routes, middles.key_at(at), top, low, unread, ways)
    }
  }

  routes
}

// Follows each middle digit, from the states after a window's lowest digit.
fn Search.middles(self, pair: (State, State), unread: Int) -> Routes {
  radix = @code.machine.radix
  var routes = Routes()
  for digit in 0..radix {
    ways = Ways { count: 1, code: radix * digit, typed: radix * digit }
    @follow(edit routes, pair, digit, digit, unread, ways)
  }

  routes
}

// Adds the ways to the states that one more digit of the code and of the typo lead to, unless the
// unread digits are too few for those.
fn Search.follow(
  self,
  edit routes: Routes,
  pair: (State, State),
  code: Int,
  typed: Int,
  unread: Int,
  ways: Ways,
) {
  next = (@code.machine.next(pair.0, code), @typed.machine.next(pair.1, typed))
  if not @code.shortest.fits(next.0, unread) or not @typed.shortest.fits(next.1, unread) { return }
  at = routes.position_or_insert(next, Ways { ..ways, count: 0 })
  routes.value_at(at).add(ways)
}

fn Ways.add(edit self, other: Ways) {
  count = @count + other.count
  self = if (@code, @typed) <= (other.code, other.typed) {
    Ways { ..self, count }
  } else {
    Ways { ..other, count }
  }
}

fn Ways.moved(self, code: Int, typed: Int) -> Ways {
  Ways { count: @count, code: @code + code, typed: @typed + typed }
}
