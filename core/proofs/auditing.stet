// Why the layers of auditing.stet give what trying each mistake would.
//
// A layer has only read the low digits of its codes. So each fact about one is stated for all the
// *rests* that the unread digits can be: with those on top, it has just the mistakes that it
// should.

part of auditing

spec data Pair { code: Int, typed: Int }

// What a Tally says: how many mistakes there are, and the first.
spec data Findings { count: Int, first: Pair? }

spec fn nothing() -> Findings { Findings { count: 0, first: none } }

spec fn just(code: Int, typed: Int) -> Findings {
  Findings { count: 1, first: Pair { code, typed } }
}

spec fn Pair.is_up_to(self, code: Int, typed: Int) -> Bool {
  @code < code or (@code == code and @typed <= typed)
}

spec fn Findings.plus(self, other: Findings) -> Findings {
  is_first = if other.first is some(theirs) {
    @first is some(own) and own.is_up_to(theirs.code, theirs.typed)
  } else {
    true
  }

  Findings { count: @count + other.count, first: if is_first { @first } else { other.first } }
}

spec fn Findings.moved(self, code: Int, typed: Int) -> Findings {
  first = @first else return self
  Findings { count: @count, first: Pair { code: first.code + code, typed: first.typed + typed } }
}

spec fn Findings.times(self, factor: Int) -> Findings {
  Findings { count: @count * factor, first: @first }
}

// A Tally, or the small form of one that jumps.stet has. The lemmas about entries serve both.
trait Tallied {
  spec findings(self) -> Findings
}

Tally is Tallied {
  spec fn findings(self) -> Findings {
    first = @first else return Findings { count: @count.value(), first: none }
    Findings {
      count: @count.value(),
      first: Pair { code: first.code.value(), typed: first.typed.value() },
    }
  }
}

spec fn Search.radix(self) -> Int { @code.machine.radix }

spec fn Search.power(self, length: Int) -> Int { power(@code.machine.radix, length) }

spec fn Search.is_ready(self) -> Bool {
  @code.machine.radix == @typed.machine.radix
    and (identical(@typed.machine, @code.machine) or @typed.machine.accepts.size == 1)
    and @code.shortest.is_for(@code.machine, @width)
    and @typed.shortest.is_for(@typed.machine, @width)
}

// What's found by trying each mistake

spec fn Search.in_pair(self, code: Int, typed: Int) -> Findings {
  if @code.machine.holds(0, code) and @typed.machine.holds(0, typed) {
    just(code, typed)
  } else {
    nothing()
  }
}

// A code with each of the first `end` of its typos.
spec fn Search.in_typos(self, code: Int, typos: [Int], end: Int) -> Findings {
  decreases end

  if end <= 0 { return nothing() }
  @in_typos(code, typos, end - 1).plus(@in_pair(code, typos.get(end - 1) else 0))
}

// The codes from `start` up to `end`, with each slip that's in their lowest `length` digits.
spec fn Search.in_codes(self, kind: Slip, length: Int, start: Int, end: Int) -> Findings {
  decreases end - start

  if end <= start { return nothing() }
  typos = kind.typos(@code.machine.radix, end - 1, length)
  @in_codes(kind, length, start, end - 1).plus(@in_typos(end - 1, typos, typos.size))
}

// The same, with each slip at one position.
spec fn Search.in_codes_at(self, kind: Slip, position: Int, start: Int, end: Int) -> Findings {
  decreases end - start

  if end <= start { return nothing() }
  typos = kind.typos_at(@code.machine.radix, end - 1, position)
  @in_codes_at(kind, position, start, end - 1).plus(@in_typos(end - 1, typos, typos.size))
}

// A pair, and those that follow it in step, which are `size` in all.
spec fn Search.in_run(self, code: Int, typed: Int, size: Int) -> Findings {
  decreases size

  if size <= 0 { return nothing() }
  @in_run(code, typed, size - 1).plus(@in_pair(code + size - 1, typed + size - 1))
}

// The runs for a rest and each of the first `end` of its typos, where a rest's 1 is worth `unit`.
spec fn Search.in_runs(self, unit: Int, rest: Int, typos: [Int], end: Int, size: Int) -> Findings {
  decreases end

  if end <= 0 { return nothing() }
  @in_runs(unit, rest, typos, end - 1, size)
    .plus(@in_run(unit * rest, unit * (typos.get(end - 1) else 0), size))
}

// What a layer stands for

type Entry<T> = MapEntry<(State, State), T>

spec fn Search.accepts(self, pair: (State, State), code: Int, typed: Int) -> Bool {
  @code.machine.holds(pair.0, code) and @typed.machine.holds(pair.1, typed)
}

// The tallies, among the first `end`, whose states accept these rests.
spec fn Search.in_entries<T: Tallied>(
  self,
  entries: [Entry<T>],
  end: Int,
  code: Int,
  typed: Int,
) -> Findings {
  decreases end

  if end <= 0 { return nothing() }
  earlier = @in_entries(entries, end - 1, code, typed)
  if entries.get(end - 1) is some(entry) and @accepts(entry.key, code, typed) {
    earlier.plus(entry.value.findings())
  } else {
    earlier
  }
}

// The same, as whole numbers with those rests on top.
spec fn Search.in_part(self, layer: PairLayer, end: Int, code: Int, typed: Int) -> Findings {
  opaque

  unit = @power(layer.length)
  @in_entries(layer.tallies.entry_list(), end, code, typed).moved(unit * code, unit * typed)
}

spec fn Search.in_layer(self, layer: PairLayer, code: Int, typed: Int) -> Findings {
  @in_part(layer, layer.tallies.size, code, typed)
}

spec fn Search.is_rest(self, length: Int, rest: Int) -> Bool { 0 <= rest < @power(@width - length) }

// The pair accepts no rests that fit above the first `length` digits.
spec fn Search.is_hopeless(self, pair: (State, State), length: Int) -> Bool {
  opaque

  every rests: Pair {
    if @is_rest(length, rests.code) and @is_rest(length, rests.typed) {
      not @accepts(pair, rests.code, rests.typed)
    }
  }
}

proof fn accepted_pair_fits(search: Search, pair: (State, State), length: Int) {
  spec (code, typed, unread) = (search.code, search.typed, search.width - length)

  require search.is_ready(), search.are_states(pair), 0 <= length <= search.width

  claim (code.shortest.length(pair.0) <= unread and typed.shortest.length(pair.1) <= unread)
    or search.is_hopeless(pair, length)

  prove every rests: Pair {
    if search.is_rest(length, rests.code)
        and search.is_rest(length, rests.typed)
        and search.accepts(pair, rests.code, rests.typed) {
      code.shortest.length(pair.0) <= unread and typed.shortest.length(pair.1) <= unread
    }
  } by {
    shortest.member_fits(code.shortest, code.machine, search.width, pair.0, rests.code, unread)
    shortest.member_fits(typed.shortest, typed.machine, search.width, pair.1, rests.typed, unread)
  }
}

// The layer has all low digits, typed correctly.
spec fn Search.is_clean(self, layer: PairLayer) -> Bool {
  opaque

  unit = @power(layer.length)
  every rests: Pair {
    if @is_rest(layer.length, rests.code) and @is_rest(layer.length, rests.typed) {
      @in_layer(layer, rests.code, rests.typed)
        == @in_run(unit * rests.code, unit * rests.typed, unit)
    }
  }
}

// The layer has all low digits, with each slip that's in the lowest `length` of them.
spec fn Search.is_slipped(self, layer: PairLayer, kind: Slip, length: Int) -> Bool {
  opaque

  unit = @power(layer.length)
  every rest: AnyNumber {
    if @is_rest(layer.length, rest.value) {
      @in_layer(layer, rest.value, rest.value)
        == @in_codes(kind, length, unit * rest.value, unit * rest.value + unit)
    }
  }
}

// What each step adds to a layer

// The entry at this position, which may be new, is the pair's, and only it has changed.
spec fn gains_at<T: Tallied>(
  before: [Entry<T>],
  after: [Entry<T>],
  pair: (State, State),
  gain: Findings,
  at: Int,
) -> Bool {
  0 <= at <= before.size
    and after.size == max(before.size, at + 1)
    and after[at].key == pair
    and (every other in 0..before.size { other == at or identical(after[other], before[other]) })
    and if at < before.size {
      before[at].key == pair
        and after[at].value.findings() == before[at].value.findings().plus(gain)
    } else {
      after[at].value.findings() == gain
    }
}

spec fn gains<T: Tallied>(
  before: [Entry<T>],
  after: [Entry<T>],
  pair: (State, State),
  gain: Findings,
) -> Bool {
  any at in 0..after.size { gains_at(before, after, pair, gain, at) }
}

// `longer` is `first`, and the first `end` entries of `shorter` with these digits on top.
spec fn Search.is_extended(
  self,
  longer: PairLayer,
  first: PairLayer,
  shorter: PairLayer,
  code: Int,
  typed: Int,
  end: Int,
) -> Bool {
  opaque

  size = @power(first.length - shorter.length)
  every rests: Pair {
    if @is_rest(first.length, rests.code) and @is_rest(first.length, rests.typed) {
      @in_layer(longer, rests.code, rests.typed) == @in_layer(first, rests.code, rests.typed)
        .plus(@in_part(shorter, end, code + size * rests.code, typed + size * rests.typed))
    }
  }
}

// A layer with each digit below `end` on top.
spec fn Search.in_rows(self, layer: PairLayer, code: Int, typed: Int, end: Int) -> Findings {
  decreases end

  if end <= 0 { return nothing() }
  @in_rows(layer, code, typed, end - 1)
    .plus(@in_layer(layer, end - 1 + @radix() * code, end - 1 + @radix() * typed))
}

spec fn Search.has_rows(self, next: PairLayer, layer: PairLayer, end: Int) -> Bool {
  opaque

  every rests: Pair {
    if @is_rest(next.length, rests.code) and @is_rest(next.length, rests.typed) {
      @in_layer(next, rests.code, rests.typed) == @in_rows(layer, rests.code, rests.typed, end)
    }
  }
}

// A layer with a rest on top, which is typed as each of the first `end` of its lowest typos.
spec fn Search.in_retyped(self, clean: PairLayer, kind: Slip, rest: Int, end: Int) -> Findings {
  decreases end

  if end <= 0 { return nothing() }
  typed = kind.lowest_typos(@code.machine.radix, rest).get(end - 1) else 0
  @in_retyped(clean, kind, rest, end - 1).plus(@in_layer(clean, rest, typed))
}

// The same for all of the typos, of each window below `end` with `above` added to it.
spec fn Search.in_windows(self, clean: PairLayer, kind: Slip, above: Int, end: Int) -> Findings {
  decreases end

  if end <= 0 { return nothing() }
  rest = end - 1 + above
  @in_windows(clean, kind, above, end - 1)
    .plus(@in_retyped(clean, kind, rest, kind.lowest_typos(@code.machine.radix, rest).size))
}

// `slipped` is `first`, and the windows below this one, and `done` of this one's typos.
spec fn Search.has_windows(
  self,
  slipped: PairLayer,
  first: PairLayer,
  clean: PairLayer,
  kind: Slip,
  window: Int,
  done: Int,
) -> Bool {
  opaque

  every rest: AnyNumber {
    above = @power(kind.span) * rest.value
    if @is_rest(first.length, rest.value) {
      @in_layer(slipped, rest.value, rest.value)
        == @in_layer(first, rest.value, rest.value)
          .plus(@in_windows(clean, kind, above, window))
          .plus(@in_retyped(clean, kind, window + above, done))
    }
  }
}

// Extending a layer

// One more entry of the shorter layer counts just for the rests that its new states accept.
proof fn reading_entry(
  search: Search,
  shorter: PairLayer,
  length: Int,
  code: Int,
  typed: Int,
  at: Int,
  rests: Pair,
) {
  spec (span, unit) = (length - shorter.length, search.power(shorter.length))

  require search.is_ready(), search.has_states(shorter), span >= 0, 0 <= at < shorter.tallies.size
  require 0 <= code < search.power(span),
    0 <= typed < search.power(span),
    rests.code >= 0,
    rests.typed >= 0

  spec entry = shorter.tallies.entry_list()[at]
  spec (code_rest, typed_rest) =
    (code + search.power(span) * rests.code, typed + search.power(span) * rests.typed)
  claim search.in_part(shorter, at + 1, code_rest, typed_rest)
    == if search.code.machine.holds(
      search.code.machine.state_after(entry.key.0, code, span),
      rests.code,
    )
        and search.typed.machine.holds(
          search.typed.machine.state_after(entry.key.1, typed, span),
          rests.typed,
        ) {
          search.in_part(shorter, at, code_rest, typed_rest).plus(
            entry.value.findings()
              .moved(unit * code, unit * typed)
              .moved(search.power(length) * rests.code, search.power(length) * rests.typed)
          )
        } else {
          search.in_part(shorter, at, code_rest, typed_rest)
        }

  reads_digits(search.code.machine, entry.key.0, code, span, rests.code)
  reads_digits(search.typed.machine, entry.key.1, typed, span, rests.typed)
  powers_multiply(search.code.machine.radix, shorter.length, span)
  prove unit * code_rest == unit * code + search.power(length) * rests.code
  prove unit * typed_rest == unit * typed + search.power(length) * rests.typed
}

spec fn Search.can_extend(
  self,
  first: PairLayer,
  longer: PairLayer,
  shorter: PairLayer,
  code: Int,
  typed: Int,
  at: Int,
) -> Bool {
  size = @power(first.length - shorter.length)
  @is_ready()
    and @has_states(shorter)
    and 0 <= at < shorter.tallies.size
    and shorter.length <= first.length <= @width
    and longer.length == first.length
    and 0 <= code < size
    and 0 <= typed < size
    and @is_extended(longer, first, shorter, code, typed, at)
}

proof fn dropping(
  search: Search,
  first: PairLayer,
  longer: PairLayer,
  shorter: PairLayer,
  code: Int,
  typed: Int,
  at: Int,
  pair: (State, State),
) {
  require search.can_extend(first, longer, shorter, code, typed, at)

  spec (span, entry) = (first.length - shorter.length, shorter.tallies.entry_list()[at])

  require pair.0 == search.code.machine.state_after(entry.key.0, code, span)
  require pair.1 == search.typed.machine.state_after(entry.key.1, typed, span)
  require search.is_hopeless(pair, first.length)

  claim search.is_extended(longer, first, shorter, code, typed, at + 1)

  size = search.power(span)
  prove every rests: Pair {
    if search.is_rest(first.length, rests.code) and search.is_rest(first.length, rests.typed) {
      search.in_part(shorter, at + 1, code + size * rests.code, typed + size * rests.typed)
        == search.in_part(shorter, at, code + size * rests.code, typed + size * rests.typed)
    }
  } by {
    reading_entry(search, shorter, first.length, code, typed, at, rests)
  }
}

proof fn keeping(
  search: Search,
  first: PairLayer,
  before: PairLayer,
  after: PairLayer,
  shorter: PairLayer,
  code: Int,
  typed: Int,
  at: Int,
  pair: (State, State),
) {
  require search.can_extend(first, before, shorter, code, typed, at), after.length == before.length

  spec (span, unit) = (first.length - shorter.length, search.power(shorter.length))
  spec entry = shorter.tallies.entry_list()[at]
  spec gain = entry.value.findings().moved(unit * code, unit * typed)

  require pair.0 == search.code.machine.state_after(entry.key.0, code, span)
  require pair.1 == search.typed.machine.state_after(entry.key.1, typed, span)
  require gains(before.tallies.entry_list(), after.tallies.entry_list(), pair, gain)

  claim search.is_extended(after, first, shorter, code, typed, at + 1)
  claim if code == typed and search.is_paired(before) and search.is_paired(shorter) {
    search.is_paired(after)
  }

  size = search.power(span)
  prove every rests: Pair {
    if search.is_rest(first.length, rests.code) and search.is_rest(first.length, rests.typed) {
      search.in_layer(after, rests.code, rests.typed)
        == search.in_layer(first, rests.code, rests.typed).plus(
          search.in_part(shorter, at + 1, code + size * rests.code, typed + size * rests.typed)
        )
    }
  } by {
    reading_entry(search, shorter, first.length, code, typed, at, rests)
    layer_gains(search, before, after, pair, gain, rests)
  }
}

proof fn regrouping(a: Findings, b: Findings, c: Findings) {
  claim a.plus(b).plus(c) == a.plus(b.plus(c)) and a.plus(b).plus(c) == a.plus(c).plus(b)
}

proof fn layer_gains(
  search: Search,
  before: PairLayer,
  after: PairLayer,
  pair: (State, State),
  gain: Findings,
  rests: Pair,
) {
  require before.length == after.length,
    gains(before.tallies.entry_list(), after.tallies.entry_list(), pair, gain)

  spec (was, unit) = (search.in_layer(before, rests.code, rests.typed), search.power(before.length))
  claim search.in_layer(after, rests.code, rests.typed)
    == if search.accepts(pair, rests.code, rests.typed) {
      was.plus(gain.moved(unit * rests.code, unit * rests.typed))
    } else {
      was
    }

  (earlier, later) = (before.tallies.entry_list(), after.tallies.entry_list())
  at = range_list(0, later.size).find_where(at => gains_at(earlier, later, pair, gain, at)) else 0
  entries_gain(search, earlier, later, pair, gain, at, later.size, rests)
}

proof fn entries_gain<T: Tallied>(
  search: Search,
  before: [Entry<T>],
  after: [Entry<T>],
  pair: (State, State),
  gain: Findings,
  at: Int,
  end: Int,
  rests: Pair,
) {
  require gains_at(before, after, pair, gain, at), 0 <= end <= after.size

  spec was = search.in_entries(before, min(end, before.size), rests.code, rests.typed)
  claim search.in_entries(after, end, rests.code, rests.typed)
    == if at < end and search.accepts(pair, rests.code, rests.typed) { was.plus(gain) } else { was }

  decreases end

  if end == 0 { return }
  entries_gain(search, before, after, pair, gain, at, end - 1, rests)
}

// Reading a digit that's typed correctly

proof fn starts_clean(search: Search, layer: PairLayer) {
  spec entries = layer.tallies.entry_list()

  require layer.length == 0, entries.size == 1, entries[0].key.0 == 0, entries[0].key.1 == 0
  require entries[0].value.findings() == just(0, 0)

  claim search.is_clean(layer)
}

proof fn starts_slipped(search: Search, layer: PairLayer, kind: Slip) {
  require layer.tallies.size == 0, layer.length < kind.span
  claim search.is_slipped(layer, kind, layer.length)

  unit = search.power(layer.length)
  prove every rest: AnyNumber {
    search.in_codes(kind, layer.length, unit * rest.value, unit * rest.value + unit) == nothing()
  } by {
    too_short(search, kind, layer.length, unit * rest.value, unit * rest.value + unit)
  }
}

proof fn too_short(search: Search, kind: Slip, length: Int, start: Int, end: Int) {
  require length < kind.span
  claim search.in_codes(kind, length, start, end) == nothing()
  decreases end - start

  if start < end { too_short(search, kind, length, start, end - 1) }
}

proof fn ends_slipped(search: Search, layer: PairLayer, kind: Slip) {
  require search.is_slipped(layer, kind, layer.length)
  require layer.length == search.width or (search.width < kind.span and layer.tallies.size == 0)
  claim search.in_entries(layer.tallies.entry_list(), layer.tallies.size, 0, 0)
    == search.in_codes(kind, search.width, 0, search.power(search.width))

  if search.width < kind.span {
    too_short(search, kind, search.width, 0, search.power(search.width))
  }
}

proof fn runs_join(search: Search, code: Int, typed: Int, size: Int, more: Int) {
  require size >= 0, more >= 0
  claim search.in_run(code, typed, size + more)
    == search.in_run(code, typed, size).plus(search.in_run(code + size, typed + size, more))
  decreases more

  if more == 0 { return }
  runs_join(search, code, typed, size, more - 1)
}

proof fn stays_clean(search: Search, layer: PairLayer, next: PairLayer) {
  require search.is_clean(layer),
    search.has_rows(next, layer, search.radix()),
    next.length == layer.length + 1,
    next.length <= search.width
  claim search.is_clean(next)

  unit = search.power(next.length)
  prove every rests: Pair {
    if search.is_rest(next.length, rests.code) and search.is_rest(next.length, rests.typed) {
      search.in_rows(layer, rests.code, rests.typed, search.radix())
        == search.in_run(unit * rests.code, unit * rests.typed, unit)
    }
  } by {
    clean_rows(search, layer, rests, search.radix())
  }
}

proof fn clean_rows(search: Search, layer: PairLayer, rests: Pair, end: Int) {
  require search.is_clean(layer), layer.length < search.width, 0 <= end <= search.radix()
  require search.is_rest(layer.length + 1, rests.code),
    search.is_rest(layer.length + 1, rests.typed)

  spec unit = search.power(layer.length)
  spec (code, typed) =
    (search.power(layer.length + 1) * rests.code, search.power(layer.length + 1) * rests.typed)
  claim search.in_rows(layer, rests.code, rests.typed, end)
    == search.in_run(code, typed, unit * end)

  decreases end

  if end == 0 { return }
  clean_rows(search, layer, rests, end - 1)
  digit_on_rest(search, layer.length, end - 1, rests.code)
  digit_on_rest(search, layer.length, end - 1, rests.typed)
  runs_join(search, code, typed, unit * (end - 1), unit)
}

proof fn digit_on_rest(search: Search, length: Int, digit: Int, rest: Int) {
  require 0 <= length < search.width, 0 <= digit < search.radix(), search.is_rest(length + 1, rest)
  claim search.is_rest(length, digit + search.radix() * rest)
  claim search.power(length) * (digit + search.radix() * rest)
    == search.power(length + 1) * rest + search.power(length) * digit
}

proof fn codes_join(search: Search, kind: Slip, length: Int, start: Int, middle: Int, end: Int) {
  require start <= middle <= end
  claim search.in_codes(kind, length, start, end)
    == search.in_codes(kind, length, start, middle).plus(search.in_codes(kind, length, middle, end))
  decreases end - middle

  if end == middle { return }
  codes_join(search, kind, length, start, middle, end - 1)
}

proof fn stays_slipped(search: Search, layer: PairLayer, next: PairLayer, kind: Slip) {
  require search.is_slipped(layer, kind, layer.length), search.has_rows(next, layer, search.radix())
  require next.length == layer.length + 1, next.length <= search.width
  claim search.is_slipped(next, kind, layer.length)

  unit = search.power(next.length)
  prove every rest: AnyNumber {
    if search.is_rest(next.length, rest.value) {
      search.in_layer(next, rest.value, rest.value)
        == search.in_codes(kind, layer.length, unit * rest.value, unit * rest.value + unit)
    }
  } by {
    slipped_rows(search, layer, kind, rest.value, search.radix())
  }
}

proof fn slipped_rows(search: Search, layer: PairLayer, kind: Slip, rest: Int, end: Int) {
  require search.is_slipped(layer, kind, layer.length), layer.length < search.width
  require search.is_rest(layer.length + 1, rest), 0 <= end <= search.radix()

  spec (unit, start) = (search.power(layer.length), search.power(layer.length + 1) * rest)
  claim search.in_rows(layer, rest, rest, end)
    == search.in_codes(kind, layer.length, start, start + unit * end)

  decreases end

  if end == 0 { return }
  slipped_rows(search, layer, kind, rest, end - 1)
  digit_on_rest(search, layer.length, end - 1, rest)
  codes_join(search, kind, layer.length, start, start + unit * (end - 1), start + unit * end)
}

// Reading a slip

proof fn typo_is_added(
  search: Search,
  first: PairLayer,
  before: PairLayer,
  after: PairLayer,
  clean: PairLayer,
  kind: Slip,
  window: Int,
  done: Int,
) {
  spec (radix, size) = (search.code.machine.radix, search.power(kind.span))
  spec typos = kind.lowest_typos(radix, window)

  require 0 <= window < size,
    0 <= done < typos.size,
    first.length == before.length,
    first.length == clean.length + kind.span
  require search.has_windows(before, first, clean, kind, window, done)
  require search.is_extended(after, before, clean, window, typos[done], clean.tallies.size)

  claim search.has_windows(after, first, clean, kind, window, done + 1)

  prove every rest: AnyNumber {
    above = size * rest.value
    if search.is_rest(first.length, rest.value) {
      search.in_layer(after, rest.value, rest.value)
        == search.in_layer(first, rest.value, rest.value)
          .plus(search.in_windows(clean, kind, above, window))
          .plus(search.in_retyped(clean, kind, window + above, done + 1))
    }
  } by {
    if search.is_rest(first.length, rest.value) {
      slips.keeps_higher_digits(kind, radix, window, rest.value)
    }
  }
}

proof fn window_is_done(
  search: Search,
  first: PairLayer,
  slipped: PairLayer,
  clean: PairLayer,
  kind: Slip,
  window: Int,
) {
  spec (radix, size) = (search.code.machine.radix, search.power(kind.span))
  spec count = kind.lowest_typos(radix, window).size

  require 0 <= window < size, search.has_windows(slipped, first, clean, kind, window, count)

  claim search.has_windows(slipped, first, clean, kind, window + 1, 0)

  prove every rest: AnyNumber {
    if search.is_rest(first.length, rest.value) {
      search.in_layer(slipped, rest.value, rest.value)
        == search.in_layer(first, rest.value, rest.value)
          .plus(search.in_windows(clean, kind, size * rest.value, window + 1))
    }
  } by {
    slips.keeps_higher_digits(kind, radix, window, rest.value)
  }
}

proof fn gains_slips(
  search: Search,
  clean: PairLayer,
  before: PairLayer,
  after: PairLayer,
  kind: Slip,
) {
  require before.length == clean.length + kind.span,
    after.length == before.length,
    after.length <= search.width
  require search.is_clean(clean), search.is_slipped(before, kind, before.length - 1)
  require search.has_windows(after, before, clean, kind, search.power(kind.span), 0)
  claim search.is_slipped(after, kind, after.length)

  (unit, size) = (search.power(after.length), search.power(kind.span))
  prove every rest: AnyNumber {
    if search.is_rest(after.length, rest.value) {
      search.in_layer(after, rest.value, rest.value)
        == search.in_codes(kind, after.length, unit * rest.value, unit * rest.value + unit)
    }
  } by {
    start = unit * rest.value
    powers_multiply(search.code.machine.radix, clean.length, kind.span)
    clean_windows(search, clean, kind, rest.value, size)
    prove search.power(clean.length) * (size * rest.value) == start
    prove search.in_windows(clean, kind, size * rest.value, size)
      == search.in_codes_at(kind, clean.length, start, start + unit)
    one_more_position(search, kind, after.length, start, start + unit)
  }
}

proof fn one_more_position(search: Search, kind: Slip, length: Int, start: Int, end: Int) {
  require length >= kind.span
  claim search.in_codes(kind, length, start, end)
    == search.in_codes(kind, length - 1, start, end)
      .plus(search.in_codes_at(kind, length - kind.span, start, end))
  decreases end - start

  if end <= start { return }
  one_more_position(search, kind, length, start, end - 1)
  lower = kind.typos(search.code.machine.radix, end - 1, length - 1)
  highest = kind.typos_at(search.code.machine.radix, end - 1, length - kind.span)
  typos_join(search, end - 1, lower, highest, lower.size + highest.size)
  exchanging(
    search.in_codes(kind, length - 1, start, end - 1),
    search.in_codes_at(kind, length - kind.span, start, end - 1),
    search.in_typos(end - 1, lower, lower.size),
    search.in_typos(end - 1, highest, highest.size),
  )
}

proof fn exchanging(a: Findings, b: Findings, c: Findings, d: Findings) {
  claim a.plus(b).plus(c.plus(d)) == a.plus(c).plus(b.plus(d))
}

proof fn typos_join(search: Search, code: Int, one: [Int], other: [Int], end: Int) {
  require 0 <= end <= one.size + other.size
  claim search.in_typos(code, one + other, end)
    == search.in_typos(code, one, min(end, one.size))
      .plus(search.in_typos(code, other, end - one.size))
  decreases end

  if end == 0 { return }
  typos_join(search, code, one, other, end - 1)
}

proof fn codes_at_join(
  search: Search,
  kind: Slip,
  position: Int,
  start: Int,
  middle: Int,
  end: Int,
) {
  require start <= middle <= end
  claim search.in_codes_at(kind, position, start, end)
    == search.in_codes_at(kind, position, start, middle)
      .plus(search.in_codes_at(kind, position, middle, end))
  decreases end - middle

  if end == middle { return }
  codes_at_join(search, kind, position, start, middle, end - 1)
}

proof fn clean_windows(search: Search, clean: PairLayer, kind: Slip, rest: Int, end: Int) {
  require search.is_clean(clean), clean.length + kind.span <= search.width
  require search.is_rest(clean.length + kind.span, rest), 0 <= end <= search.power(kind.span)

  spec (unit, above) = (search.power(clean.length), search.power(kind.span) * rest)
  claim search.in_windows(clean, kind, above, end)
    == search.in_codes_at(kind, clean.length, unit * above, unit * above + unit * end)

  decreases end

  if end == 0 { return }
  clean_windows(search, clean, kind, rest, end - 1)
  (radix, longer, unread) =
    (search.code.machine.radix, end - 1 + above, search.width - clean.length)
  typos = kind.lowest_typos(radix, longer)
  lengths_add(radix, end - 1, kind.span, rest, unread - kind.span)
  slips.typos_at_are_codes(kind, radix, longer, unread, 0)
  clean_retyped(search, clean, kind, longer, typos.size)
  codes_are_runs(search, kind, clean.length, longer, unit)
  codes_at_join(search, kind, clean.length, unit * above, unit * longer, unit * longer + unit)
}

proof fn clean_retyped(search: Search, clean: PairLayer, kind: Slip, rest: Int, end: Int) {
  spec (unit, typos) =
    (search.power(clean.length), kind.lowest_typos(search.code.machine.radix, rest))

  require search.is_clean(clean), search.is_rest(clean.length, rest), 0 <= end <= typos.size
  require every typo in typos { search.is_rest(clean.length, typo) }

  claim search.in_retyped(clean, kind, rest, end) == search.in_runs(unit, rest, typos, end, unit)

  decreases end

  if end == 0 { return }
  clean_retyped(search, clean, kind, rest, end - 1)
}

// Trying each code and then each typo is the same as trying each typo and then each code.
proof fn codes_are_runs(search: Search, kind: Slip, position: Int, rest: Int, size: Int) {
  spec (unit, typos) = (search.power(position), kind.lowest_typos(search.code.machine.radix, rest))

  require position >= 0, rest >= 0, 0 <= size <= unit

  claim search.in_codes_at(kind, position, unit * rest, unit * rest + size)
    == search.in_runs(unit, rest, typos, typos.size, size)

  decreases size

  if size == 0 {
    runs_start(search, unit, rest, typos, typos.size)
    return
  }

  codes_are_runs(search, kind, position, rest, size - 1)
  slips.keeps_lower_digits(kind, search.code.machine.radix, size - 1, position, rest)
  whole = kind.typos_at(search.code.machine.radix, unit * rest + size - 1, position)
  runs_grow(search, unit, rest, typos, whole, typos.size, size - 1)
}

proof fn runs_start(search: Search, unit: Int, rest: Int, typos: [Int], end: Int) {
  claim search.in_runs(unit, rest, typos, end, 0) == nothing()
  decreases end

  if end > 0 { runs_start(search, unit, rest, typos, end - 1) }
}

proof fn runs_grow(
  search: Search,
  unit: Int,
  rest: Int,
  typos: [Int],
  whole: [Int],
  end: Int,
  low: Int,
) {
  require low >= 0, 0 <= end <= typos.size, whole.size == typos.size
  require every at, typo in typos { whole[at] == low + unit * typo }
  claim search.in_runs(unit, rest, typos, end, low + 1)
    == search.in_runs(unit, rest, typos, end, low)
      .plus(search.in_typos(unit * rest + low, whole, end))
  decreases end

  if end == 0 { return }
  runs_grow(search, unit, rest, typos, whole, end - 1, low)
  (code, typed) = (unit * rest, unit * typos[end - 1])
  exchanging(
    search.in_runs(unit, rest, typos, end - 1, low),
    search.in_typos(code + low, whole, end - 1),
    search.in_run(code, typed, low),
    search.in_pair(code + low, whole[end - 1]),
  )
}

// The findings, in the words of `audit`'s claims

proof fn counts_typos(search: Search, code: Int, typos: [Int], end: Int) {
  require 0 <= end <= typos.size
  claim search.in_typos(code, typos, end).count
    == if search.code.machine.holds(0, code) {
      typos[..end].count(typed => search.typed.machine.holds(0, typed))
    } else {
      0
    }

  decreases end

  if end > 0 { counts_typos(search, code, typos, end - 1) }
}

proof fn counts_missed(search: Search, machine: Machine, kind: Slip, end: Int) {
  require identical(search.code.machine, machine), identical(search.typed.machine, machine)
  claim search.in_codes(kind, search.width, 0, end).count
    == range_list(0, end).sum(code => if machine.holds(0, code) {
      kind.typos(machine.radix, code, search.width).count(typed => machine.holds(0, typed))
    } else {
      0
    })

  decreases end

  if end <= 0 { return }
  counts_missed(search, machine, kind, end - 1)
  typos = kind.typos(machine.radix, end - 1, search.width)
  counts_typos(search, end - 1, typos, typos.size)
}

proof fn counts_all(search: Search, machine: Machine, kind: Slip, end: Int) {
  require identical(search.code.machine, machine), end <= search.power(search.width)
  require every number: AnyNumber {
    search.typed.machine.holds(0, number.value) == (number.value >= 0)
  }

  claim search.in_codes(kind, search.width, 0, end).count
    == range_list(0, end).sum(code => if machine.holds(0, code) {
      kind.typos(machine.radix, code, search.width).size
    } else {
      0
    })

  decreases end

  if end <= 0 { return }
  counts_all(search, machine, kind, end - 1)
  typos = kind.typos(machine.radix, end - 1, search.width)
  counts_typos(search, end - 1, typos, typos.size)
  slips.typos_are_codes(kind, machine.radix, end - 1, search.width, search.width)
  prove every typed in typos {
    search.typed.machine.holds(0, AnyNumber { value: typed }.value)
  }
}

spec fn Search.finds(self, code: Int, typed: Int) -> Bool {
  @code.machine.holds(0, code) and @typed.machine.holds(0, typed)
}

proof fn finds_first_typo(search: Search, code: Int, typos: [Int], end: Int) {
  require 0 <= end <= typos.size

  spec found = search.in_typos(code, typos, end).first
  claim if found is some(first) {
    first.code == code and typos.has(first.typed) and search.finds(code, first.typed)
  }

  claim every at in 0..end {
    if search.finds(code, typos[at]) { found is some(first) and first.is_up_to(code, typos[at]) }
  }

  decreases end

  if end > 0 { finds_first_typo(search, code, typos, end - 1) }
}

proof fn finds_first(search: Search, kind: Slip, width: Int, end: Int) {
  spec (radix, found) = (search.code.machine.radix, search.in_codes(kind, width, 0, end).first)

  claim if found is some(first) {
    first.code < end
      and kind.typos(radix, first.code, width).has(first.typed)
      and search.finds(first.code, first.typed)
  }

  claim every code in 0..end {
    every typed in kind.typos(radix, code, width) {
      if search.finds(code, typed) { found is some(first) and first.is_up_to(code, typed) }
    }
  }

  decreases end

  if end <= 0 { return }
  finds_first(search, kind, width, end - 1)
  typos = kind.typos(radix, end - 1, width)
  finds_first_typo(search, end - 1, typos, typos.size)
}

// The limit that's enough

spec fn Search.has_room_for_pairs(self) -> Bool {
  @code.machine.accepts.size * @typed.machine.accepts.size <= @limit
}

spec fn Search.has_room(self, kind: Slip) -> Bool {
  @has_room_for_pairs()
    and @code.machine.accepts.size * kind.ways_to_begin(@code.machine.radix) <= @limit
}

spec fn Search.are_states(self, pair: (State, State)) -> Bool {
  pair.0 < @code.machine.accepts.size and pair.1 < @typed.machine.accepts.size
}

spec fn Search.has_states(self, layer: PairLayer) -> Bool {
  every entry in layer.tallies.entry_list() { @are_states(entry.key) }
}

// Until there's a slip, the code's state decides the typo's.
spec fn Search.is_paired(self, layer: PairLayer) -> Bool {
  every entry in layer.tallies.entry_list() {
    entry.key.1 == if @typed.machine.accepts.size == 1 { 0 } else { entry.key.0 }
  }
}

proof fn pairs_are_few(search: Search, layer: PairLayer) {
  require search.has_states(layer)
  claim layer.tallies.size <= search.code.machine.accepts.size * search.typed.machine.accepts.size

  (codes, typos) = (search.code.machine.states(), search.typed.machine.states())
  prove every entry in layer.tallies.entry_list() { all_pairs(codes, typos).has(entry.key) } by {
    prove codes[entry.key.0] == entry.key.0 and typos[entry.key.1] == entry.key.1
  }

  pigeonhole(layer.tallies.entry_list(), entry => entry.key, all_pairs(codes, typos))
}

proof fn paired_are_few(search: Search, layer: PairLayer) {
  require search.has_states(layer), search.is_paired(layer)
  claim layer.tallies.size <= search.code.machine.accepts.size

  pigeonhole_in_range(
    layer.tallies.entry_list(),
    entry => entry.key.0,
    0,
    search.code.machine.accepts.size,
  )
}
