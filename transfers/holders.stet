// Which transfers hold which bytes. They're sorted into bands by their size, and each band into
// groups by an anchor, which is a byte that all of the group's transfers hold.
//
// A question about a byte looks at no more than 9 groups in a band, however many transfers are in
// them. Anchors are multiples of the band's shortest size, and a transfer is less than 8 times that
// long. So one that holds the byte has its anchor less than 8 of those before it, or less than 1
// after.
part of transfers

type Holders { bands: List<Band> = [] }
  claim every index, band in @bands {
    every transfer: Transfer { not band.has(transfer) or band_of(transfer.span) == index }
  }

fn Holders.new() -> Holders {
  claim every transfer: Transfer { not result.has(transfer) }

  Holders {}
}

// A transfer of 0 bytes holds nothing, so it's left out.
fn Holders.add(edit self, transfer: Transfer) {
  proved require every other: Transfer { not @has(other) or other.number < transfer.number }
  claim every other: Transfer {
    @has(other) == ((other == transfer and other.span.size() > 0) or (old self).has(other))
  }

  if transfer.span.size() == 0 { return }
  index = band_of(transfer.span)
  for next in @bands.size..index + 1 { @bands.push(Band { shortest: 1 << (band_bits * next) }) }
  @bands[index].add(transfer)
}

fn Holders.remove(edit self, transfer: Transfer) {
  proved require transfer.span.size() == 0 or @has(transfer)
  claim every other: Transfer { @has(other) == (other != transfer and (old self).has(other)) }

  if transfer.span.size() > 0 { @bands[band_of(transfer.span)].remove(transfer) }
}

// Returns the oldest transfer that holds the byte at this address.
fn Holders.oldest_holding(self, address: Size) -> read Transfer? {
  var oldest = Int.max_value(), group: read Group? = none
  for band in @bands {
    if band.groups.is_empty() { continue }
    for item in band.groups.iter().greater_than(address - band.longest) {
      if item.key >= address + band.shortest { break }
      if item.value.oldest_holding(address) is some(number) and number < oldest {
        oldest = number
        group = item.value
      }
    }
  }

  (try group).get(oldest)
}

// Returns runs of held bytes that overlap these, and between them have all of these that are held.
fn Holders.held(self, bytes: Span) -> List<Span> {
  claim every run in result { run.overlaps(bytes) and @has_run(run) }
  claim every transfer: Transfer {
    if @has(transfer) and transfer.span.overlaps(bytes) {
      any run in result { transfer.span.is_within(run) }
    }
  }

  var runs = List<Span>()
  for band in @bands { band.add_held(bytes, edit runs) }
  runs
}

// The sizes in a band are within 8 times of each other.
const band_bits = 3

fn band_of(span: Span) -> Int { (u64(span.size()).bit_width() - 1) / band_bits }

// Transfers of about the same size, by their anchors. A search has to look back as far as the
// longest, so one huge span would slow it down if the small ones were kept with it.
type Band { shortest: Size, longest: Size = 0, groups: SortedMap<Int, Group> = SortedMap.new() }
  where shortest > 0
  claim @groups.is_valid()
  claim every item in @groups.entries() {
    every transfer: Transfer {
      if item.value.has(transfer) {
        @shortest <= transfer.span.size() <= @longest
          and anchor_of(transfer.span, @shortest) == item.key
      }
    }
  }

// Returns one of a span's bytes, which is the same for all those of its band that start near it.
fn anchor_of(span: Span, shortest: Size) -> Int {
  require shortest > 0
  claim span.start <= result < span.start + shortest

  span.start.round_up(shortest)
}

fn Band.add(edit self, transfer: Transfer) {
  require transfer.span.size() >= @shortest
  proved require every other: Transfer { not @has(other) or other.number < transfer.number }
  claim every other: Transfer { @has(other) == (other == transfer or (old self).has(other)) }

  anchor = anchor_of(transfer.span, @shortest)
  @longest = max(@longest, transfer.span.size())
  earlier = @groups.put(anchor, :one(transfer)) else return
  var pile = earlier.into_pile()
  pile.add(transfer)
  _ = @groups.put(anchor, :several(pile))
}

fn Band.remove(edit self, transfer: Transfer) {
  proved require @has(transfer)
  claim every other: Transfer { @has(other) == (other != transfer and (old self).has(other)) }

  anchor = anchor_of(transfer.span, @shortest)
  group = @groups.remove(anchor) else panic("that transfer is running")
  if group is :one(_) { return }
  var pile = group.into_pile()
  pile.remove(transfer.number)
  if not pile.is_empty() { _ = @groups.put(anchor, :several(pile)) }
}

fn Band.add_held(self, bytes: Span, edit runs: List<Span>) {
  claim (old runs).is_prefix_of(runs)
  claim every run in runs {
    (old runs).has(run) or (run.overlaps(bytes) and @has_run(run))
  }

  claim every transfer: Transfer {
    if @has(transfer) and transfer.span.overlaps(bytes) {
      any run in runs { transfer.span.is_within(run) }
    }
  }

  if @groups.is_empty() { return }
  for item in @groups.iter().greater_than(bytes.start - @longest) {
    // Each new run is a group's.
    invariant every run in runs {
      (old runs).has(run) or (run.overlaps(bytes) and @has_run(run))
    }

    invariant every transfer: Transfer {
      if @has(transfer) and transfer.span.overlaps(bytes) {
        any run in runs { transfer.span.is_within(run) }
          or any later in _rest.entries() { later.key == anchor_of(transfer.span, @shortest) }
      }
    }

    if item.key >= bytes.end + @shortest { break }

    // A group has just the band's transfers that have its anchor.
    prove identical(@groups.get(item.key), some(item.value))
    prove every transfer: Transfer {
      item.value.has(transfer)
        == (@has(transfer) and anchor_of(transfer.span, @shortest) == item.key)
    }

    if item.value.held() is some(run) and run.overlaps(bytes) { runs.push(run) }
  }
}

// The transfers that have one anchor. A correct driver seldom has several, and so pays for no pile.
type Group = one(Transfer) | several(Pile)

fn Group.into_pile(take self) -> Pile {
  claim every transfer: Transfer { result.has(transfer) == (old self).has(transfer) }

  match take self {
    :one(transfer) => {
      var pile = Pile.new()
      pile.add(transfer)
      pile
    }
    :several(pile) => pile
  }
}

inline fn Group.held(self) -> Span? {
  claim every transfer: Transfer {
    if @has(transfer) { result is some(run) and transfer.span.is_within(run) }
  }

  claim if result is some(run) {
    any first: Transfer { @has(first) and first.span.start == run.start }
      and any last: Transfer { @has(last) and last.span.end == run.end }
  }

  match self {
    :one(transfer) => transfer.span
    :several(pile) => pile.held()
  }
}

inline fn Group.oldest_holding(self, address: Size) -> Int? {
  match self {
    :one(Transfer { span, number, .. }) => if span.start <= address < span.end {
      number
    } else {
      none
    }
    :several(pile) => pile.oldest_holding(address)
  }
}

fn Group.get(self, number: Int) -> read Transfer? {
  match self {
    :one(transfer) => if transfer.number == number { transfer } else { none }
    :several(pile) => pile.get(number)
  }
}

// The rest of this file defines the words that the claims use.

spec fn Group.has(self, transfer: Transfer) -> Bool {
  match self {
    :one(only) => only == transfer
    :several(pile) => pile.has(transfer)
  }
}

spec fn Band.has(self, transfer: Transfer) -> Bool {
  @groups.get(anchor_of(transfer.span, @shortest)) is some(group) and group.has(transfer)
}

spec fn Holders.has(self, transfer: Transfer) -> Bool {
  @bands.get(band_of(transfer.span)) is some(band) and band.has(transfer)
}

// Whether the run goes from the start of one span to the end of another that overlaps it.
spec fn is_run(run: Span, first: Span, last: Span) -> Bool {
  first.overlaps(last) and run.start == first.start and run.end == last.end
}

spec fn Band.has_run(self, run: Span) -> Bool {
  any first: Transfer {
    any last: Transfer {
      @has(first) and @has(last) and is_run(run, first.span, last.span)
    }
  }
}

spec fn Holders.has_run(self, run: Span) -> Bool {
  any first: Transfer {
    any last: Transfer {
      @has(first) and @has(last) and is_run(run, first.span, last.span)
    }
  }
}
