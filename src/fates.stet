// What the relay knows of tracked packets, and the news that it owes their senders.
//
// It sends each piece of news once. A sender that misses it finds out when it next asks.
import ./packet { PacketId }
import ./wire { Fate, News }

const memory = 1h

// The fate is none until the packet is first held or ends.
pub data Known { fate: Fate?, until: MonotonicTime = MonotonicTime.distant_future() }

pub type Fates {
  pub readonly known: Map<PacketId, Known> = Map(),
  owed: Map<PacketId, Fate> = Map(),
  order: Deque<PacketId> = Deque(),  // in which the news is to go
}

pub fn Fates.new() -> Fates { Fates {} }

pub fn Fates.is_tracked(self, id: PacketId) -> Bool { @known.has(id) }

// Either now or in answer to a question, it may tell the sender that this is the packet's fate.
pub spec fn Fates.may_tell(self, id: PacketId, fate: Fate) -> Bool {
  @known.get(id)?.fate == fate or @owed.get(id) == fate
}

pub spec fn Fates.adds_nothing(self, earlier: Fates) -> Bool {
  every id: PacketId, fate: Fate { not @may_tell(id, fate) or earlier.may_tell(id, fate) }
}

// It may tell nothing that it couldn't before, except this.
pub spec fn Fates.adds_only(self, earlier: Fates, id: PacketId, fate: Fate) -> Bool {
  every other: PacketId, told: Fate {
    if @may_tell(other, told) {
      earlier.may_tell(other, told) or (other == id and told == fate)
    }
  }
}

pub fn Fates.track(edit self, id: PacketId, was_held: Bool) {
  claim if was_held { @adds_only(old self, id, :held) } else { @adds_nothing(old self) }

  @known[id] = Known { fate: if was_held { :held } else { none } }
}

// Later news takes the place of any that's yet to go.
fn Fates.owe(edit self, id: PacketId, fate: Fate) {
  if not @owed.has(id) { @order.push_back(id) }
  @owed[id] = fate
}

// This and `end` ignore a packet that isn't tracked.
pub fn Fates.note_held(edit self, id: PacketId) {
  claim @adds_only(old self, id, :held)

  if @known.get(id) is some(known) and known.fate is none {
    @known[id] = Known { fate: :held }
    @owe(id, :held)
  }
}

pub fn Fates.end(edit self, id: PacketId, fate: Fate, now: MonotonicTime) {
  claim @adds_only(old self, id, fate)

  if not @known.has(id) { return }
  @known[id] = Known { fate, until: now + memory }
  @owe(id, fate)
}

// The sender is only answered if there's something that it doesn't know.
pub fn Fates.answer(edit self, id: PacketId, is_known_held: Bool, now: MonotonicTime) {
  claim @adds_only(old self, id, :unknown)

  fate = if @known.get(id) is some(known) and now < known.until { known.fate } else { :unknown }
  if fate is some(news) and not (news is :held and is_known_held) { @owe(id, news) }
}

pub fn Fates.next_news(self, most: Size) -> List<News> {
  claim result.size <= most
  claim every news in result { @may_tell(news.id, news.fate) }

  List.filled_by(min(most, @order.size), i => News { id: @order[i], fate: @owed[@order[i]] })
}

// The first `count` pieces of news have gone.
pub fn Fates.note_told(edit self, count: Size) {
  claim @adds_nothing(old self)

  for _ in 0..count {
    id = @order.pop_front() else panic("only news that's owed is sent")
    _ = @owed.swap_remove(id)
  }
}

pub fn Fates.forget_expired(edit self, now: MonotonicTime) {
  claim @adds_nothing(old self)

  @known.retain((_, known) => now < known.until)
}
