// Follows a village's lines until it learns how each has ended.
//
// The relay sends each piece of news only once, and may restart. So the village keeps asking.
import ./packet { PacketId, Station }
import ./wire { Fate, Frame, News, Question, max_questions }

const ask_interval = 20s

pub data Tracked { line: Int, is_held: Bool = false }
pub data Update { line: Int, fate: Fate }

table describe(fate: Fate) -> LogLine {
  :held      => "is held"
  :delivered => "was delivered"
  :given_up  => "was given up"
  :unknown   => "has an unknown fate"
}

pub Update is Shown {
  fn text(self) -> LogLine { "line {@line} {describe(@fate)}" }
}

pub type Tracker {
  station: Station,
  pub readonly on_their_way: Map<PacketId, Tracked> = Map(),
  pub readonly has_failures: Bool = false,  // A line has ended without being known to be delivered.
  pub readonly next_ask: MonotonicTime = MonotonicTime.distant_future(),
  turns: Deque<PacketId> = Deque(),  // to be asked about. It may also have some that have ended.
}

pub fn Tracker.new(station: Station) -> Tracker { Tracker { station } }

pub fn Tracker.track(edit self, id: PacketId, line: Int, now: MonotonicTime) {
  @on_their_way[id] = Tracked { line }
  @turns.push_back(id)
  @next_ask = min(@next_ask, now + ask_interval)
}

pub fn Tracker.has_delivered_all(self) -> Bool { @on_their_way.is_empty() and not @has_failures }

// The packet's destination has acknowledged it, or the relay says that it has.
spec fn says_delivered(frame: Frame, id: PacketId) -> Bool {
  (frame is :ack(ack) and ack.id == id and ack.station.village == id.to)
    or (frame is :broadcast(broadcast) and broadcast.news.has(News { id, fate: :delivered }))
}

// Returns what the frame adds to what was known.
pub fn Tracker.hear(edit self, frame: Frame) -> List<Update> {
  claim every update in result {
    update.fate is not :delivered or any id: PacketId {
      (old @on_their_way).get(id)?.line == update.line and says_delivered(frame, id)
    }
  }

  var updates = List<Update>()
  for news in news_in(frame) {
    invariant every id, tracked in @on_their_way {
      (old @on_their_way).get(id)?.line == tracked.line
    }

    if @learn(news) is some(update) { updates.push(update) }
  }

  updates
}

fn news_in(frame: Frame) -> List<News> {
  match frame {
    :ack(ack) => [News { id: ack.id, fate: :delivered }]
    :broadcast(broadcast) => broadcast.news
    :hello(_) | :overheard(_) | :offer(_) | :ask(_) | :call_sign(_) => []
  }
}

fn Tracker.learn(edit self, news: News) -> Update? {
  Tracked { line, is_held } = try @on_their_way.get(news.id)
  if news.fate is :held {
    if is_held { return none }
    @on_their_way[news.id] = Tracked { line, is_held: true }
  } else {
    _ = @on_their_way.swap_remove(news.id)
    if news.fate is not :delivered { @has_failures = true }
  }

  Update { line, fate: news.fate }
}

// Returns the questions to put on the air now. If there are many lines, they take turns, since a
// burst of frames could overflow the relay's socket at the same place every time.
pub fn Tracker.ask(
  edit self,
  is_confirmed: fn(PacketId) -> Bool,
  now: MonotonicTime,
) -> List<Question> {
  if now < @next_ask { return [] }
  if @on_their_way.is_empty() {
    @turns.clear()
    @next_ask = MonotonicTime.distant_future()
    return []
  }

  @next_ask = now + ask_interval / @on_their_way.size.ceil_div(max_questions)

  // The relay may not know of a packet that it hasn't confirmed, and its repeats ask anyway.
  ids = @take_turn().filter(id => is_confirmed(id))
  [false, true].filter_map(is_known_held => {
    alike = ids.filter(id => @on_their_way[id].is_held == is_known_held)
    if alike.is_empty() { none } else { Question { station: @station, is_known_held, ids: alike } }
  })
}

fn Tracker.take_turn(edit self) -> List<PacketId> {
  var ids = List<PacketId>()
  while ids.size < max_questions and @turns.pop_front() is some(id) {
    if @on_their_way.has(id) { ids.push(id) }
  }

  for id in ids { @turns.push_back(id) }
  ids
}
