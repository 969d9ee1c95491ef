// Which frame goes next. `wanted` finds the first thing in order of priority, and `next_choice`
// lets it go unless it would make a packet that has waited late.
part of relay

const max_backlog_passes = 4

// What to put on a free radio.
type Choice =
  | call_sign(Identity)
  | packets(List<Waiting>)  // one or more, with any notices that there's room for
  | notices

// What a frame tells senders.
data Notices { receipts: List<PacketId> = [], news: List<News> = [] }
  where do_notices_fit(receipts.size, news.size)

fn Notices.size(self) -> NoticeBytes { notice_bytes(@receipts.size, @news.size) }

// Returns none if it's better to wait.
fn Relay.next_choice(self, heard_until: MonotonicTime, now: MonotonicTime) -> Choice? {
  claim if result is some(:packets(group)) { group.size > 0 and @may_send(group, heard_until, now) }
  claim if @wanted(heard_until, now) is some(choice) and not @can_go_first(choice, now) {
    result is some(:packets(group))
      and @schedule.first_that_waited() == group[0].packet.id
      and (group.size == 1 or @has_room_for(group, 0, now))
  } else {
    result == @wanted(heard_until, now)
  }

  choice = try @wanted(heard_until, now)
  if @can_go_first(choice, now) { return choice }
  :packets(@with_harmless_partners(@schedule.first_that_waited(), heard_until, now))
}

// The call sign doesn't take two turns running while anything else is ready. If airtime is short,
// it may be due every time that the radio is free, and then no packet would ever go.
fn Relay.wanted(self, heard_until: MonotonicTime, now: MonotonicTime) -> Choice? {
  claim if result is some(:packets(group)) { group.size > 0 and @may_send(group, heard_until, now) }

  due_identity = if now >= @call_sign_due { @policy.identity } else { none }
  if due_identity is some(identity) and not @turns.has_just_identified {
    return :call_sign(identity)
  }

  if @ready_packets(heard_until, now) is some(group) { return :packets(group) }
  if @owed_notices().size() > 0 { return :notices }
  if due_identity is some(identity) { return :call_sign(identity) }
  if @schedule.may_wait(@airtime, now) { return none }

  // The first new packet leaves early, so that the others can follow by their limits.
  :packets(@with_partners(@schedule.first(), heard_until, now))
}

// Returns packets that have nothing more to wait for. In its turn a backlog comes first, and leaves
// its partners behind if it would otherwise miss that turn.
fn Relay.ready_packets(self, heard_until: MonotonicTime, now: MonotonicTime) -> List<Waiting>? {
  if @turns.backlog_passes >= max_backlog_passes
      and @oldest_in_backlog(heard_until) is some(oldest) {
    return @with_harmless_partners(oldest, heard_until, now)
  }

  partners.choose(@queues, @inventory, heard_until, now)
}

// Says whether every packet that has waited could still start by its limit after this.
fn Relay.can_go_first(self, choice: Choice, now: MonotonicTime) -> Bool {
  match choice {
    :call_sign(identity) => @has_room_to_identify(identity.call_sign, now)
    :packets(group) => @has_room_for(group, 0, now)
    :notices => @has_room_for([], @owed_notices().size(), now)
  }
}

fn Relay.has_room_to_identify(self, call_sign: CallSign, now: MonotonicTime) -> Bool {
  @schedule.has_room_for([], time_to_identify(call_sign, @airtime.allowance), @airtime, now)
}

fn Relay.has_room_for(self, group: [Waiting], notices: NoticeBytes, now: MonotonicTime) -> Bool {
  claim if result and group.size <= max_labels { @is_harmless(group, notices, now) }

  length = @length_of(group, notices)
  proof @slack_is_harmless(group.map(waiting => waiting.packet.id), Burst { start: now, length })
  @schedule.has_room_for(group.map(waiting => waiting.packet.id), length, @airtime, now)
}

fn Relay.length_of(self, group: [Waiting], notices: NoticeBytes) -> Duration {
  mixed_bytes = group.map(waiting => waiting.packet.payload.size).max() else 0
  size = broadcast_size(u8(group.size), notices, mixed_bytes)
  time_on_air(size, @airtime.allowance.bit_rate)
}

// A group that may be broadcast now.
spec fn Relay.may_send(
  self,
  group: [Waiting],
  heard_until: MonotonicTime,
  now: MonotonicTime,
) -> Bool {
  group.size <= max_labels
    and partners.is_sendable(group, heard_until)
    and partners.is_decodable(group, @inventory, now)
    and partners.is_new_combination(group)
    and every member in group { @queues.has(member) }
}

spec fn Relay.may_lead(self, lead: PacketId?, heard_until: MonotonicTime) -> Bool {
  lead is some(id) and @queues.get(id) is some(waiting) and waiting.is_ready(heard_until)
}

fn Relay.with_partners(
  self,
  lead: PacketId?,
  heard_until: MonotonicTime,
  now: MonotonicTime,
) -> List<Waiting> {
  proved require @may_lead(lead, heard_until)
  claim never panics
  claim @may_send(result, heard_until, now) and result.size > 0 and result[0].packet.id == lead

  id = lead else panic("a group has a lead")
  waiting = @queues.find(id) else panic("the lead is queued")
  partners.gather(waiting, @queues, @inventory, heard_until, now)
}

// Returns the lead, with its partners unless they'd make a packet that has waited late.
fn Relay.with_harmless_partners(
  self,
  lead: PacketId?,
  heard_until: MonotonicTime,
  now: MonotonicTime,
) -> List<Waiting> {
  proved require @may_lead(lead, heard_until)
  claim @may_send(result, heard_until, now) and result.size > 0 and result[0].packet.id == lead
  claim result.size == 1 or @has_room_for(result, 0, now)

  var group = @with_partners(lead, heard_until, now)
  if not @has_room_for(group, 0, now) { group.truncate(1) }
  group
}

fn Relay.oldest_in_backlog(self, heard_until: MonotonicTime) -> PacketId? {
  claim if result is some(id) { @queues.get(id)?.standing == :backlog }
  claim every id: PacketId {
    if @queues.get(id) is some(waiting)
        and waiting.standing is :backlog
        and waiting.is_ready(heard_until) {
      result is not none
    }
  }

  partners.oldest_in_backlog(@queues, heard_until)?.packet.id
}

// Returns as many as fit in a frame. Receipts come first, since they let senders take more input.
fn Relay.owed_notices(self) -> Notices {
  receipts = @owed_receipts.first_items(max_receipts)
  Notices { receipts, news: @fates.next_news(max(max_news - receipts.size, 0)) }
}

// Notices lengthen a frame, so they may have to stay for a later one.
fn Relay.notices_for(self, group: [Waiting], now: MonotonicTime) -> Notices {
  owed = @owed_notices()
  if owed.size() == 0 or @has_room_for(group, owed.size(), now) { owed } else { Notices {} }
}

// The backlog's count starts afresh when its oldest packet goes, or if there's no backlog.
fn Relay.turns_after(self, choice: Choice, heard_until: MonotonicTime) -> Turns {
  var backlog_passes = @turns.backlog_passes
  if choice is :packets(group) {
    is_passed = @oldest_in_backlog(heard_until) is some(oldest)
      and group.all(waiting => waiting.packet.id != oldest)
    backlog_passes = if is_passed { min(backlog_passes + 1, max_backlog_passes) } else { 0 }
  }

  Turns { backlog_passes, has_just_identified: choice is :call_sign(_) }
}

// Returns what `transmit` would send now, so that it can be saved first.
pub fn Relay.upcoming(self, heard_until: MonotonicTime, now: MonotonicTime) -> Outgoing? {
  if not @airtime.is_free(now) { return none }
  choice = try @next_choice(heard_until, now)
  turns = @turns_after(choice, heard_until)
  match choice {
    :call_sign(identity) => Outgoing {
      packets: [],
      length: time_to_identify(identity.call_sign, @airtime.allowance),
      turns,
    }
    :packets(group) => Outgoing {
      packets: group.map(waiting => waiting.packet),
      length: @length_of(group, @notices_for(group, now).size()),
      turns,
    }
    :notices => Outgoing { packets: [], length: @length_of([], @owed_notices().size()), turns }
  }
}
