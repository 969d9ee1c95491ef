import ./mix { Mix }
import ./samples { ack_of, at, overheard_by, sample, station }
import ./wire { Broadcast }

fn id_of(line: Int) -> PacketId { sample(1, 2, number: u32(line)).id }

fn tracking(lines: Int) -> Tracker {
  var tracker = Tracker.new(station(1))
  for line in 1..=lines { tracker.track(id_of(line), line, at(0s)) }
  tracker
}

fn news_of(line: Int, fate: Fate) -> Frame {
  :broadcast(Broadcast { mix: Mix.of([]), receipts: [], news: [News { id: id_of(line), fate }] })
}

test "a line is held at most once, and has one ending" {
  ending = each(Fate.delivered, Fate.given_up, Fate.unknown)
  var tracker = tracking(1)
  expect tracker.hear(news_of(1, :held)) == [Update { line: 1, fate: :held }]
  expect tracker.hear(news_of(1, :held)).is_empty() and not tracker.has_delivered_all()
  expect tracker.hear(news_of(1, ending)) == [Update { line: 1, fate: ending }]
  expect tracker.hear(news_of(1, each(Fate.all))).is_empty()
  expect tracker.has_delivered_all() == (ending is :delivered)
}

test "only its destination's acknowledgment says that a line was delivered" {
  var tracker = tracking(1)
  expect tracker.hear(overheard_by(3, id_of(1))).is_empty()
  expect tracker.hear(:broadcast(Broadcast { mix: Mix.of([]), receipts: [id_of(1)] })).is_empty()
  expect tracker.hear(ack_of(id_of(1))) == [Update { line: 1, fate: :delivered }]
}

test "a village asks about the confirmed lines that haven't ended, and says which are held" {
  var tracker = tracking(4)
  for frame in [news_of(1, :delivered), news_of(2, :held)] { _ = tracker.hear(frame) }
  expect tracker.ask(_ => true, at(19s)).is_empty()
  expect tracker.ask(id => id != id_of(4), at(20s)) == [
    Question { station: station(1), is_known_held: false, ids: [id_of(3)] },
    Question { station: station(1), is_known_held: true, ids: [id_of(2)] },
  ]

  for line in 2..=4 { _ = tracker.hear(news_of(line, :delivered)) }
  expect tracker.ask(_ => true, at(40s)).is_empty()
  expect tracker.next_ask == MonotonicTime.distant_future()
}

test "however many lines there are, each is asked about every 20 s, a frame at a time" {
  lines = each(1, 128, 129, 5000)
  var tracker = tracking(lines)
  for end in [39_990ms, 59_990ms] {
    var asked = Set<PacketId>()
    while tracker.next_ask < at(end) {
      questions = tracker.ask(_ => true, tracker.next_ask)
      expect questions.size == 1
      asked.extend(questions[0].ids)
    }

    expect asked.size == lines
  }
}
