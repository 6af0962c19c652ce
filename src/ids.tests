// Headers that begin with an id or a pid, which any order or amount could pass for.
import random
import ./formats { Format }
import ./runs

table Kind | pattern: Str                             | first_stop: Size {
  refund   | `REFUND <writer> #<seq> order=<hex:8> cents=<digits>` | 7
  by_id    | `<hex:8> FEE <writer> cents=<digits>`    | 8
  by_pid   | `<digits:4> FEE <writer> cents=<digits>` | 4
}

fn Kind.format(self) -> Format { Format.of_pattern(@pattern, @first_stop) }

// The kinds that are in the shapes file, and how many of those the writers use.
table Mix    | listed: List<Kind> | used_count: Size {
  unused_id  | [:refund, :by_id]  | 1
  unused_pid | [:refund, :by_pid] | 1
  only_id    | [:by_id]           | 1
  only_pid   | [:by_pid]          | 1
  with_id    | [:refund, :by_id]  | 2
  with_pid   | [:refund, :by_pid] | 2
}

fn Mix.messages_in(self, log: Str) -> List<Text> {
  source = @listed.map(kind => kind.format().template().replace("kind", kind.name)).join("")
  runs.messages_in(log, source)
}

// A few messages, most of which are cut between fields.
data Trial { log: Text = "", written: List<Text> = [] }

fn Mix.trial(self, edit rng: random.Rng) -> Trial {
  var trial = Trial {}, queues = List.filled_by(2 + rng.below(3), _ => Deque<Text>())
  var seqs = List.filled_by(queues.size, _ => rng.below(200))
  for _ in 0..2 + rng.below(5) {
    writer = rng.below(queues.size)
    seqs[writer] += 1
    message = @listed[rng.below(@used_count)].format().compose(writer, seqs[writer], edit rng)
    var from = 0
    for stop in message.stops {
      if rng.below(message.stops.size) == 0 {
        queues[writer].push_back(message.text[from..stop])
        from = stop
      }
    }

    queues[writer].push_back(message.text[from..])
    trial.written.push(message.text)
  }

  while not queues.is_empty() {
    writer = rng.below(queues.size)
    if queues[writer].pop_front() is some(write) {
      trial.log.add(write)
    } else {
      _ = queues.remove(writer)
    }
  }

  trial
}

// The trials are fixed, since README.md admits a wrong message in a few such logs in 10,000.
test "writers that stop between fields get no wrong message if a header begins with an id" {
  set_time_limit(120s)
  mix = each(Mix.all)
  var rng = random.new(1), guessed = List<Text>(), found_count = 0
  for _ in 0..400 {
    trial = mix.trial(edit rng)
    found = mix.messages_in(trial.log)
    if not found.all(message => trial.written.has(message)) { guessed.push(trial.log) }
    found_count += found.size
  }

  expect guessed == []
  expect found_count > 400
}

test "two that stop at one place keep their endings apart when a third's header follows one" {
  set_time_limit(120s)
  mix = each(Mix.all)
  format = mix.listed[0].format()
  var rng = random.new(1)
  for _ in 0..5 {
    all = List.filled_by(3, writer => format.compose(writer, 1, edit rng))
    (one, other, third) = (all[0], all[1], all[2])
    for index in 0..min(one.stops.size, other.stops.size) {
      (a, b) = (one.stops[index], other.stops[index])
      for c in one.stops[index + 1..] {
        log = "{one.text[..a]}{other.text[..b]}{other.text[b..]}{one.text[a..c]}{third.text}"
          + one.text[c..]
        swapped = "{one.text[..a]}{other.text[..b]}{one.text[a..c]}{third.text}{one.text[c..]}"
          + other.text[b..]
        for found in mix.messages_in(log) + mix.messages_in(swapped) {
          expect all.any(message => message.text == found)
        }

        // Nothing says that the first ending is the newer beginning's.
        if one.text[..a] != other.text[..b] and one.text[a..] != other.text[b..] {
          expect not mix.messages_in(log).has(other.text)
        }
      }
    }
  }
}
