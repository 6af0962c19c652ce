// Headers that begin with an id or a pid, which any order or amount could pass for.
import random
import ./formats { Format }
import ./runs
import ./trials { Trial, draw_seqs }

table Kind | pattern: Str                             | first_stop: Size {
  refund   | `REFUND <writer> #<seq> order=<hex:8> cents=<digits>` | 7
  by_id    | `<hex:8> FEE <writer> cents=<digits>`    | 8
  by_pid   | `<digits:4> FEE <writer> cents=<digits>` | 4
}

fn Kind.format(self) -> Format { Format.of_pattern(@pattern, @first_stop) }

// The kinds that are in the shapes file, and how many of those the writers use.
table Mix    | listed: List<Kind> | used_count: Size {
  unused_id  | [:refund, :by_id]  | 1
  unused_pid | [:refund, :by_pid] | 1
  only_id    | [:by_id]           | 1
  only_pid   | [:by_pid]          | 1
  with_id    | [:refund, :by_id]  | 2
  with_pid   | [:refund, :by_pid] | 2
}

fn Mix.messages_in(self, log: Str) -> List<Text> {
  source = @listed.map(kind => kind.format().template().replace("kind", kind.name)).join("")
  runs.messages_in(log, source)
}

fn Mix.trial(self, edit rng: random.Rng) -> Trial {
  seqs = draw_seqs(2 + rng.below(3), edit rng)
  count = 2 + rng.below(5)
  Trial.draw(seqs, count, edit rng, (writer, seq, edit dice) => {
    @listed[dice.below(@used_count)].format().compose(writer, seq, edit dice)
  })
}

// The trials are fixed, since README.md admits a wrong message in a few such logs in 10,000.
test "writers that stop between fields get no wrong message if a header begins with an id" {
  set_time_limit(120s)
  mix = each(Mix.all)
  var rng = random.new(1), guessed = List<Text>(), found_count = 0
  for _ in 0..400 {
    trial = mix.trial(edit rng)
    found = mix.messages_in(trial.log)
    if not trial.guesses(found).is_empty() { guessed.push(trial.log) }
    found_count += found.size
  }

  expect guessed == []
  expect found_count > 400
}

test "two that stop at one place keep their endings apart when a third's header follows one" {
  set_time_limit(120s)
  mix = each(Mix.all)
  format = mix.listed[0].format()
  var rng = random.new(1)
  for _ in 0..5 {
    all = List.filled_by(3, writer => format.compose(writer, 1, edit rng))
    (one, other, third) = (all[0], all[1], all[2])
    for index in 0..min(one.stops.size, other.stops.size) {
      (a, b) = (one.stops[index], other.stops[index])
      for c in one.stops[index + 1..] {
        log = "{one.text[..a]}{other.text[..b]}{other.text[b..]}{one.text[a..c]}{third.text}"
          + one.text[c..]
        swapped = "{one.text[..a]}{other.text[..b]}{one.text[a..c]}{third.text}{one.text[c..]}"
          + other.text[b..]
        for found in mix.messages_in(log) + mix.messages_in(swapped) {
          expect all.any(message => message.text == found)
        }

        // Nothing says that the first ending is the newer beginning's.
        if one.text[..a] != other.text[..b] and one.text[a..] != other.text[b..] {
          expect not mix.messages_in(log).has(other.text)
        }
      }
    }
  }
}
