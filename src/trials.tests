// Short logs in which most messages are cut between fields.
import random
import ./formats { Message }

pub data Trial { log: Text = "", written: List<Text> = [] }

// Returns the number that each writer has got to.
pub fn draw_seqs(writers: Size, edit rng: random.Rng) -> List<Int> {
  List.filled_by(writers, _ => rng.below(200))
}

// There's a writer for each of `seqs`. `compose` is given a writer and its next number.
pub fn Trial.draw(
  take seqs: List<Int>,
  messages: Size,
  edit rng: random.Rng,
  compose: fn(Size, Size, edit random.Rng) -> Message,
) -> Trial {
  var trial = Trial {}, queues = seqs.map(_ => Deque<Text>())
  for _ in 0..messages {
    writer = rng.below(queues.size)
    seqs[writer] += 1
    message = compose(writer, seqs[writer], edit rng)
    var from = 0
    for stop in message.stops {
      if rng.below(message.stops.size) == 0 {
        queues[writer].push_back(message.text[from..stop])
        from = stop
      }
    }

    queues[writer].push_back(message.text[from..])
    trial.written.push(message.text)
  }

  while not queues.is_empty() {
    writer = rng.below(queues.size)
    if queues[writer].pop_front() is some(write) {
      trial.log.add(write)
    } else {
      _ = queues.remove(writer)
    }
  }

  trial
}

// Returns those of the messages that nobody wrote.
pub fn Trial.guesses(self, found: [Text]) -> List<Text> {
  found.filter(text => not @written.has(text))
}
