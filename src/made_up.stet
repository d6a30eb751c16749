// A made-up experiment platform. Each event depends only on the plan and on a trial's number, so a
// feed can go on from anywhere.
import random
import ./slots { Trial, TrialNumber }
import ./store { Event }

const trials_per_participant = 25  // on average
const tasks: List<Text> = ["stroop", "flanker", "n-back", "go-no-go"]

pub type Positive = Size where it >= 1

// - `until`: the number of the last trial.
// - `active`: how many participants are taking part at a time. They come and go in order.
pub data Plan { seed: Int, until: Size, active: Positive }

pub type Feed { plan: Plan, sent: Size }

// Returns the plan's events that come after this many trials.
pub fn Feed.new(plan: Plan, after: Size) -> Feed { Feed { plan, sent: after } }

pub fn Feed.next(edit self) -> Event? {
  if @sent >= @plan.until { return none }
  @sent += 1
  :trial(@plan.trial(@sent))
}

// No sample's seed is this large, so what a trial holds has no bearing on whether it's sampled.
fn Plan.generator(self, number: TrialNumber) -> random.Rng {
  random.stream(i128(@seed) + (1 << 64), number)
}

fn first_active(number: TrialNumber) -> Int { 1 + (number - 1) / trials_per_participant }

fn Plan.trial(self, number: TrialNumber) -> Trial {
  var rng = @generator(number)
  participant = first_active(number) + rng.below(@active)
  task = tasks[rng.below(tasks.size)]
  response_ms = 200 + rng.below(400) + rng.below(400)
  answer = if rng.below(10) == 0 { "wrong" } else { "right" }
  Trial { number, participant, data: "task={task} response_ms={response_ms} answer={answer}" }
}

fn Feed.rest(take self) -> List<Event> {
  var feed = take self, events = List<Event>()
  while feed.next() is some(event) { events.push(event) }
  events
}

test "a feed goes on as it would have" (seed: Int, after: u8, more: u8) {
  plan = Plan { seed, until: Int(after) + more, active: 3 }
  expect Feed.new(plan, after).rest() == Feed.new(plan, 0).rest()[after..]
}
