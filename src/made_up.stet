// A made-up experiment platform. Each event depends only on the seed, the plan and a trial's
// number, so a feed can go on from anywhere.
import ./chance
import ./slots { ParticipantId, Trial, TrialNumber }
import ./store { Event }

const trials_per_participant = 25  // on average
const tasks: List<Text> = ["stroop", "flanker", "n-back", "go-no-go"]

pub type Positive = Int where 1 <= it <= 1 << 56

// The options that decide a feed's events.
// - `until`: the number of the last trial.
// - `active`: how many participants are taking part at a time. They come and go in order.
// - `withdraw_every`: someone withdraws just before each trial whose number is a multiple of this.
pub data Plan { until: Size, active: Positive, withdraw_every: Positive? = none }

fn Plan.has_withdrawal_before(self, number: TrialNumber) -> Bool {
  @withdraw_every is some(interval) and number % interval == 0
}

// Whether the trial or the withdrawal that this plan sends after so many trials is also the other
// plan's, and skips none of the other's withdrawals.
pub fn Plan.agrees_with(self, other: Plan, arrivals: Size, is_withdrawal: Bool) -> Bool {
  if arrivals >= other.until or @active != other.active { return false }

  @withdraw_every == other.withdraw_every
    or not (is_withdrawal or other.has_withdrawal_before(arrivals + 1))
}

pub type Feed { seed: Int, plan: Plan, sent: Size, has_sent_withdrawal: Bool = false }

// Returns the plan's events that come after this many trials. The first may be a withdrawal that
// the store has had already, which does no harm.
pub fn Feed.new(seed: Int, plan: Plan, after: Size) -> Feed { Feed { seed, plan, sent: after } }

pub fn Feed.next(edit self) -> Event? {
  if @sent >= @plan.until { return none }

  number = @sent + 1
  if not @has_sent_withdrawal and @withdrawal_before(number) is some(participant) {
    @has_sent_withdrawal = true
    return :withdrawal(participant)
  }

  (@sent, @has_sent_withdrawal) = (number, false)
  :trial(@trial(number))
}

fn first_active(number: TrialNumber) -> Int { 1 + (number - 1) / trials_per_participant }

fn Feed.trial(self, number: TrialNumber) -> Trial {
  var rng = chance.generator(@seed, :trial, number)
  participant = first_active(number) + rng.below(@plan.active)
  task = tasks[rng.below(tasks.size)]
  response_ms = 200 + rng.below(400) + rng.below(400)
  answer = if rng.below(10) == 0 { "wrong" } else { "right" }
  Trial { number, participant, data: "task={task} response_ms={response_ms} answer={answer}" }
}

// It may be anyone who has begun, even someone who's still sending trials or has withdrawn before.
fn Feed.withdrawal_before(self, number: TrialNumber) -> ParticipantId? {
  if not @plan.has_withdrawal_before(number) { return none }

  var rng = chance.generator(@seed, :withdrawal, number)
  1 + rng.below(first_active(number) + @plan.active - 1)
}

fn Feed.rest(take self) -> List<Event> {
  var feed = take self, events = List<Event>()
  while feed.next() is some(event) { events.push(event) }
  events
}

test "a feed goes on as it would have" (seed: Int, after: u8, more: u8) {
  plan = Plan { until: Int(after) + more, active: 3, withdraw_every: 4 }
  events = Feed.new(seed, plan, 0).rest()
  expect events.size == plan.until + plan.until / 4
  earlier = Feed.new(seed, Plan { ..plan, until: after }, 0).rest()
  expect earlier + Feed.new(seed, plan, after).rest() == events
}

// A feed that was killed may send its last withdrawal again, even after an upgrade. If that named
// someone else, they'd lose their trials too.
test "a seed's withdrawals are those of the first version" {
  feed = Feed.new(7, Plan { until: 270, active: 1000, withdraw_every: 90 }, 0)
  expect [90, 180, 270].filter_map(number => feed.withdrawal_before(number)) == [717, 406, 396]
}
