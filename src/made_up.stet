// A made-up experiment platform. Each event depends only on the plan and on a trial's number, so a
// feed can go on from anywhere.
import ./chance
import ./slots { ParticipantId, Trial, TrialNumber }
import ./store { Event }

const trials_per_participant = 25  // on average
const tasks: List<Text> = ["stroop", "flanker", "n-back", "go-no-go"]

pub type Positive = Int where 1 <= it <= 1 << 56

// - `until`: the number of the last trial.
// - `active`: how many participants are taking part at a time. They come and go in order.
// - `withdraw_every`: someone withdraws just before each trial whose number is a multiple of this.
pub data Plan { seed: Int, until: Size, active: Positive, withdraw_every: Positive? = none }

pub type Feed { plan: Plan, sent: Size, has_sent_withdrawal: Bool = false }

// Returns the plan's events that come after this many trials. The first may be a withdrawal that
// the store has had already, which does no harm.
pub fn Feed.new(plan: Plan, after: Size) -> Feed { Feed { plan, sent: after } }

pub fn Feed.next(edit self) -> Event? {
  if @sent >= @plan.until { return none }

  number = @sent + 1
  if not @has_sent_withdrawal and @plan.withdrawal_before(number) is some(participant) {
    @has_sent_withdrawal = true
    return :withdrawal(participant)
  }

  (@sent, @has_sent_withdrawal) = (number, false)
  :trial(@plan.trial(number))
}

fn first_active(number: TrialNumber) -> Int { 1 + (number - 1) / trials_per_participant }

fn Plan.trial(self, number: TrialNumber) -> Trial {
  var rng = chance.generator(@seed, :trial, number)
  participant = first_active(number) + rng.below(@active)
  task = tasks[rng.below(tasks.size)]
  response_ms = 200 + rng.below(400) + rng.below(400)
  answer = if rng.below(10) == 0 { "wrong" } else { "right" }
  Trial { number, participant, data: "task={task} response_ms={response_ms} answer={answer}" }
}

// It may be anyone who has begun, even someone who's still sending trials or has withdrawn before.
fn Plan.withdrawal_before(self, number: TrialNumber) -> ParticipantId? {
  if number % (try @withdraw_every) != 0 { return none }

  var rng = chance.generator(@seed, :withdrawal, number)
  1 + rng.below(first_active(number) + @active - 1)
}

fn Feed.rest(take self) -> List<Event> {
  var feed = take self, events = List<Event>()
  while feed.next() is some(event) { events.push(event) }
  events
}

test "a feed goes on as it would have" (seed: Int, after: u8, more: u8) {
  plan = Plan { seed, until: Int(after) + more, active: 3, withdraw_every: 4 }
  events = Feed.new(plan, 0).rest()
  expect events.size == plan.until + plan.until / 4
  expect Feed.new(Plan { ..plan, until: after }, 0).rest() + Feed.new(plan, after).rest() == events
}

// A feed that was killed may send its last withdrawal again, even after an upgrade. If that named
// someone else, they'd lose their trials too.
test "a seed's withdrawals are those of the first version" {
  plan = Plan { seed: 7, until: 270, active: 1000, withdraw_every: 90 }
  expect [90, 180, 270].filter_map(number => plan.withdrawal_before(number)) == [717, 406, 396]
}
