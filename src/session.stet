// A member with its timers, which choose when it sends heartbeats, leads a flush, stops waiting for
// reports and asks again. They only decide whether the group makes progress.
import ./detector { Detector, round_trip_ticks, timeout_ticks }
import ./flush { Agenda }
import ./links { Survey, Suspects }
import ./member { Member, Signal }
import ./message { Message }
import ./order { Turn }
import ./view { Name, Seat, are_distinct }

// How long a leader is left alone. It's longer than the leader itself waits for reports.
const turn_ticks = round_trip_ticks + 5

pub data Outgoing { to: Seat, signal: Signal }

pub type Session {
  pub readonly member: Member,
  detector: Detector,
  survey: Survey,
  applications: Map<Name, Size> = Map(),  // by outsider, the ticks left before it lapses
  waited: Size = 0,  // ticks for which a flush has been due, with no new ballot
}

// `patience` is how many ticks it gives the others to be heard for the first time.
pub fn Session.new(seat: Seat, size: Size, patience: Size = timeout_ticks) -> Session {
  Session {
    member: Member(seat, size),
    detector: Detector.trusting(size, patience),
    survey: Survey(size),
  }
}

fn Session.seat(self) -> Seat { @member.channel.seat }

fn Session.size(self) -> Size { @member.channel.runs.size }

pub fn Session.is_paused(self) -> Bool { @member.channel.is_paused }

pub fn Session.hears_majority(self) -> Bool { @detector.hears_majority() }

// A member that's cut off stops too, since the group is likely to go on without its messages.
pub fn Session.can_multicast(self) -> Bool { not @is_paused() and @hears_majority() }

// A pause can't be undone, so a paused member needs the view to end even if nobody has failed. Bad
// links between others count too, or their ends would wait out the turn of every earlier member.
pub fn Session.needs_flush(self) -> Bool {
  @is_paused()
    or not @detector.hears_all()
    or not @applications.is_empty()
    or @survey.calls_for_flush()
}

pub fn Session.is_idle(self) -> Bool { not @needs_flush() and @member.is_idle() }

// The outsiders that want to be in the next view, in the order that they asked.
pub fn Session.applicants(self) -> List<Name> {
  claim are_distinct(result)

  @applications.keys()
}

// What it would propose, if it were leading a flush.
pub fn Session.agenda(self) -> Agenda {
  Agenda { newcomers: @applicants(), bad_links: @survey.bad_links() }
}

pub fn Session.add_applicant(edit self, take name: Name) { @applications[name] = timeout_ticks }

// An applicant has to keep asking. One that has gone would count against the next view's majority.
fn Session.age_applications(edit self) {
  @applications.retain((_, ticks) => ticks > 1)
  for _, edit ticks in @applications { ticks -= 1 }
}

// Returns the messages to deliver, which needn't include this one yet.
pub fn Session.multicast(edit self, take message: Message, edit out: List<Outgoing>) -> List<Turn> {
  spec step = (old @member).multicasting(old message)
  claim (old @member).multicasting(old message) returns _
  claim @member == step.member and result == step.reaction.delivered
  claim every sent in out { (old out).has(sent) or step.reaction.reply == sent.signal }

  reaction = @member.multicast(message)
  for to in 0..@size() {
    if to != @seat() and reaction.reply is some(signal) { out.push(Outgoing { to, signal }) }
  }

  reaction.delivered
}

// Returns the messages to deliver.
pub fn Session.receive(
  edit self,
  from: Seat,
  signal: Signal,
  edit out: List<Outgoing>,
) -> List<Turn> {
  spec step = (old @member).receiving(from, signal)
  claim (old @member).receiving(from, signal) returns _
  claim result == step.reaction.delivered
  claim @member.is_or_proposed(step.member, @agenda())
  claim every sent in out {
    (old out).has(sent)
      or (sent.to == from and step.reaction.reply == sent.signal)
      or @member.may_volunteer(sent.to, sent.signal)
  }

  if signal is :probe {
    out.push(@heartbeat(from, Frozen.of(@detector.suspects())))
  } else {
    @detector.hear(from)
  }

  if signal is :heartbeat(_, suspects) { @survey.note(from, suspects) }
  ballot = @member.highest
  reaction = @member.receive(from, signal)
  if @member.highest != ballot { @waited = 0 }
  if reaction.reply is some(reply) { out.push(Outgoing { to: from, signal: reply }) }
  if signal is :report(_) and @try_to_propose() { @send_requests(edit out) }
  reaction.delivered
}

pub fn Session.tick(edit self, edit out: List<Outgoing>) {
  claim every name in @applicants() { (old self).applicants().has(name) }
  claim @member.is_or_proposed(old @member, @agenda())
    or ((old @member).leading() returns _ and @member == (old @member).leading())
  claim every sent in out {
    (old out).has(sent) or @member.may_volunteer(sent.to, sent.signal)
  }

  @detector.tick()
  @detector.hear(@seat())
  @survey.tick(@detector)
  @age_applications()
  @send_heartbeats(edit out)
  if @member.attempt is not none {
    @waited += 1
    _ = @try_to_propose()
  } else if not (@needs_flush() and @hears_majority()) {
    @waited = 0
  } else if @is_turn_to_lead() {
    @member.lead()
    @waited = 0
  } else {
    @waited += 1
  }

  @send_requests(edit out)
}

// A suspected member gets a probe in place of a heartbeat, and a probe isn't a sign of life. So a
// member that can send but not receive is suspected too, and doesn't hold its place forever.
fn Session.send_heartbeats(self, edit out: List<Outgoing>) {
  claim every sent in out {
    (old out).has(sent)
      or sent.signal is :probe
      or (@member.channel.heartbeat(sent.to) returns _
        and sent.signal is :heartbeat(heartbeat, _)
        and heartbeat == @member.channel.heartbeat(sent.to))
  }

  suspects = Frozen.of(@detector.suspects())
  for to in 0..@size() {
    if to == @seat() { continue }
    out.push(
      if @detector.hears(to) { @heartbeat(to, suspects) } else { Outgoing { to, signal: :probe } }
    )
  }
}

fn Session.heartbeat(self, to: Seat, suspects: Suspects) -> Outgoing {
  Outgoing { to, signal: :heartbeat(@member.channel.heartbeat(to), suspects) }
}

// Members take turns in the order of their seats. Each round adds a turn to the wait, so that
// competing leaders end up leaving each other enough time.
fn Session.is_turn_to_lead(self) -> Bool {
  @waited >= turn_ticks * (@detector.rank(@seat()) + @member.highest.round)
}

// A leader waits for every member that it hears, but not forever, since one might not hear it.
fn Session.try_to_propose(edit self) -> Bool {
  claim @member.is_or_proposed(old @member, @agenda())
  claim @member.channel == old @member.channel

  some(attempt) = @member.attempt else return false
  for seat in 0..@size() {
    if @waited < round_trip_ticks and @detector.hears(seat) and not attempt.has_answer(seat) {
      return false
    }
  }

  @member.propose(@agenda())
}

fn Session.send_requests(self, edit out: List<Outgoing>) {
  claim every sent in out {
    (old out).has(sent) or @member.may_volunteer(sent.to, sent.signal)
  }

  for to in 0..@size() {
    if @member.request(to) is some(signal) { out.push(Outgoing { to, signal }) }
  }
}
