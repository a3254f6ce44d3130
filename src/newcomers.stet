// What the scheduler knows of each new job, from its arrival until it's running.
import ./jobs { SharedJob }
import ./messages { DrainNews }

// Numbers the jobs in order of first arrival. A job that's refused or tried again keeps its number.
pub type Turn = Int

// What the scheduler last did with a job.
pub type Standing =
  | just_queued  // It has yet to be offered a place.
  | no_room  // It fitted on no machine, and is still in the queue.
  | held  // It fitted, but stays in the queue until it's known that no earlier job needs its place.
  | sent  // It left the queue for a machine, which may yet refuse it.

pub data Newcomer {
  job: SharedJob,  // Its latest try.
  standing: Standing = :just_queued,
  queued_since: Duration = 0s,    // Its first tick since it last joined the queue.
  homeless_since: Duration = 0s,  // Its first tick since it last became homeless.

  // It has found no room since it became homeless. Most jobs get to the first machine that they're
  // sent to, so until then drains only pause for it.
  cancels_drains: Bool = false,

  // It keeps its turn for the other machines even while it's on its way to one. That's so for good
  // once it has been held, or has lacked room and not just first answers.
  keeps_turn_when_sent: Bool = false,
}

// All that's known of a job is in its Newcomer. The other two fields only pick out some of the
// jobs.
pub type Newcomers {
  by_name: Map<Text, Newcomer> = Map(),  // None is removed, so a job's position is its turn.
  pub readonly queue: List<Turn> = [],   // The jobs that are on their way to no machine, in turn.

  // The jobs that the autoscaler is told of, until they're known to be running. Leaving out one
  // that's on its way to a machine would let that machine be released before the job gets there.
  // Their order decides which of them a drain says that it backed out for.
  homeless: Set<Turn> = Set(),
}

pub fn Newcomers.new() -> Newcomers { Newcomers {} }

pub fn Newcomers.get(self, turn: Turn) -> read Newcomer { @by_name.value_at(turn) }

pub fn Newcomers.turn_of(self, name: Str) -> Turn {
  @by_name.position(name) else panic("every job that's sent has been queued")
}

// Takes a job that has just arrived, has been turned away, or is being tried again.
pub fn Newcomers.enqueue(edit self, take job: SharedJob) {
  turn = @by_name.position_or_insert(job.name, Newcomer { job })
  edit newcomer = @by_name.value_at(turn)
  newcomer.job = job
  newcomer.standing = :just_queued
  @queue.insert(@queue.partition_point(earlier => earlier < turn), turn)
}

pub fn Newcomers.dequeue(edit self, name: Str) {
  turn = @turn_of(name)
  @queue.retain(other => other != turn)
}

// The autoscaler needn't keep any machine for this job, unless it's queued again.
pub fn Newcomers.stop_reporting(edit self, name: Str) { @homeless.swap_remove(@turn_of(name)) }

pub fn Newcomers.drop_ended(edit self, now: Duration) {
  @queue.retain(turn => not @by_name.value_at(turn).job.has_ended(now))
  @homeless.retain(turn => not @by_name.value_at(turn).job.has_ended(now))
}

// Hands over the whole queue. Each job must then be given to `pass_over`, `hold` or `send`, in
// turn, and meanwhile the queue has just the earlier jobs that have stayed in it.
pub fn Newcomers.take_queue(edit self, now: Duration) -> List<Turn> {
  for turn in @queue {
    edit newcomer = @by_name.value_at(turn)
    if newcomer.standing != :just_queued { continue }
    newcomer.queued_since = now
    if @homeless.add(turn) {
      newcomer.homeless_since = now
      newcomer.cancels_drains = false
    }
  }

  replace(edit @queue, [])
}

// The job fits nowhere. It may lack room, or only be waiting for first answers.
pub fn Newcomers.pass_over(edit self, turn: Turn, lacks_room: Bool) {
  edit newcomer = @by_name.value_at(turn)
  newcomer.standing = :no_room
  newcomer.cancels_drains = true
  if lacks_room { newcomer.keeps_turn_when_sent = true }
  @queue.push(turn)
}

pub fn Newcomers.hold(edit self, turn: Turn) {
  edit newcomer = @by_name.value_at(turn)
  newcomer.standing = :held
  newcomer.keeps_turn_when_sent = true
  @queue.push(turn)
}

pub fn Newcomers.send(edit self, turn: Turn) { @by_name.value_at(turn).standing = :sent }

// Leaves out the jobs on standby, since the autoscaler keeps room for those anyway.
pub fn Newcomers.drain_news(self, on_standby: [SharedJob], now: Duration) -> DrainNews {
  var news = DrainNews { complete_until: now + 1s }
  left_out = Set.of(on_standby.map(job => @turn_of(job.name)))
  for turn in @homeless {
    if not left_out.is_empty() and left_out.has(turn) { continue }
    newcomer = @get(turn)
    if newcomer.cancels_drains {
      news.waiting.push(newcomer.job)
    } else {
      news.complete_until = min(news.complete_until, newcomer.homeless_since)
    }
  }

  news
}
