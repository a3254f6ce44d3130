// The steps of emptying one machine: close it, reserve a place for every job, move the jobs one at
// a time, and get its confirmation. A drain waits for one answer at a time, and can back out at any
// point before the release.
import ./machine { Confirmation, MachineId, Order, Reply, Status }
import ./planner { Evacuation, Move }

pub data Command { to: MachineId, order: Order }

// Why a drain backed out.
pub type Setback =
  | lost_room(Move)  // The destination refused the reservation, or gave it to a new job.
  | new_job(Text)  // This job landed on the machine before it closed.
  | wanted_for(Text)  // This job is waiting, and would fit on the machine.
  | room_wanted_for(Text, MachineId)  // This job is waiting, and would fit on that destination.
  | silent(MachineId)

// The numbers are positions in the list of moves. In a stage that has a time, the drain has paused
// for news of the jobs that had arrived by then.
pub type Stage =
  | closing
  | reserving(Size)
  | reserved(Duration)
  | starting(Size)
  | stopping(Size)
  | confirming
  | emptied(Confirmation, Duration)
  | releasing(Confirmation)
  | unsure(Size)  // It has backed out, but has yet to learn whether this job started.
  | canceled

pub type Drain {
  pub readonly source: MachineId,
  pub readonly moves: List<Move>,
  pub readonly stage: Stage = :closing,
  pub readonly setback: Setback? = none,
}
  claim if @stage is :emptied(confirmation, _) | :releasing(confirmation) {
    confirmation.status.machine == @source
  }
  claim every move in @moves { move.to != @source }

pub fn Drain.new(take evacuation: Evacuation) -> Drain {
  require evacuation.moves.all(move => move.to != evacuation.source)

  Drain { source: evacuation.source, moves: evacuation.moves }
}

// True while it can still back out.
pub fn Drain.is_underway(self) -> Bool { @stage is not :releasing(_) | :unsure(_) | :canceled }

// The command whose answer it's waiting for.
pub fn Drain.awaited(self) -> Command? {
  match @stage {
    :closing => Command { to: @source, order: :close }
    :reserving(at) => Command { to: @moves[at].to, order: :reserve(@moves[at].job) }
    :starting(at) | :unsure(at) => Command { to: @moves[at].to, order: :start(@moves[at].job.name) }
    :stopping(at) => Command { to: @source, order: :stop(@moves[at].job.name) }
    :confirming => Command { to: @source, order: :look }
    :reserved(_) | :emptied(_, _) | :releasing(_) | :canceled => none
  }
}

// Takes in any machine's reply to an order, and returns the commands to give next.
pub fn Drain.hear(edit self, order: Order, reply: Reply, now: Duration) -> List<Command> {
  // A job is stopped only on the news that another machine has started it.
  claim every command in result {
    if command.order is :stop(name) {
      order == :start(name) and reply.is_accepted and reply.status.machine != command.to
    }
  }

  // And that news always stops it, even if the drain has backed out meanwhile.
  claim if old @stage is :starting(at) | :unsure(at)
      and (old @moves).get(at) is some(move)
      and order == :start(move.job.name)
      and reply.is_accepted
      and reply.status.machine == move.to {
    result == [Command { to: @source, order: :stop(move.job.name) }]
  }

  // The confirmation is this very reply, which the drain was waiting for. No reply begins a
  // release, or takes one back.
  claim if old @stage is :emptied(_, _) | :releasing(_) {
    self == old self and result.is_empty()
  } else if @stage is :emptied(confirmation, since) {
    (old self).is_underway()
      and confirmation.status == reply.status
      and since == now
      and result.is_empty()
  } else {
    @stage is not :releasing(_)
  }

  claim if (old self).is_underway() and @stage is :unsure(_) | :canceled { undoes(result, self) }
  claim @source == old @source

  // Once it may have reserved a place it forgets no move, so backing out misses no reservation.
  claim old @stage == :closing or (@moves == old @moves and @stage != :closing)

  status = reply.status
  if @awaited() != Command { to: status.machine, order } {
    return if @lost_move(status) is some(move) { @back_out(:lost_room(move)) } else { [] }
  }

  match @stage {
    :closing => {
      if status.room.slots.first_where(slot => not @plans_for(slot.job.name)) is some(slot) {
        return @back_out(:new_job(slot.job.name))
      }

      // Some of the jobs may have ended since the plan was made.
      @moves.retain(move => status.room.find_running(move.job.name) is not none)
      if @moves.is_empty() { @confirm(status, now) } else { @enter(:reserving(0)) }
    }
    :reserving(at) => {
      if not reply.is_accepted { return @back_out(:lost_room(@moves[at])) }
      if @lost_move(status) is some(move) { return @back_out(:lost_room(move)) }
      if at + 1 < @moves.size { return @enter(:reserving(at + 1)) }
      @stage = :reserved(now)
      []
    }
    :starting(at) => {
      if reply.is_accepted { return @enter(:stopping(at)) }
      commands = @back_out(:lost_room(@moves[at]))
      @stage = :canceled  // The refusal leaves nothing to be unsure of.
      commands
    }
    :stopping(at) => if at + 1 < @moves.size {
      @enter(:starting(at + 1))
    } else {
      @confirm(status, now)
    }
    :confirming => @confirm(status, now)
    :unsure(at) => {
      @stage = :canceled
      if reply.is_accepted {
        [Command { to: @source, order: :stop(@moves[at].job.name) }]
      } else {
        []
      }
    }
    :reserved(_) | :emptied(_, _) | :releasing(_) | :canceled =>
      panic("these stages await no answer")
  }
}

// Neither a move nor a release can be undone, so the first move and the release each wait until the
// autoscaler has heard of every job that might call them off. Its list of waiting jobs is complete
// until this time.
pub fn Drain.resume(edit self, complete_until: Duration) -> List<Command> {
  claim if self != old self or not result.is_empty() {
    old @stage is :reserved(since) | :emptied(_, since) and since < complete_until
  }

  claim if @stage is :releasing(confirmation) {
    result.is_empty()
      and (self == old self or (old @stage is :emptied(given, _) and given == confirmation))
  }

  claim every command in result { command.order is :start(_) }
  claim @source == old @source and @moves == old @moves

  match @stage {
    :reserved(since) if since < complete_until => @enter(:starting(0))
    :emptied(confirmation, since) if since < complete_until => {
      @stage = :releasing(confirmation)
      []
    }
    else => []
  }
}

fn Drain.plans_for(self, name: Str) -> Bool { @moves.any(move => move.job.name == name) }

fn Drain.enter(edit self, take stage: Stage) -> List<Command> {
  require stage is not :reserved(_) | :emptied(_, _) | :releasing(_) | :canceled

  @stage = stage
  [@awaited() else panic("every other stage awaits an answer")]
}

fn Drain.confirm(edit self, status: Status, now: Duration) -> List<Command> {
  require status.machine == @source

  confirmation = status.confirmation() else return @enter(:confirming)
  @stage = :emptied(confirmation, now)
  []
}

// The moves that have been granted a reservation, and have yet to begin.
pub fn Drain.reserved_moves(self) -> [Move] {
  match @stage {
    :reserving(at) => @moves[..at]
    :reserved(_) => @moves[..]
    :starting(at) | :stopping(at) => @moves[at + 1..]
    :closing | :confirming | :emptied(_, _) | :releasing(_) | :unsure(_) | :canceled => @moves[..0]
  }
}

// Finds a move whose reservation this machine granted, but no longer has.
fn Drain.lost_move(self, status: Status) -> Move? {
  @reserved_moves().first_where(
    move => move.to == status.machine and status.room.find_reserved(move.job.name) is none
  )
}

// The commands reopen the drain's machine, and give back every reservation.
pub spec fn undoes(commands: [Command], drain: Drain) -> Bool {
  commands.has(Command { to: drain.source, order: :reopen }) and every move in drain.moves {
    commands.has(Command { to: move.to, order: :unreserve(move.job.name) })
  }
}

// Jobs that have already moved stay where they are.
pub fn Drain.back_out(edit self, take setback: Setback) -> List<Command> {
  require @is_underway()

  claim undoes(result, self)
  claim every command in result { command.order is :reopen | :unreserve(_) }
  claim @stage == if old @stage is :starting(at) { :unsure(at) } else { :canceled }
  claim @source == old @source and @moves == old @moves

  @setback = setback
  @stage = if @stage is :starting(at) { :unsure(at) } else { :canceled }

  // A machine ignores this for a job that it never reserved, or has started.
  @moves.map(move => Command { to: move.to, order: :unreserve(move.job.name) })
    + [Command { to: @source, order: :reopen }]
}
