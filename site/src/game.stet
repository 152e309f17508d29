// One meeting, from the lobby to its end.
import ./bounce { Bounce }
import ./meeting { Meeting }
import ./near_miss { NearMiss, gap_of }

// In the lobby the shape is already bouncing, but the meeting's clock hasn't started.
pub type Phase = lobby | running | cornered | adjourned

pub type Game {
  pub readonly meeting: Meeting,
  pub readonly shape: Bounce,
  pub readonly phase: Phase = :lobby,
  pub readonly step: Int = 0,
  pub readonly near_misses: List<NearMiss> = [],
}
  claim 0 <= @step <= @meeting.length
  claim match @phase {
    :lobby => @step == 0
    :running => @step < @meeting.length
    :cornered => @step > 0 and @shape.is_in_corner()
    :adjourned => @step == @meeting.length and not @shape.is_in_corner()
  }

pub fn Game.new(meeting: Meeting) -> Game { Game { meeting, shape: meeting.opening() } }

pub fn Game.is_over(self) -> Bool { @phase is :cornered | :adjourned }
pub fn Game.steps_left(self) -> Int { @meeting.length - @step }

// The player is the first watcher.
pub fn Game.watchers(self) -> Int { 1 + @near_misses.sum(miss => miss.watchers_drawn()) }

pub fn Game.payoff(self) -> Int {
  claim (result > 0) == (@phase == :cornered)
  claim if result != 0 { @shape.is_in_corner() and result == @watchers() * @step }

  if @phase == :cornered { @watchers() * @step } else { 0 }
}

pub fn Game.start(edit self) {
  if @phase == :lobby { @phase = :running }
}

// Takes one step. A corner on the meeting's very last step is still in time.
pub fn Game.advance(edit self) {
  claim if old @is_over() { identical(self, old self) }
  claim if old @phase == :running {
    @step == old @step + 1 and (@phase == :cornered) == (old @shape).next().is_in_corner()
  }

  claim if old @phase == :running and gap_of((old @shape).next()) is not none {
    @watchers() > old @watchers()
  } else {
    @watchers() == old @watchers()
  }

  if @is_over() { return }
  @shape = @shape.next()
  if @phase == :lobby { return }

  @step += 1
  if gap_of(@shape) is some(gap) { @near_misses.push(NearMiss { step: @step, gap }) }
  if @shape.is_in_corner() {
    @phase = :cornered
  } else if @step == @meeting.length {
    @phase = :adjourned
  }
}
