// One meeting, from the lobby to its end.
import ./bounce { Axis, Bounce, shape_width }
import ./meeting { Meeting, Stars, stars_for_corner }
import ./near_miss { NearMiss, gap_of, watchers_earned }

part moves, step

pub const adjustments_allowed = 3
pub const narrowest_span = 24
const announcement_steps = 48

// In the lobby the shape is already bouncing, but the meeting's clock hasn't started.
pub type Phase = lobby | running | cornered | adjourned

// The window's right edge. It's `pressed` until its first move, which is when an adjustment is
// spent, and `wait` counts down the steps to its next. If it's let go before that first move, it's
// `tapped`, and the hold goes on by itself until the move is made.
pub type Edge = locked | pressed | tapped | sliding(wait: Int)

// What the presenter says when a sixth of the meeting is left.
pub type Call = wrap_up | overrun

pub type Game {
  pub readonly meeting: Meeting,
  pub readonly shape: Bounce,
  pub readonly phase: Phase = :lobby,
  pub readonly step: Int = 0,
  pub readonly near_misses: List<NearMiss> = [],
  pub readonly edge: Edge = :locked,
  pub readonly adjustments_left: Int = adjustments_allowed,
  pub readonly overruns: Int = 0,
  // The latest call, and the step that it came on.
  pub readonly latest_call: (Call, Int)? = none,
  // How many overruns the presenter would like, though the day may allow fewer. In the lobby it
  // counts the shape's steps, less any fours. It decides the calls, so no other module sees it.
  overruns_wanted: Int = 0,
}
  claim 0 <= @adjustments_left <= 3
  claim if @edge is :pressed | :tapped { @adjustments_left > 0 and @shape.window_width() > 36 }
  claim if @edge != :locked { @phase == :running }
  claim if @edge is :sliding(wait) { 0 <= wait < @meeting.pace and @adjustments_left < 3 }
  claim 36 <= @shape.window_width() <= @meeting.opening().window_width()
  // Nobody narrows the window for free, or pays for a window that hasn't narrowed.
  claim (@adjustments_left == 3) == (@shape.across.span == @meeting.across)
  claim 0 <= @step <= @length()
  claim @near_misses.size <= @step and every miss in @near_misses { 1 <= miss.step <= @step }
  claim match @phase {
    :lobby => @step == 0 and @near_misses.is_empty()
    :running => @step < @length() and (@step == 0 or not @shape.is_in_corner())
    :cornered => @step > 0 and @shape.is_in_corner()
    :adjourned => @step == @length() and not @shape.is_in_corner()
  }
  claim 0 <= @overruns_wanted < 4 and 0 <= @overruns <= @overruns_due()
  claim if @is_end_final() { @overruns == @overruns_due() }
  claim if @latest_call is some((_, step)) { 1 <= step <= @step } else { @overruns == 0 }
  // No call is ever skipped, except for a corner on its own step.
  claim if @next_call() is some(step) { @step < step or (@step == step and @phase == :cornered) }

pub fn Game.new(meeting: Meeting) -> Game {
  claim result.phase == :lobby and result.adjustments_left == 3 and result.watchers() == 1
  claim result.meeting == meeting and result.shape == meeting.opening()
  claim result.length() == meeting.booked and result.is_end_final() == (meeting == :monday)

  Game { meeting, shape: meeting.opening() }
}

pub fn Game.is_over(self) -> Bool { @phase is :cornered | :adjourned }
pub fn Game.is_held(self) -> Bool { @edge != :locked }
pub fn Game.is_narrowest(self) -> Bool { @shape.across.span <= narrowest_span }

// These go by the end as it stands.
pub fn Game.steps_over(self) -> Int { @overruns * @meeting.extra }
pub fn Game.length(self) -> Int { @meeting.booked + @steps_over() }
pub fn Game.steps_left(self) -> Int { @length() - @step }

pub fn Game.is_end_final(self) -> Bool {
  @overruns == @meeting.most_overruns or @latest_call is some((:wrap_up, _))
}

// The step that the next call comes on.
pub fn Game.next_call(self) -> Int? {
  if @is_end_final() { none } else { @length() - @length() / 6 }
}

// The call that was made on the step just taken.
pub fn Game.fresh_call(self) -> Call? {
  (call, step) = try @latest_call
  if step == @step { call } else { none }
}

// The call that's still being announced.
pub fn Game.recent_call(self) -> Call? {
  claim if @latest_call is some((call, step)) and @phase == :running and @step < step + 48 {
    result == call
  } else {
    result is none
  }

  (call, step) = try @latest_call
  if @step - step < announcement_steps and not @is_over() { call } else { none }
}

// How many overruns there are in all, if no corner cuts the meeting short.
pub spec fn Game.overruns_due(self) -> Int { min(@overruns_wanted, @meeting.most_overruns) }

// The meeting's length once every call has been made.
pub spec fn Game.final_length(self) -> Int { @meeting.booked + @overruns_due() * @meeting.extra }

// The same round, but with no more overruns to come. Whatever looks ahead has to start from this,
// or it would give the next call away. A call is an overrun only while the presenter wants more
// than there have been, so in this round any call that's left is a wrap-up.
pub fn Game.as_it_stands(self) -> Game {
  claim identical(result, Game { ..self, overruns_wanted: @overruns })

  Game { ..self, overruns_wanted: @overruns }
}

// The player is the first watcher.
pub fn Game.watchers(self) -> Int { 1 + @near_misses.sum(miss => miss.watchers_drawn()) }

pub fn Game.payoff(self) -> Int {
  claim (result > 0) == (@phase == :cornered)
  claim if result != 0 { @shape.is_in_corner() and result == @watchers() * @step }

  if @phase == :cornered { @watchers() * @step } else { 0 }
}

pub fn Game.stars(self) -> Stars {
  claim (result == 0) == (@payoff() == 0)
  claim if @phase == :cornered { result == stars_for_corner(@step, @length()) }
  claim if result == 3 { @is_end_final() }

  if @phase == :cornered { stars_for_corner(@step, @length()) } else { 0 }
}

pub fn Game.start(edit self) {
  claim identical(self, Game { ..old self, phase: @phase })
  claim @phase == (if old @phase == :lobby { :running } else { old @phase })

  if @phase == :lobby { @phase = :running }
}

pub fn Game.can_press(self) -> Bool {
  claim result
    == (@phase == :running
      and @edge is :locked | :tapped
      and @adjustments_left >= 1
      and @shape.window_width() > 36)

  @phase == :running
    and @edge is :locked | :tapped
    and @adjustments_left > 0
    and not @is_narrowest()
}

pub fn Game.press(edit self) {
  claim identical(self, Game { ..old self, edge: @edge })
  claim @edge == (if old @can_press() { :pressed } else { old @edge })

  if @can_press() { @edge = :pressed }
}

pub fn Game.release(edit self) {
  claim identical(self, Game { ..old self, edge: @edge })
  claim @edge == (if old @edge is :pressed | :tapped { :tapped } else { :locked })

  @edge = if @edge is :pressed | :tapped { :tapped } else { :locked }
}

// Ends a hold at once, even if it hasn't moved the edge.
pub fn Game.lock(edit self) {
  claim identical(self, Game { ..old self, edge: :locked })

  @edge = :locked
}

// Takes one step. A corner on the meeting's very last step is still in time. step.stet says all
// that a step does.
pub fn Game.advance(edit self) {
  claim terminates
  claim never panics

  if @is_over() { return }
  (end, next_call) = (@length(), @next_call())
  @shape = @shape.next()
  if @phase == :lobby {
    @overruns_wanted = (@overruns_wanted + 1) % 4
    return
  }

  @step += 1
  if gap_of(@shape) is some(gap) { @near_misses.push(NearMiss { step: @step, gap }) }
  if @shape.is_in_corner() or @step == end {
    @phase = if @shape.is_in_corner() { :cornered } else { :adjourned }
    @edge = :locked
  } else if @edge is :sliding(wait) and wait > 0 {
    @edge = :sliding(wait - 1)
  } else if @edge != :locked and narrowed(@shape.across) is some(across) {
    if @edge is :pressed | :tapped { @adjustments_left -= 1 }
    @shape.across = across
    @edge = if @edge == :tapped { :locked } else { :sliding(@meeting.pace - 1) }
  }

  if @phase == :running and @step == next_call {
    call: Call = if @overruns < @overruns_wanted { :overrun } else { :wrap_up }
    if call == :overrun { @overruns += 1 }
    @latest_call = (call, @step)
  }
}

// The edge waits while the shape is in its way. If it could push the shape or meet it, then a
// player could make a corner by bringing the wall to it.
fn narrowed(across: Axis) -> Axis? {
  if across.span <= narrowest_span or across.position >= across.span - 1 { return none }
  Axis { ..across, span: across.span - 1 }
}
