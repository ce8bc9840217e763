// The rules that each board follows for drinks that take time. The panel leads a drink by naming it
// in its frames, and the other boards that it needs work on it for as long as they hear that.
//
// A job reads its board's list and never changes it. In every slot, put `named_drink` in any frame
// that the board sends, and call the job's `end_slot` after the board's.
import ./board { Board, Frame }
import ./drinks { Drink, Obstacle }
import ./roster { BoardId }

pub type Rounds = Int where it >= 1
type FrameCount = Int where it >= 0

pub type Stage =
  | idle
  | starting(Drink, Rounds)     // The panel has taken the order, and hasn't named the drink yet.
  | leading(Drink, FrameCount)  // The panel will name the drink in this many more frames.
  | finishing(Drink)            // The panel has named no drink, and is about to serve this one.
  | stopping(Drink)             // The button was pressed, and the panel stops in the next slot.
  | working(Drink)              // Another board has begun the drink.

// A board's part in a timed drink.
pub data Job {
  stage: Stage = :idle,
  // The drink that the panel named in its last slot. Other boards may be making it until the
  // panel's next slot, even if the panel has stopped it.
  last_named: Drink? = none,
}

// Why the panel refuses an order.
pub type Refusal =
  | unavailable(Obstacle)
  | busy(Drink)  // The panel is making this drink, or other boards may still be.

// Why a board stops a drink that it was making.
pub type StopReason = unavailable(Obstacle) | stop_button

// What a board does about a drink in a slot.
pub type Event =
  | begins(Drink)
  | refuses(Drink, Obstacle)
  | stops(Drink, StopReason)
  | ends(Drink)
  | serves(Drink)
  | delays(Drink, earlier: Drink)  // The panel's frame had to end an earlier drink first.

// The stage that a slot leaves a job in, and what its board did to get there.
data Progress { stage: Stage, event: Event? = none }

// Returns the drink that the board is making.
pub fn Job.drink(self) -> Drink? {
  match @stage {
    :idle => none
    :starting(drink, _) | :leading(drink, _) | :finishing(drink) | :stopping(drink) => drink
    :working(drink) => drink
  }
}

// Returns the drink that the panel named in its last slot, unless it has lost one of that drink's
// boards since. After such a loss, its next slot stops the drink everywhere, whatever it names.
fn Job.drink_to_end(self, board: Board) -> Drink? {
  drink = try @last_named
  if drinks.is_available(board, drink) { drink } else { none }
}

// Returns what the panel's next frame does to its drink.
fn Job.progress_by_frame(self, board: Board) -> Progress {
  match @stage {
    // A board that's still making an earlier drink would go on with it, and not begin this one.
    :starting(drink, _) if @drink_to_end(board) is some(earlier) => {
      Progress { stage: @stage, event: :delays(drink, earlier) }
    }
    :starting(drink, rounds) => Progress { stage: :leading(drink, rounds - 1) }
    :leading(drink, frames) if frames > 0 => Progress { stage: :leading(drink, frames - 1) }
    :leading(drink, _) => Progress { stage: :finishing(drink) }
    :idle | :finishing(_) | :stopping(_) | :working(_) => Progress { stage: @stage }
  }
}

// Returns the drink that the board's next frame names, which is the one that it then leads.
pub fn Job.named_drink(self, board: Board) -> Drink? {
  if @progress_by_frame(board).stage is :leading(drink, _) { drink } else { none }
}

// Returns why the panel refuses the order, or none if it starts the drink. An order without rounds
// takes no time.
pub fn Job.take_order(edit self, panel: Board, drink: Drink, rounds: Rounds?) -> Refusal? {
  // The panel starts a drink just when its list allows that and it's making nothing. For an order
  // without rounds, it must also have named no drink in its last slot.
  claim (result is none)
    == (drinks.is_available(panel, drink)
      and old @stage == :idle
      and (rounds is not none or old @last_named is none))

  // Being busy is the last reason that it gives.
  claim if drinks.obstacle(panel, drink) is some(obstacle) { result == :unavailable(obstacle) }

  // Only a timed order that's started changes what it's making.
  claim if result is none and rounds is some(count) {
    self == Job { ..old self, stage: :starting(drink, count) }
  } else {
    self == old self
  }

  if drinks.obstacle(panel, drink) is some(obstacle) { return :unavailable(obstacle) }
  if @drink() is some(current) { return :busy(current) }
  if rounds is none and @last_named is some(earlier) { return :busy(earlier) }
  if rounds is some(count) { @stage = :starting(drink, count) }
  none
}

// Takes a press of the panel's stop button, just before a slot. That slot's `end_slot` reports the
// stop, since a fault in it would be the reason instead.
pub fn Job.press_stop(edit self) {
  // The next frame names no drink.
  claim every board: Board { @named_drink(board) is none }

  // It marks the drink that the panel is making, and with no drink it does nothing.
  claim self == match (old self).drink() {
    some(drink) => Job { ..old self, stage: :stopping(drink) }
    none => old self
  }

  if @drink() is some(drink) { @stage = :stopping(drink) }
}

// Takes in `owner`'s slot, given the board as it is after that slot, and what the board heard.
pub fn Job.end_slot(edit self, board: Board, owner: BoardId, heard: Frame?) -> Event? {
  // A board that's off the bus, or lacks a board that the drink needs, isn't making it.
  claim if @drink() is some(drink) {
    board.mode == :member and drink.needs.ids().all(id => board.live.has(id))
  }

  // It stops a drink in the very slot in which that happens or the button is pressed, and for no
  // other reason.
  claim every drink: Drink {
    (result is some(:stops(stopped, _)) and stopped == drink)
      == ((old self).drink() == drink
        and (not drinks.is_available(board, drink) or old @stage == :stopping(drink)))
  }

  // The button is the last reason that it gives.
  claim if result is some(:stops(drink, reason)) {
    reason == match drinks.obstacle(board, drink) {
      some(obstacle) => :unavailable(obstacle)
      none => :stop_button
    }
  }

  // It takes up a drink just when it was making nothing, hears the panel name one that needs it,
  // and has the boards for that.
  claim every drink: Drink {
    (result == :begins(drink))
      == (old @stage == :idle
        and board.id != :panel
        and owner == :panel
        and heard?.drink == drink
        and drink.needs.has(board.id)
        and drinks.is_available(board, drink))
  }

  // What it's making changes only as the event says.
  claim @drink() == match result {
    some(:begins(drink)) => drink
    none | some(:delays(_, _)) => (old self).drink()
    some(_) => none
  }

  // While it's on the bus, the panel remembers what it named until its next slot. A new drink waits
  // only for that one.
  claim if owner != :panel and board.mode == :member { @last_named == old @last_named }
  claim if result is some(:delays(_, earlier)) { old @last_named == earlier }

  progress = if @stop_event(board) is some(event) {
    Progress { stage: :idle, event }
  } else if board.id == :panel {
    @progress_as_panel(board, owner)
  } else {
    @progress_as_follower(board, if owner == :panel { heard } else { none })
  }

  // Both fields are worked out from the job as it was when the slot's frame was sent.
  self = Job { stage: progress.stage, last_named: @last_named_after(board, owner) }
  progress.event
}

// Returns the stop that a fault or the button calls for, if any.
fn Job.stop_event(self, board: Board) -> Event? {
  drink = try @drink()
  match drinks.obstacle(board, drink) {
    some(obstacle) => :stops(drink, :unavailable(obstacle))
    none if @stage is :stopping(_) => :stops(drink, :stop_button)
    none => none
  }
}

// Returns what a slot does to the panel's drink, if it hasn't stopped it.
fn Job.progress_as_panel(self, panel: Board, owner: BoardId) -> Progress {
  // With a drink it's still on the bus, so it has sent a frame in its slot, whatever it heard.
  if owner == :panel { return @progress_by_frame(panel) }
  if @stage is :finishing(drink) and owner.next() == :panel {
    return Progress { stage: :idle, event: :serves(drink) }
  }

  Progress { stage: @stage }
}

// Returns what a slot does to another board's drink, if it hasn't stopped it.
fn Job.progress_as_follower(self, board: Board, panels_frame: Frame?) -> Progress {
  frame = panels_frame else return Progress { stage: @stage }
  match (@stage, frame.drink) {
    (:idle, some(drink)) => begin_or_refuse(board, drink)
    (:working(drink), none) => Progress { stage: :idle, event: :ends(drink) }
    else => Progress { stage: @stage }
  }
}

// Begins or refuses a drink that the panel has named, if the board has any part in it.
fn begin_or_refuse(board: Board, drink: Drink) -> Progress {
  if board.mode != :member or not drink.needs.has(board.id) { return Progress { stage: :idle } }
  match drinks.obstacle(board, drink) {
    some(obstacle) => Progress { stage: :idle, event: :refuses(drink, obstacle) }
    none => Progress { stage: :working(drink), event: :begins(drink) }
  }
}

fn Job.last_named_after(self, board: Board, owner: BoardId) -> Drink? {
  if board.mode != :member { return none }  // It was silent in its last slot, or reset since.
  if owner == :panel { @named_drink(board) } else { @last_named }
}

// Returns whether the board may have this job. Only the panel leads, and whoever is making a drink
// is on the bus and lists every board that the drink needs.
pub spec fn Job.suits(self, board: Board) -> Bool {
  if not @knows_its_last_frame(board) { return false }
  drink = @drink() else return true
  (@stage is :working(_)) == (board.id != :panel)
    and drink.needs.has(board.id)
    and board.mode == :member
    and every id: BoardId { not drink.needs.has(id) or board.live.has(id) }
}

// Only a panel that's sending has named a drink, and that's the one it's leading, if any.
spec fn Job.knows_its_last_frame(self, board: Board) -> Bool {
  drink = @last_named else return @stage is not :leading(_, _)
  board.id == :panel
    and board.mode == :member
    and if @stage is :leading(led, _) { led == drink } else { true }
}

// Returns the job as it is after `owner`'s slot, and what its board did.
pub spec fn Job.after_slot(self, board: Board, owner: BoardId, heard: Frame?) -> (Job, Event?) {
  var job = self
  event = job.end_slot(board, owner, heard)
  (job, event)
}

// Returns the panel's job as it is after an order, and the answer.
pub spec fn Job.after_order(self, panel: Board, drink: Drink, rounds: Rounds?) -> (Job, Refusal?) {
  var job = self
  refusal = job.take_order(panel, drink, rounds)
  (job, refusal)
}

// Returns the panel's job as it is after a press of the stop button.
pub spec fn Job.after_press(self) -> Job {
  var job = self
  job.press_stop()
  job
}

pub proof fn a_slot_keeps_it_suited(
  job: Job,
  before: Board,
  now: Board,
  owner: BoardId,
  heard: Frame?,
) {
  require job.suits(before), now.id == before.id

  claim job.after_slot(now, owner, heard).0.suits(now)
}
