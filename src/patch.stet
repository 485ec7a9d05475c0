// Looks for a shift of any shape among the figures that are already blank.
//
// It changes the target, and then keeps patching whichever line has the fewest ways left to add up
// again, backing out of dead ends. That could take exponential time, so it's only a second try at
// saving a blank, after shift.stet has failed.
import ./board { Board, Spot }
import ./loss { Loss }
import ./shift { Step }

// Longer shifts are seldom found, and looking for them uses up the effort.
const max_steps = 48

pub type Patcher { pub readonly effort_left: Int, steps: List<Step> = [] }

pub fn Patcher.new(effort: Int) -> Patcher { Patcher { effort_left: effort } }

pub fn Patcher.shift_through(edit self, board: Board, target: Spot) -> List<Step>? {
  for flow in [1, -1] {
    step = Step { spot: target, flow }
    if is_free(board, step) and @completes(board, step) { return replace(edit @steps, []) }
  }

  none
}

fn is_free(board: Board, step: Step) -> Bool {
  board.allows(step.spot, step.flow) and board.price(step.spot) == Loss {}
}

// Adds this step and others that make a shift, or else leaves the steps as they were.
//
// allow(may-not-terminate): each call adds a step, up to max_steps.
fn Patcher.completes(edit self, board: Board, step: Step) -> Bool {
  @steps.push(step)
  patches = @fewest_patches(board) else return true
  for patch in patches {
    if @steps.size == max_steps or @effort_left <= 0 { break }
    if @completes(board, patch) { return true }
  }

  _ = @steps.pop()
  false
}

// The steps that could help the line that has fewest, or none if every line adds up.
fn Patcher.fewest_patches(edit self, board: Board) -> List<Step>? {
  var fewest: List<Step>? = none
  for span in board.spans {
    starts = @steps.map(step => span.start(step.spot))
    for start in starts {
      @effort_left -= starts.size
      var excess = 0
      for at, step in @steps {
        if starts[at] == start { excess += step.flow }
      }

      if excess == 0 { continue }
      @effort_left -= span.size
      patches = span.line(start).filter_map(spot => {
        patch = Step { spot, flow: -excess.sign() }
        if is_free(board, patch) and not @steps.any(step => step.spot == spot) {
          patch
        } else {
          none
        }
      })

      if fewest is some(others) and others.size <= patches.size { continue }
      fewest = patches
    }
  }

  fewest
}
