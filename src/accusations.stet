// The accusations that stand in a game. They're public, and nothing here can see what anybody
// really did, so whether one is taken says nothing of whether it's right.
import ./board { Board }
import ./book { Refusal }
import ./door { Move, Seat }

// `accuser` is a name, since a watcher has no seat. `exercise` counts from 1.
pub data Accusation { accuser: Text, accused: Seat, move: Move, exercise: Int }

// There can be hundreds, so they're frozen, and each change to the party needn't copy them.
pub type AccusationSheet { pub readonly accusations: Frozen<List<Accusation>> }
  // Nobody has two accusations for one exercise.
  claim every later, accusation in @accusations.value {
    every earlier in 0..later {
      @accusations.value[earlier].accuser != accusation.accuser
        or @accusations.value[earlier].exercise != accusation.exercise
    }
  }

pub fn AccusationSheet.new() -> AccusationSheet { AccusationSheet { accusations: Frozen.of([]) } }

pub fn AccusationSheet.has_accused(self, accuser: Str, exercise: Int) -> Bool {
  @accusations.value.any(made => made.exercise == exercise and made.accuser == accuser)
}

pub fn AccusationSheet.add(edit self, board: Board, take accusation: Accusation) {
  require accusation.accused < board.names.size
  spec made = old accusation
  spec earlier = (old self).accusations.value
  claim @accusations.value == if succeeds { earlier + [made] } else { earlier }

  // It's taken just when it's somebody's first for a played exercise, and is of another robber,
  // and of something other than their story.
  claim succeeds
    == (board.reports.get(made.exercise - 1) is some(report)
      and board.names[made.accused] != made.accuser
      and report.promises.get(made.accused) is some(promise)
      and made.move != (promise else :hug)
      and not earlier.any(
        other => other.accuser == made.accuser and other.exercise == made.exercise
      ))

  if not 1 <= accusation.exercise <= board.reports.size { fail Refusal.not_played }
  if board.names[accusation.accused] == accusation.accuser { fail Refusal.accusing_self }
  story = board.reports[accusation.exercise - 1].stories()[accusation.accused]
  if accusation.move == story { fail Refusal.own_story }
  if @has_accused(accusation.accuser, accusation.exercise) { fail Refusal.second_accusation }
  @accusations.edit_value(accusations => accusations.push(accusation))
}

pub fn AccusationSheet.strike_out(edit self, accuser: Str) {
  claim @accusations.value == (old self).accusations.value.filter(made => made.accuser != accuser)

  @accusations = Frozen.of(@accusations.value.filter(made => made.accuser != accuser))
}
