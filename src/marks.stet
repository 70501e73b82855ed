// Marks the accusations. That takes the truth about each round, which can't be had until midnight.
import ./accusations { Accusation }
import ./game { Truth }

// Somebody's marks in one game.
pub data Tally { name: Text, marks: Int }

pub fn is_right(accusation: Accusation, truths: [Truth]) -> Bool {
  truths[accusation.exercise - 1].moves[accusation.accused] == accusation.move
}

pub fn earned_by(accusation: Accusation, truths: [Truth]) -> Int {
  if is_right(accusation, truths) { 3 } else { -1 }
}

// The robber made exactly that move in that exercise.
spec fn came_true(made: Accusation, truths: [Truth]) -> Bool {
  truths.get(made.exercise - 1) is some(truth) and truth.moves.get(made.accused) == made.move
}

// Three marks for each of somebody's own accusations that came true, less one for each of the rest.
pub spec fn deserved(name: Str, accusations: [Accusation], truths: [Truth]) -> Int {
  3 * accusations.count(made => made.accuser == name and came_true(made, truths))
    - accusations.count(made => made.accuser == name and not came_true(made, truths))
}

pub fn total(name: Str, accusations: [Accusation], truths: [Truth]) -> Int {
  claim result == deserved(name, accusations, truths)

  var marks = 0
  for made in accusations {
    if made.accuser == name { marks += earned_by(made, truths) }
  }

  marks
}

// Returns the marks of every robber, and of each watcher who accused, highest first.
pub fn tallies(robbers: [Text], accusations: [Accusation], truths: [Truth]) -> List<Tally> {
  claim every tally in result { tally.marks == deserved(tally.name, accusations, truths) }
  claim every name in robbers { result.any(tally => tally.name == name) }
  claim every made in accusations { result.any(tally => tally.name == made.accuser) }

  var names = copy robbers
  for at, made in accusations {
    invariant every done in accusations[..at] { names.has(done.accuser) }

    names.push_unique(made.accuser)
  }

  names
    .map(name => Tally { name, marks: total(name, accusations, truths) })
    .sorted_by(tally => -tally.marks)
}

pub fn teachers_pets(class: [Tally]) -> List<Tally> {
  claim every tally: Tally {
    result.has(tally)
      == (class.has(tally)
        and tally.marks > 0
        and not class.any(other => other.marks > tally.marks))
  }

  class.filter(tally => tally.marks > 0 and class.all(other => other.marks <= tally.marks))
}

// Returns the seats that win: of those that have posted the most bags, the ones with most marks.
pub fn winners(robbers: [Text], accusations: [Accusation], truths: [Truth]) -> List<Int> {
  require truths.last() is some(last) and last.after.posted.size == robbers.size
  spec posted = truths[truths.size - 1].after.posted

  // Somebody wins, and nobody has posted more than a winner.
  claim not result.is_empty()
  claim every seat in result {
    0 <= seat < posted.size and posted.all(bags => bags <= posted[seat])
  }

  // A robber loses only to one with more bags, or with as many bags and more marks.
  claim every seat in 0..posted.size {
    result.has(seat) == every other in 0..posted.size {
      posted[other] < posted[seat]
        or (posted[other] == posted[seat]
          and deserved(robbers[other], accusations, truths)
            <= deserved(robbers[seat], accusations, truths))
    }
  }

  leaders = truths[truths.size - 1].after.leaders()
  marks = robbers.map(name => total(name, accusations, truths))
  best = leaders.max_by(seat => marks[seat]) else panic("somebody has posted the most")
  leaders.filter(seat => marks[seat] == marks[best])
}
