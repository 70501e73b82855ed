// Marks the accusations. That takes the workings, which can't be had until midnight.
import ./charges { Accusation }
import ./game { Working }

pub data Score { name: Text, marks: Int }

pub fn is_right(accusation: Accusation, workings: [Working]) -> Bool {
  workings[accusation.exercise - 1].moves[accusation.accused] == accusation.move
}

pub fn earned_by(accusation: Accusation, workings: [Working]) -> Int {
  if is_right(accusation, workings) { 3 } else { -1 }
}

pub fn total(name: Str, accusations: [Accusation], workings: [Working]) -> Int {
  accusations.sum(made => if made.accuser == name { earned_by(made, workings) } else { 0 })
}

// Returns the marks of every robber, and of each watcher who accused, highest first.
pub fn scores(robbers: [Text], accusations: [Accusation], workings: [Working]) -> List<Score> {
  var names = copy robbers
  for made in accusations { names.push_unique(made.accuser) }
  names
    .map(name => Score { name, marks: total(name, accusations, workings) })
    .sorted_by(score => -score.marks)
}

pub fn teachers_pets(class: [Score]) -> List<Score> {
  class.filter(score => score.marks > 0 and class.all(other => other.marks <= score.marks))
}

// Returns the seats that win: of those that have posted the most bags, the ones with most marks.
pub fn winners(robbers: [Text], accusations: [Accusation], workings: [Working]) -> List<Int> {
  leaders = workings[workings.size - 1].after.leaders()
  marks = robbers.map(name => total(name, accusations, workings))
  leaders.filter(seat => leaders.all(other => marks[other] <= marks[seat]))
}
