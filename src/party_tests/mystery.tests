// One scripted game, for the tests that need to know who really pushed.
import ./evening { Evening, gather }

// Returns a game in which Ann begins at the street gap, Bob at +1 and Cy at -1.
pub fn mystery() -> Evening {
  for seed in 0..100 {
    var evening = gather(3, seed)
    evening.types("Ann", "start")
    if evening.game().board.names == ["Ann", "Cy", "Bob"] { return evening }
  }

  panic("no seed seats them like that")
}

// Plays the mystery until `exercise` opens, or to midnight if that's 11. Bob breaks a promise in
// the first exercise, and only Cy ever pushes.
pub fn play_until(edit evening: Evening, exercise: Int) {
  for round in evening.game().board.round()..exercise {
    evening.skip()
    if round == 1 { evening.types("Bob", "promise forward") }
    for name in ["Ann", "Bob"] { evening.types(name, "hug") }
    evening.types("Cy", match round {
      1 | 9 => "forward"
      5 => "backward"
      else => "hug"
    })
  }
}

// Plays the mystery into its seventh exercise. Of four accusations, Ann's first and Cy's are right.
pub fn four_accusations() -> Evening {
  var evening = mystery()
  play_until(edit evening, 2)
  evening.types("Ann", "accuse Cy forward")
  evening.types("Bob", "accuse Ann backward")
  evening.types("Cy", "accuse Bob hug")
  play_until(edit evening, 7)
  evening.types("Ann", "accuse Bob backward in 5")
  evening
}

// Plays on into the last exercise, where Di, a watcher, makes three accusations that are all right.
pub fn seven_accusations() -> Evening {
  var evening = four_accusations()
  evening.arrive("Di", "Di")
  play_until(edit evening, 10)
  for line in ["accuse Cy forward in 1", "accuse Cy backward in 5", "accuse Cy forward"] {
    evening.types("Di", line)
  }

  evening
}
