// Lets the tests in other files see the secrets.
pub fn game_in(heist: Heist) -> Game { heist.game }
