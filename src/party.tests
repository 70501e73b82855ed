// The party's tests are in party_tests/. These let them see its secrets, and load its dice.
pub fn heist_of(party: Party) -> Heist? { party.heist }

pub fn reseed(edit party: Party, seed: Int) { party.rng = random.new(seed) }
