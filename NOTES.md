# Notes

## Open questions
- **Are the robbers' bags a secret?** SPEC.md keeps choices secret, and a public count of bags would
  give every pusher away. So a robber is told only their own count. Everybody sees how far the door
  turned and who posted, and is welcome to draw conclusions.
- **Has a robber "stopped at the street gap" if the door didn't move?** Here, yes, and they post
  again. Otherwise nobody would have a reason to push.
- **Does a choice stand if its maker then disconnects?** Here, no. SPEC.md says that a disconnected
  player hugs their loot, so the choice is withdrawn.

## What must always hold
1. No bag appears or vanishes. Each is in a robber's arms or with a getaway driver.
2. The door turns by the sum of the pushes, and only the robber who stops at the street gap posts:
   one bag, to their own driver.
3. If I push, my bags go to whoever stops where I stood. If I hug, nobody gets any of mine.
4. Nobody is told what I chose until midnight. Then everybody is told the truth.
5. If I'm silent or disconnected I hug my loot, and the party carries on without me.
6. At midnight, whoever has posted the most bags wins.
7. Nobody else can choose for me, speak as me or read my whispers.
