# Notes

## Open questions
- **What may partners say in their own messages?** The spec doesn't say, and no program could police it. The game asks them to share clues and plans freely, but to pass objects only by code.
- **What does a wrong answer cost?** The spec doesn't say. Naming an object ends the game, right or wrong, since guessing would otherwise be cheaper than any exchange.
- **Is an exchange one code, or one each way?** It's taken to be one code, and so is a turn.

## Rules that must always hold
1. If we enter the same seed, we get the same museum and the same puzzle.
2. Our clues together fit exactly one object, and either set alone leaves several.
3. I see only my half of the facts until the game ends, and each of my clues is about a fact that only my partner sees.
4. A code restores exactly the shortlist that was sent.
5. A code with one mistyped character is refused, and a refused code costs no turn.
6. We take turns, no code is counted twice, and we're never both left waiting.
7. If I quit and come back tomorrow, my game is as I left it.
