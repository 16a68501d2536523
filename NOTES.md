# Notes

## Open questions
- **Does "either set alone leaves several" count a clue's own group?** As built it does: "Something made of jade is in the same room" fits the jade objects themselves. Read as "something else", one set alone leaves a single object for about 1 seed in 5,000 (the Archivist's for "game 3559"), and two for 1 in 100. For a player who knows that the answer is never in a named group, it leaves a single object for 1 in 800. Counting more strictly would give such seeds new puzzles under their saved games, so it's left as it is.
- **What may partners say in their own messages?** The spec doesn't say, and no program could police it. The game asks them to share clues and plans freely, but to pass objects only by code.
- **What does a wrong answer cost?** The spec doesn't say. Naming an object ends the game, right or wrong, since guessing would otherwise be cheaper than any exchange.
- **Is an exchange one code, or one each way?** It's taken to be one code, and so is a turn.
- **Should a seed's case follow Turkish rules too?** It follows Unicode's default ones, so "ışık" and "IŞIK" are different seeds, as are "ipek" and "İPEK". Joining them would give such seeds new puzzles and lose their saved games, so they're left apart.
- **Should invisible characters count in a seed?** They do, so a direction mark that's copied from a message, or the selector that some keyboards add to ❤, gives another museum. Partners find out from its name, or when the first code is refused. Ignoring them has the same cost as for the Turkish i.
- **Must two swapped characters always be refused?** The spec promises only one mistyped character. About 1 swap in 500,000 opens another shortlist: for "paper moon", the Archivist accepts both `3L2A2-62222-2MV4K` and `3L2A2-26222-2MV4K`. A better check digit would catch them all, but would change the codes.
- **Should a saved file have a checksum?** It has none, so one changed digit can alter a received shortlist with no warning. Saves are atomic, so that takes a bad disk or an edit by hand. With a checksum, earlier builds would call new files damaged.

## Rules that must always hold
1. If we enter the same seed, we get the same museum and the same puzzle.
2. Our clues together fit exactly one object, and either set alone leaves several.
3. I see only my half of the facts until the game ends, and each of my clues is about a fact that only my partner sees.
4. A code restores exactly the shortlist that was sent.
5. A code with one mistyped character is refused, and a refused code costs no turn.
6. We take turns, no code is counted twice, and we're never both left waiting.
7. If I quit and come back tomorrow, my game is as I left it.

## Other rules
- A seed is any text that isn't blank. Case, extra spaces and how an accent is encoded don't matter, apart from the Turkish i above. Punctuation does, so ' and ’ differ.
- Codes never have 0, 1, I or O. Dashes and spaces in one are ignored.
- Either partner may begin. If both do, both codes count.
- A partner's code can be entered at any time before the end. Your own side's is refused.
- An empty shortlist can't be sent, and nor can one that you've sent before. A notice says so, and it's still your turn.
- Sending empties the shortlist. The list and its code stay on a page of their own.
- The filter hides objects only in the catalog. On a shortlist it strikes them through, and the tallies still count them.
- "Nothing made of jade…" rules out the jade objects too. The answer is never in a group that a clue names.
- Naming an object ends only your own side, and costs no exchange. Your partner names it too, to see the ending.
- A finished game reopens at its ending. To replay a seed, remove its file.
- The cursor isn't saved. A game resumes on the page of its latest code.
- A game won't open if it's open in another window, if its file is too damaged to replay, or if there's nowhere to save it. The program says which, and exits with 1.
- A save that fails is shown on the screen and retried. If it still fails when you quit, the program exits with 1.
