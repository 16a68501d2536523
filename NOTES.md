# Notes

## Open questions
None.

## Rules that must always hold
1. If we enter the same seed, we get the same museum and the same puzzle.
2. Our clues together fit exactly one object, and either set alone leaves several. A "Something" clue's own group counts toward those.
3. I see only my half of the facts until the game ends, and each of my clues is about a fact that only my partner sees.
4. A code restores exactly the shortlist that was sent.
5. A code or card with one mistyped character is refused, and a refusal costs no turn. In a message, my partner's code with one slip is never passed over in silence.
6. We take turns, no code is counted twice, and we're never both left waiting, unless one of us has started again and hasn't caught up as the game says. Unless our codes crossed, catching up gives me the same lists, score and turn as if I'd never lost my save.
7. If I quit and come back tomorrow, my game is as I left it.
8. A card shows exactly my partner's clues, and never costs a turn.
9. With all four of my partner's clues applied, each group clue to a list that serves it, and no marks of my own, my catalog holds exactly the objects that fit those four.
10. Undoing a clue brings back just the values that nothing else rules out.
11. Pasting a message leaves me with the same lists, card, score and turn as entering my partner's codes from it one by one.
12. No plain text, typed or pasted, ever names an object or sends a list.

## Other rules
Seeds and the lobby
- A seed is any text that isn't blank. Case, extra spaces and how an accent is encoded don't matter. Punctuation does, so ' and ’ differ.
- The lobby starts with no side chosen, and with any seed from the command line filled in. An unknown side on the command line exits with 2.

Codes and messages
- Codes never have 0, 1, I or O, and the game never corrects one.
- A partner's code or card can be entered at any time before the end. Entering one again is free: a list opens its page, and a card shows the board and leaves it as it was.
- A message's new codes are entered in the order that they appear. A new card shows the board, and the last new list's page opens. Your own side's codes and those already entered are passed over. If nothing is new, the last of your partner's codes in it opens again.
- A message with none of your partner's codes is refused, and stays in the dialog. The reason is that of its first bad code, or else that its codes are your own side's, or else that no code was found.
- If a message has bad codes beside good ones, the good ones count. A notice shows the first bad one as it was written, and counts the rest.
- A slip is one character changed, lost or added, where an emoji or a run of line breaks is one character. In a message, its reason is always "A character is mistyped". A bad code that stands alone with a 0, 1, I or O is told that codes have none.
- Hyphenated words such as "black-white-green" aren't reported as a bad code, unless they have a numeral or are all in capitals.

Pasting and dialogs
- A paste closes the help, your card or a notice, and is entered. The dialogs for sending, naming and choosing a list ignore it, and so does the ending.
- After `e`, a paste goes into the field, and waits for Enter. But while a refusal is showing, a paste with 15 or more letters and digits takes the refused text's place, and is entered at once.
- In that field, a paste gets a space on each side where it would touch other text. But a piece of a code is joined on, if the two then read as a code's blocks at least as far as the first dash. A line break or Tab is one space.
- Esc closes any dialog, and throws away what was typed in it.
- The Enter that confirms sending or naming has to be the next key after a →. Any other key in between takes the → back.

Sending
- If both partners begin, both codes count.
- An empty shortlist can't be sent, and nor can one that you've sent before. A notice says so, and it's still your turn. If two clues name one group, its code serves for both.
- Sending empties the shortlist. The list and its code stay on a page of their own.

Clues and marks
- Your partner's clues show only once you've entered their card. You can play without it, by messaging your clues and using marks.
- A clue's key shortlists its whole group, whatever is ruled out. It takes the five off only if they're all there.
- Clues can be applied and undone on anyone's turn. A group clue is applied to any one list that you've received, with no hint of whether it's the right one. Its struck-through objects count. One list may be chosen for several clues, and choosing another replaces the first. The choice starts on the list that's in use, or else the latest.
- A value is out while any applied clue, or your own mark, rules it out, and the line under the filters gives every reason for the selected one. `x` and `r` change only your marks. `x` on a value that a clue rules out changes nothing, even if you've marked it too, and names the clue. `r` does take that mark off.
- The filter hides objects only in the catalog. On a shortlist it strikes them through, and the tallies still count them.
- "Nothing made of jade…" rules out the jade objects too.

The ending and saves
- Before you name an object, the game names each applied clue that rules it out and each clue that isn't applied, or says that you have no card. It never stops you, and doesn't mention your own marks.
- Naming an object ends only your own side, and costs no exchange. Right or wrong, the ending says to have your partner name the same one.
- A finished game reopens at its ending.
- The cursor isn't saved. A game resumes on the page of its latest code, with your own clues showing.
- A game that was saved before there were cards opens with no card, and its crosses are your own marks.
- A game won't open if it's open in another window, if its file is too damaged to replay, or if there's nowhere to save it. The program says which, and exits with 1. For a damaged file, it also says how to catch up, as the notice that it's your partner's turn does.
- A save that fails is shown on the screen and retried. If it still fails when you quit, the program exits with 1.
