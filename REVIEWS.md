# Reviews

## 2027-01-08, at cdb9165
I played the built program in tmux. I tried the ticket's six cases, about 60 odd messages, most of them with and without `e`, pastes of up to 5 MB, 16,000 random keys and pastes, windows down to 1 by 1, and odd seeds in the lobby and on the command line. For saves, I tried a file that was cut short, doubled, edited, linked or removed, two windows and a hangup. The ticket's cases pass, and I saw no panic and nothing slow.

Unless it says otherwise, each input is for the Archivist in a new game of "paper moon", once the help is closed.

### Bugs, worst first
1. **A message can end the game for good, if the terminal doesn't mark it as a paste.** It takes a paste without "bracketed paste" markers, such as plain `tmux paste-buffer` sends.
   - Input: paste `Any luck? Here is C4: 2426A-223J2-AHBLH` that way. Or press `e` first, and paste the two lines `Here is C4: 2426A-223J2-AHBLH` and `Any luck?`.
   - Right: the list opens, or at worst nothing happens. The ticket says that the words around a code are ignored, and neither the help nor README.md asked for any kind of terminal.
   - Seen: the "ny" of "Any" names an object and confirms it. The game is lost ("That was it, and not the Hollow Spindle", or the Sulking Egg after `e`), the answer is shown, and it reopens at that ending. Pasted this way, the ticket's case 1 enters no code, and stops at "Is it No. 1, the Hollow Spindle?".
2. **After `e`, a code at the end of a line can be lost without a word.**
   - Input: press `e`, paste `For C2 and C3: 6N4T2-2262A-6SZAY` with its line break, paste `Here's C4: 2426A-223J2-AHBLH`, and press Enter.
   - Right: both lists and 2 exchanges, as when those two lines come in one paste. The ticket allows several lines, and all of the partner's new codes are entered.
   - Seen: only the five objects arrive, as Code 1. There's 1 exchange, and no notice.
   - Typing does it too. After `e`, type `UNB4W-65MMT-EBMMC`, then Ctrl-J, Alt-Enter or Tab, then `and 6N4T2-2262A-6SZAY` and Enter. The list opens, with no card and no notice.
3. **Some mistyped codes in a message get no notice, and a quoted list opens in their place.**
   - Input: enter `6N4T2-2262A-6SZAY`. Then paste the two lines `Here's C4: 2426A-223J2-AHB;H` and `> 6N4T2-2262A-6SZAY`. The `;` is for the L beside it. A doubled letter, `2426A-223J2-AHBLHH`, does the same.
   - Right: a notice, as `2426A-223J2-AHBLX` gets. README.md says "If a code is mistyped or for another seed, the game says so", and excepted only a lost character or dash.
   - Seen: the old nine objects open as if they were the reply. They're also the list that's offered for C4, and applying it crosses out the wrong rooms.
   - A code in lower case with no numeral is missed too. In "game 18", whose card is `psysr-caljx-lkcmp`, paste `my card psysr-caljx-lkcma and z2222-22222-w3qc6`. The list opens, with no card and no notice. NOTES.md means this exception for words, but about 1 card in 75 has no numeral.
4. **A number emoji right after a code hides it.**
   - Input: paste `1️⃣6N4T2-2262A-6SZAY2️⃣2426A-223J2-AHBLH`.
   - Right: both lists and 2 exchanges, as with 🙂 in place of 2️⃣. The ticket says that emoji around a code are ignored.
   - Seen: only the five objects arrive, with 1 exchange and no notice. `For C2 and C3: 6N4T2-2262A-6SZAY1️⃣` is refused with "No code was found".
5. **A code alone can't be "spaced in any way", as the ticket and README.md say.**
   - Input: paste `6N4T2 2262A 6SZAY` with no-break spaces (U+00A0), ideographic spaces (U+3000), tabs or line breaks between its blocks.
   - Right: the nine objects open.
   - Seen: "No code was found". With line breaks it's accepted after `e`, and refused without. No turn is lost.

### For the owner to decide
- **Should a code that's lost a character or a dash get a notice?** README.md says that it gets none. It does the same harm as bug 3: with `2426A-223J2-AHBL` in that reply, the quoted list opens in its place. So it does if a mail program wraps the line at one of the code's dashes, or if they become no-break hyphens.
- **Should a paste work while the help, your card or a notice is showing?** It's dropped without a word. A new game opens on the help, which says to paste, and your card may well still be showing when the reply comes.
- **Is a one-character word beside a code worth refusing?** `2 2426A-223J2-AHBLH` and `6N4T2-2262A-6SZAY y` are refused with "A code has 15 letters and digits", which doesn't say what to do. It costs no turn. This is open question 2 in NOTES.md.
- **Should ordinary text be called a bad code?** `Happy New Year Sam` has 15 letters, and gets "A character is mistyped". `No code yet, parcel 12345-67890-12345` gets "Codes have only letters and digits…". The ticket has the game say that it found none.

The other limits in README.md are as it says, and the owner has settled them. `3L2A2-62222-2MV4K` and `3L2A2-26222-2MV4K` are both accepted, "ışık" and "IŞIK" give different museums, and one changed digit in a save changes a received list unnoticed.

## 2027-01-08, at f8911fa
The code is the same as in the review above, so its five bugs stand. I looked at the rest of the game, in the built program in tmux:
- Whole games on both sides, for 32 seeds, with quits in between. The catalogs agreed with a model of my own, and each game was won at par. By that model, 5,000 puzzles each have one answer, and either set of clues leaves at least four.
- 120 oddly spaced codes and cards, in this build and the one before messages. The 80 that it accepted give the same game now.
- Marked pastes that stall for up to 12 seconds or come after Ctrl-Z, a move and Ctrl-C in one burst, 14 received lists, small windows and `NO_COLOR`.
- 19 odd seeds, each pasted in the lobby and given as an argument. A save folder that's linked, relative or unset, a save that can't be written, and starting again after damage.

### Bugs, worst first
6. **Starting again after a damaged save can leave both partners waiting.**
   - Input: in "paper moon", the Conservator sends C2 and C3, the Archivist sends A2 to A4, and the Conservator sends C4. Each enters the other's code, but for that last one. Empty the Archivist's save, and remove it as the game then says to. In the new game, paste the chat so far: `6N4T2-2262A-6SZAY`, `A7N8E-N2M2A-DUW6T` and `2426A-223J2-AHBLH`, in one message. The Archivist's own list is missing, so send it again with `2`, `3`, `4`, `s` and Enter. The Conservator enters its code.
   - Right: it's someone's turn, or the game says how to catch up. NOTES.md's rule 6 is "we're never both left waiting", and README.md says that once all codes are entered "it's someone's turn". Neither excepts a side that has started again, as it also would on a new computer.
   - Seen: both have 3 exchanges, and `s` tells both "It's your partner's turn. Enter their code before you send another." There's no code left to enter. The Archivist can get out by removing the save again and replaying the codes in their first order, but nothing says so.
7. **The lobby can't choose a side if the seed from the command line has a line break.** This is a small one.
   - Input: run `tmp/main $'paper\nmoon'`, and press ↑ or ↓.
   - Right: a side is chosen. It's the seed "paper moon" when it's pasted in the lobby, or when a side is given too.
   - Seen: the field shows `paper?moon`, and neither arrow chooses a side until the line break is deleted.

### For the owner to decide
- **Should one partner be able to find the answer without sending anything?** They can in 170 of the seeds "game 0" to "game 4999", or about 1 in 30. They apply the partner's clues, and pass over their own three groups, which never hold the answer. In "game 293", the Conservator pastes `AMV7X-9K2GH-9JGNU C6265-3SL3A-7CXRN`, applies A1 to A4, and presses `2`, `3` and `4` at their own clues. Of the five objects left, only No. 50 has no ★, and it's the answer. That's certain after 1 exchange, where par is 4. It breaks no rule, since it uses both hands, but README.md says "Beating par takes luck or nerve".
- **Should a lost game tell your partner to name the wrong object?** Name No. 3 in "paper moon", and the ending shows that it was No. 25, and says "Tell your partner to name No. 3 too." A test pins this, so it looks deliberate, but a partner who does so loses for good.
