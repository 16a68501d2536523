# Half a Catalog Each

This is a terminal puzzle for two partners who are far apart, and who can play a move whenever they like. You both enter the same seed, which is any few words, and get the same invented museum of 50 curiosities. The **Conservator** sees each object's material and maker, and the **Archivist** sees its room and history. Each of you holds four clues that only the other can check. Together you look for the one object that fits all eight.

The game uses no network. It turns a shortlist of objects into a short code, which you send in your own chat or mail. Each such code is an *exchange*, and you try to need as few as you can.

    stet build
    tmp/main                            # asks for a seed and a side
    tmp/main "paper moon" archivist     # or give them here

Every move is saved, so enter the same seed and side to resume.

## How to play

1. **Swap clue cards.** Press `k` to see your card, and message it to your partner. Paste theirs into the game, and their clues appear on your *board*. A card costs no exchange. The Conservator's clues are C1 to C4, and the Archivist's are A1 to A4.
2. **Apply the first clue.** It's one like "It is kept upstairs". Press `1` on the board, and the other rooms are crossed out.
3. **Send your groups.** Your other clues each name a group, as in "Nothing made of jade is in the same room". Only you can see what's made of jade, so press that clue's number to shortlist its group, and `s` to send it. Message the code, and say which clues it serves. Its page tells you.
4. **Apply their groups.** Paste their code, press the clue's number on the board and choose the list. A "Nothing" clue crosses out the rooms on that list, and a "Something" clue crosses out all the others. Applying and undoing are free.
5. **Name the object.** One of you sends whatever is left in their catalog. The other names the one object on that list that isn't struck through. There's no second guess.

You take turns to send, and either of you may begin. On your honor, objects and their facts travel only by code. You can paste your partner's whole message, and the game picks out their codes. If one is mistyped, it says so, and no turn is lost.

A code for each of the six groups makes seven exchanges in all, but par is four or five. To make par, work out which clues can share a code, and who should begin. You can sometimes beat par without guessing, since the answer is never in a group that a clue names.

| Key | What it does |
|-|-|
| ← → ↑ ↓ | Move among the objects and the two filters. |
| Tab, Shift-Tab | Turn the page. The catalog, your shortlist (★) and each code have one. |
| k | Show your clue card. |
| b | Turn from your own clues to the board, and back. |
| 2 3 4, at your own clues | Shortlist that clue's five objects, or take them off. |
| 1, on the board | Apply the first clue, or undo it. |
| 2 3 4, on the board | Choose a list for that clue with ↑ ↓ and Enter, or undo it with `u`. |
| x, r | In a filter, cross a value out with your own mark, or clear your marks. |
| Space | Shortlist an object, or in a filter all five with that value. Press it again to take them off. |
| a, c | Make the shortlist just what's left on this page, or clear it. |
| e | Open a field in which to type or paste a code or a message. |
| s, n | Send the shortlist, or name the selected object. Confirm with → and then Enter. |
| ?, q | Show the help, or quit. |

## A whole game

**This spoils the seed "paper moon".** Use another one for a real game.

Run these in two terminals. If you've played this seed before, first remove its saves, as in "Starting again" below.

    tmp/main "paper moon" conservator
    tmp/main "paper moon" archivist

On each row, paste the code if there is one, and then press the keys. A paste closes the card by itself. To type a code instead, close the card with Enter if it's open, press `e`, type the code and press Enter.

| Who | Pastes | Presses | Sees |
|-|-|-|-|
| Conservator | | Enter `k` | their card, `UNB4W-65MMT-EBMMC` |
| Archivist | | Enter `k` | their card, `SVKFD-LHP67-MAM7L` |
| Conservator | `SVKFD-LHP67-MAM7L` | `1` `b` `2` `3` `s` → Enter | `6N4T2-2262A-6SZAY`, which serves C2 and C3 |
| Archivist | `UNB4W-65MMT-EBMMC` | `1` | C1 applied |
| Archivist | `6N4T2-2262A-6SZAY` | `2` Enter `3` Enter `b` `2` `3` `4` `s` → Enter | `A7N8E-N2M2A-DUW6T`, which serves A2, A3 and A4 |
| Conservator | `A7N8E-N2M2A-DUW6T` | `b` `2` Enter `3` Enter `4` Enter `b` `4` `s` → Enter | `2426A-223J2-AHBLH`, which serves C4 |
| Archivist | `2426A-223J2-AHBLH` | `b` `4` Enter Tab `a` `s` → Enter | `K222J-64232-RHAQN`, the six objects that are left |
| Conservator | `K222J-64232-RHAQN` | ↓ ↓ | that only No. 25 isn't struck through |
| Conservator | | `n` → Enter | "You found it: 4 exchanges, par 4." |
| Archivist | | ↓ ↓ `n` → Enter | the same ending |

## Starting again

Saves are kept in `$XDG_STATE_HOME/half-a-catalog`, or else `$LOCALAPPDATA/half-a-catalog`, or else `~/.local/state/half-a-catalog`. If yours is damaged or lost, a new game can't know what you sent before. To catch up:

1. Begin with no save. Quit, and remove the game's file if there is one, even if you've already started again. Its name ends in your side, such as `-archivist.json`, and it has the seed inside. If it's damaged, the game names it.
2. Go through the chat in its first order, one code at a time. Don't paste it all at once.
3. Enter each of your partner's codes, and their card.
4. Where one of your own lists first appears, shortlist the same objects and send them again. You'll get the code that's in the chat, so there's no need to message it. If you've forgotten the objects, they're on your partner's page for that code.

Unless your codes crossed, you then have the same lists, score and turn as before. Apply your clues and make your marks again. This is also the way out if each of you is told that it's the other's turn.

## What's proved, and what's only tested

The proofs cover the rules of play, from the text that the game is handed. They don't cover reading keys, drawing the screen or writing files, and they don't rule out a panic. Those about two partners suppose the same seed, different sides and no object named yet.

**These are proved.**
- A code opens exactly the shortlist that was sent. A card shows exactly its sender's clues, and costs no turn. Entered alone, either may be in any case, and spaced in any way with ordinary spaces and dashes.
- A code or card that's entered alone is refused if one character is wrong, if it's too short or if it's your own. A refused code changes nothing in the game.
- Your partner gets your code or card from anywhere in a message, if it's written as the game shows it, in either case, with no digit or letter from A to Z touching it. The first two limits below are the exceptions.
- A message gives the same lists, card, score and turn as entering the codes that were found in it one by one. It changes no applied clue, mark or shortlist.
- You never send twice in a row, and no code counts twice. Once every code is entered, your scores agree and it's someone's turn, unless one of you has started again.
- Catching up in your lost game's order gives the same lists, score and turn.
- A list serves a clue just when it's that clue's group, or the groups of several "Nothing" clues about one fact, that clue among them.
- With your partner's four clues applied, each group clue to a list that serves it, and no marks, your catalog holds exactly what fits those clues. Undoing one brings back just the values that nothing else rules out.
- The puzzle depends on the seed alone, and your half has only your own two facts about each object. The answer is never in a group that a clue names.
- There's no verdict until you name an object, and you win exactly when it fits all eight clues.
- The text that's saved reads back with the same codes, card, applied clues, shortlist, marks and named object.

**This is checked on every new puzzle,** with a proof that none gets past the check. All eight clues fit exactly one object, either set alone leaves at least four, and each clue is about a fact that only the other partner sees. The compiler also checks that the screen's code can't work out the partner's half.

**These are only tested.**
- This build has the same puzzles, codes, cards and saves as earlier ones, and finds a puzzle quickly.
- The screen and the keys follow the rules, and your partner's facts stay hidden, apart from the groups that their card names.
- The clues' words mean what the program checks, par can be made, and the game above plays as shown.
- No plain text, typed or pasted, names an object or sends a list.
- What you paste or type reaches the game whole, and a message's codes are found in order, with no others.
- In a message, your partner's code is reported if one character is changed, lost or added. A code with a character doubled or swapped with the next is refused, and so is another seed's.
- The chat's order is your lost game's order, unless codes crossed.
- Every move reaches the disk and survives a quit, a kill or a power cut. A full disk, a damaged file or a second window is reported.

## Limits

- A code with just one more letter or digit beside it is refused if that could be a typo, as `6 6N4T2-2262A-6SZAY` could. Add a word or a full stop, and it's accepted.
- A number emoji such as 2️⃣ counts as a digit, so a code that it comes straight after is refused as mistyped.
- A code on its own is refused if it has no-break spaces within it. So is one with tabs or line breaks within it, unless you press `e` first.
- In a message, a code with more than one slip may pass as words, and then a quoted list may open instead. So may another seed's code that has a lower-case letter and no numeral.
- At most about one in 70,000 phrases like "black-white-green" is reported as a mistyped code.
- About one in 500,000 swaps of neighboring characters passes as another shortlist's code. So does about one in 500,000 of another seed's codes or cards.
- A few terminals don't mark pastes ("bracketed paste"), so a message's letters act as keys there. They can't name an object or send a list, but may change your shortlist, marks or board, or quit. Press `e` first, and paste one line at a time. A line break is the Enter key there, so one that comes straight after you've pressed → does confirm.
- You can both be left waiting if one of you starts again and goes through the codes in another order. "Starting again" gives the way out.
- The Turkish i and invisible characters make other seeds, so "ışık" and "IŞIK" give different museums. Compare your museums' names.
- If you give a seed with a line break on the command line, and no side, ↑ and ↓ choose no side until you delete the line break.
- A saved file has no checksum, so damage that leaves it a legal game goes unnoticed.
- The game looks best at 80 by 24 or larger, and needs 51 columns to show a whole code.
