# Half a Catalog Each

A terminal puzzle for two distant partners. You enter the same seed and get the same invented museum of 50 curiosities. The **Conservator** sees each one's material and maker, and the **Archivist** its room and history. Each of you holds four clues that only the other can check. Find the one object that fits all eight, in as few exchanges as you can.

    stet build
    tmp/main                            # asks for a seed and a side
    tmp/main "paper moon" archivist     # or give them here

It looks best at 80 by 24 or larger, and needs 51 columns to show a whole code. It uses no network: codes go through your own messages. Every move is saved, so enter the same seed and side to resume. The files are in `$XDG_STATE_HOME/half-a-catalog`, or else `$LOCALAPPDATA/half-a-catalog`, or else `~/.local/state/half-a-catalog`.

## How to play

1. Swap clue cards. `k` shows yours, a code that looks like `UNB4W-65MMT-EBMMC`. Message it to your partner, and enter theirs with `e`, which puts their clues on your board. A card is no exchange. The Conservator's clues are C1 to C4, and the Archivist's A1 to A4. On your honor, objects and their facts travel only by code.
2. The first clue needs no list. For "It is kept upstairs", the Archivist presses `1` on the board, which crosses out the other rooms.
3. The rest name a group. For C2 "Nothing made of jade is in the same room", the Conservator presses `2` at their own clues to shortlist everything of jade, and sends it. They message its code, and which clues its page says that it serves.
4. The Archivist enters that code, presses `2` on the board and chooses the list, which crosses out every room on it. For "Something made of jade…", it crosses out all the other rooms. The game takes your word for the list. Applying and undoing are free, on anyone's turn.
5. One of you turns back to the catalog and sends whatever is left there, and the other names the one object on that list that passes their own filter. Before you confirm, the game names any applied clue that rules it out, and any that isn't applied. There's no second guess.

A value is out while an applied clue or your own mark rules it out, and the line under the filters gives every reason for the selected one. You can also play without cards, by messaging your clues and marking values with `x`.

You can paste or type your partner's whole message wherever a code goes, on one line or several and in any language. In a message, a code is written as the game shows it: three blocks of five letters and digits joined by dashes (`-`), in either case, with no digit or letter from A to Z touching either end. Everything else is ignored, and the words never apply a clue. A code with nothing around it may be spaced in any way. Your partner's new codes are all entered, in order, and your own and any that you've entered are passed over. If nothing is new, the last of theirs opens again. If a code has one character changed, lost or added, or is for another seed, the game says so, and the good ones still count. It never corrects a code. After `e`, you can paste several messages before Enter, and a line break or Tab counts as a space.

You take turns, and can't send the same list twice: if two clues name one group, its code serves for both. A code for each of six groups makes seven exchanges in all, but par is four or five: work out which clues can share a code, and who should begin. Beating par takes luck or nerve.

| Key | Does |
|-|-|
| ← → ↑ ↓ | move among the objects and the two filters |
| Tab, Shift-Tab | turn the page: the catalog, your shortlist (★), and each list sent or received |
| k | show your clue card |
| b | turn from your own clues to the board of your partner's, and back |
| 2 3 4, at your own clues | shortlist that clue's five objects; again to take them off |
| 1, on the board | apply the "It is…" clue, or undo it |
| 2 3 4, on the board | choose a list for that clue with ↑ ↓ and Enter, or undo it with u |
| x, r | in a filter, put your own mark on a value or take it off, or clear your marks there |
| Space | shortlist an object, or in a filter all five with that value; again to take them off |
| a, c | make the shortlist just what's left on this page, or clear it |
| s, e | send the shortlist, or enter your partner's code, card or whole message (pasting works without `e` too, and on the help, your card or a notice) |
| n | name the selected object |
| → and then Enter | confirm sending or naming |
| ?, q | help, quit |

## Starting again

If your save is damaged or lost, a new game can't know what you sent before. To catch up:

1. Begin with no save. Quit, and remove the game's file if there is one, even if you've already started again. It's in the folder given above, its name ends in your side, such as `-archivist.json`, and it has the seed inside. If it's damaged, the game names it.
2. Go through the chat in its first order, one code at a time. Don't paste it all at once.
3. Enter each of your partner's codes, and their card.
4. Where one of your own lists first appears, shortlist the same objects and send them again. You'll get the code that's in the chat, so there's no need to message it. If you've forgotten the objects, they're on your partner's page for that code.

Unless your codes crossed, you then have the same lists, score and turn as before. Apply your clues and make your marks again. This is also the way out if each of you is told that it's the other's turn.

## What's proved, and what isn't

The proofs cover the rules of play, and not the code that reads keys, draws the screen or writes files. So they start from the text that the game is handed, and don't show that what you type or paste gets there whole. They don't rule out a panic, either. The rules about two partners suppose that you have the same seed and different sides, and that neither has named an object yet.

**Proved**

Codes and cards
- Sending a new shortlist on your turn gives a code. Your partner's side accepts it, and opens exactly the shortlist that you had.
- Your partner's side accepts your card, however often or late. It shows exactly your clues, and leaves the turn, the score and what's applied as they were.
- A code or card that's entered alone may be in either case, and spaced in any way. That's proved for ordinary spaces and dashes within it, and any whitespace around it. No-break spaces within it are refused for now, and so are tabs and line breaks until they're in the field that `e` opens.
- A code or card that's entered alone is refused if any one character is replaced by another. Changing a letter's case, or a dash to a space, isn't a typo.
- Your own side's code or card is refused when it's entered alone. So is any text with fewer than 15 letters and digits.
- A refused code changes nothing in the game.

Messages
- Your partner gets your code or card from anywhere in a message, in either case. It has to be written as the game shows it, with no digit or letter from A to Z touching it. The first two Limits below are the exceptions.
- A message leaves you with the same lists, card, score and turn as entering your partner's codes from it one by one. That's proved of the codes that the game finds. That it finds them in order, and finds no others, is only tested.
- A message applies no clue, and changes no mark and nothing on your shortlist.

Turns
- A send either gives a code and ends your turn, or opens a notice and changes nothing else. Once your partner enters that code, it's their turn, and each score has gone up by one.
- No code is counted twice, and you never send twice in a row. Codes may cross, come late or come twice. Once they've all been entered, your scores agree and it's someone's turn. That supposes that neither of you has started again.
- If you start again, and enter your partner's codes and send your own lists in the order that your lost game had them, none is refused, and you have the same lists, score and turn. That this is the chat's order, unless codes crossed, is only tested.

Clues and marks
- Each of you has four clues. If one of yours names a group, such as everything made of jade, you can see which objects are in it. The answer is never one of them.
- A list serves a "Something" clue exactly when it's that clue's group. The same goes for a "Nothing" clue, but its list may also hold the whole groups of your other "Nothing" clues about the same fact, such as the room.
- Apply all four of your partner's clues, each group clue to a list that serves it, and make no marks of your own. Your catalog then holds exactly the objects that fit those four.
- A clue can be applied only once it's on your board, and a group clue only to a list that you received. Applying or undoing one changes nothing else in the game. Undoing brings back just the values that nothing else rules out.
- Marking a value changes only your own mark on it, and no mark at all if a clue rules the value out.

The puzzle, its ending and saves
- The puzzle depends on the seed alone. Your half of it has your clues, and just your two facts about each object.
- The game gives no verdict until an object is named, and a second naming changes nothing. You win exactly when that object fits all of the clues, and the verdict blames just the clues that it breaks.
- The text that's saved for any game reads back with the same codes, card, applied clues, shortlist, marks and named object. That it reaches the disk is only tested.

**Checked on every new puzzle,** with a proof that none gets past the check: both sets of clues together fit exactly one object, either set alone leaves at least four, and each clue is about a fact that only the other partner sees. The four may include a "Something" clue's own group. Puzzles are drawn until one passes. That this ends quickly is only tested.

**Checked by the compiler,** from package.stet: the screen's code can't draw the puzzle, start a game of its own, make the partner's card or fill the board without it, and only its dialogs can name an object.

**Only tested**
- This build agrees with earlier ones. Tests pin six whole codes, two cards, one seed's whole catalog, a digest of 106 more puzzles and a saved file.
- Case, spacing and the encoding of accents don't change a seed.
- The clues' words mean what the program checks, and par can be made. Two scripted players solve 30 puzzles by reading their screens, both with cards and without.
- The keys and the screen. On drawn keys, the objects, tallies, board, reasons and turn agree with a plain model, and your partner's facts never show before the end, apart from the groups that their card names. Naming is tried on all 50 objects of one puzzle, and its warnings on examples.
- No plain text, typed or pasted, names an object or sends a list. Drawn text is tried on the catalog, the help, your card and the dialogs for entering, sending and naming.
- Which page a message opens, that your own and mistyped codes in one are passed over, and what the game says of them. Drawn messages agree with entering their codes by hand.
- In a message, a code or card of your partner's with one slip gets a notice, or a refusal if no good code is beside it. Every place in a code is tried, on drawn codes, with dashes, line breaks and emoji among the slips.
- A paste closes the help, your card or a notice, and is entered as on the catalog. The dialogs for sending, naming and choosing a list ignore it.
- After `e`, pasted messages stay apart, a line break or Tab is a space, and a code opens when it's pasted in pieces.
- A code with a letter or digit doubled or swapped with the next, or a code or card for another seed, is refused. The last two rest on a 19-bit seal.
- Every move is saved. Drawn games come back the same on every page after a quit, a signal, a kill or a power cut, and a send is tried with simulated crashes and disk faults. There are also tests of a full disk, several windows at once and a damaged file.

**Limits**
- A code with just one more letter or digit beside it is refused if that could be a typo, as `6 6N4T2-2262A-6SZAY` could. Add a word or a full stop, and it's accepted.
- A number emoji such as 2️⃣ counts as a digit, so a code that it comes straight after is refused as mistyped.
- In a message, a code with worse damage than one slip may pass as words, and then a quoted list may open instead. So may another seed's code that has a lower-case letter and no numeral.
- A slip is told from words by the code's seal. So at most about one in 70,000 phrases like "black-white-green" gets a notice.
- Most terminals mark pastes ("bracketed paste"). On one that doesn't, a message can't name an object or send a list, but its letters still act as the other keys. They may change your shortlist, marks or board, or quit. Press `e` first there, and paste one line at a time. A line break is the Enter key there too, so one that comes straight after you've pressed → does confirm.
- You can both be left waiting if one of you starts again and goes through the codes in another order. The game can't tell, but its notice gives the way out, which is in "Starting again" above.
- The Turkish i and invisible characters make other seeds. "ışık" and "IŞIK" give different museums, and so does a direction mark that's copied from a message. Compare your museums' names.
- About one in 500,000 swaps of neighboring characters passes as another shortlist's code. So does about one in 500,000 of another seed's codes or cards.
- A saved file has no checksum, so damage that leaves it a legal game goes unnoticed.
