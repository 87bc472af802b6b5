# Notes

## Rules that must always hold
1. Every two neighboring words in a parrot line were typed side by side at this table, earlier in this game.
2. The parrot never repeats a whole line.
3. My entry can use only words that the parrot knows.
4. Apart from the scraps that others overhear, my lessons stay secret until the reveal, and so do my entry, my vote and which scraps I got, even from whoever takes my seat. On the ballot, nothing but its words tells others that an entry is mine.
5. With one connection at a time, nobody can vote for their own entry, whatever names they give. No player's vote counts twice.
6. If I leave during the writing or the vote, nobody can change my entry or my vote.
7. I get points for spotting the parrot and for each player I fool, and for nothing else.
8. The reveal credits every parrot phrase to someone who really typed it.
9. Every scrap that I overhear was really taught, word for word, by another player in this scene. None has a whole taught line inside it, and in one game I overhear at most one scrap of any line.
10. `/undo` takes back one line at most, and never one from a teaching that has ended. That line leaves no mark on the word list, the scraps, the ballot or the reveal.
11. A player who goes quiet, leaves or stops reading can't hold up the table past a step's time limit.
12. While I keep reading, nothing that another player types gets me disconnected.
13. A word is the same word, whichever apostrophe I type in it, and whatever punctuation splits it from its neighbors.
14. Case never tells two names or two tables apart.

## Other rules that a player would notice

**Typing**
- A name or a table is one word of up to 20 letters and digits that starts with a letter. A name is shown as it was first typed.
- A line that's too long ends the connection if its player isn't seated yet. A line with bad UTF-8, or a control code other than a tab, is refused.
- In lessons and entries, ', ’, ‘, ´, ʼ, the full-width ＇ and the backtick are all apostrophes, as are U+1FFD and U+1FEF, which are Unicode's other codes for ´ and the backtick. One inside a word stays, and is shown as '. Two in a row split words, as does any other punctuation, and the words on either side are still neighbors.

**The word list and scraps**
- Words that differ only in their accents are listed in Unicode's order, as in "cote côte". The list is empty once the game has ended.
- A player overhears scraps even if they taught nothing, and even from a teacher who has left.
- Each of a player's scraps is drawn in turn: any line that can still give one, all equally likely however often they were taught, and then either end that's allowed. A scrap counts only against the line that it was drawn from, even if another line starts or ends the same way.
- Scraps are shown only during the writing, after the word list, in the order that they were drawn. Enter and `/words` repeat them. With none, there's no heading.
- With `--scraps 0`, no screen mentions scraps, and the TEACH line says "Only the parrot hears." Otherwise it says "Bits may be overheard."

**The vote and the reveal**
- Players who write the same entry share one line on the ballot. None of them can vote for it, and each gets its full points.
- The parrot adds up to two lines, or three if there are six or more different entries. If no taught lines cross, it says just part of one.
- A scene has no vote if nobody taught in it, nobody wrote an entry, or the parrot has nothing new to say.
- Under an entry, the reveal lists its authors' whole scraps from this scene, even if an author has left. They go author by author, and then by where they first begin in the entry, the shorter first on a tie.
- Leaders who tie share the win. If nobody scored, the parrot wins.

**At the table**
- If a step is longer than 20 seconds, those who aren't done are warned 20 seconds before its end. Someone who takes a line back after that gets no warning.
- Taking back a line that was taught before the player last sat down says only "The parrot forgets a line that was taught before you sat down."
- A watcher sees the word list and the ballot, with no line marked "(yours)". They aren't told to type: their lines read "WRITE: The players are writing their lines." and "VOTE: Some of these really are the parrot's." One who's back in a held seat gets the same notice whatever it handed in, even if they first took that seat as a watcher.
- A table is flooded once the notices that its players cause come to over 16 KB in one step, plus 1 KB for each second. Then each player can cause only one in every 200 ms, and whoever sits down waits that long for their welcome. No notice is left out.
