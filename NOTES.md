# Notes

## Rules that must always hold
1. Every two neighboring words in a parrot line were typed side by side at this table, earlier in this game.
2. The parrot never repeats a whole line.
3. My entry can use only words that the parrot knows.
4. Before the reveal, my lessons, my entry, my vote and which scraps I got are secret, even from whoever takes my seat. The others get only the word list, their own scraps and the ballot, where nothing but its words tells them that an entry is mine.
5. With one connection at a time, nobody can vote for their own entry, whatever names they give. No player's vote counts twice.
6. If I leave during the writing or the vote, nobody can change my entry or my vote.
7. I get points for spotting the parrot and for each player I fool, and for nothing else.
8. The reveal credits every parrot phrase to someone who really typed it.
9. Every scrap that I overhear was really taught, word for word, by another player in this scene. None has a whole taught line inside it, and in one game I overhear at most one scrap of any line.
10. `/undo` takes back one line at most, and never one from a teaching that has ended. That line leaves no mark on the word list, the scraps, the ballot or the reveal.
11. A player who goes quiet, leaves or stops reading can't hold up the table past a step's time limit.
12. While I keep reading, nothing that another player types gets me disconnected.
13. A word is the same word, whichever apostrophe I type in it, and whatever punctuation splits it from its neighbors.
14. Case never tells two names or two tables apart.

## Other rules that a player would notice
- A name or a table is one word of up to 20 letters and digits that starts with a letter. A name is shown as it was first typed.
- A typed line has at most 256 bytes. A longer one is refused, and before a player is seated it ends the connection. A line with bad UTF-8, or a control code other than a tab, is refused.
- Nobody has punctuation. Every line is cut down to lower-case words, and two words are neighbors even if punctuation stood between them.
- In lessons and entries, ', ’, ‘, ´, ʼ, the full-width ＇ and the backtick are all apostrophes, as are U+1FFD and U+1FEF, which are Unicode's other codes for ´ and the backtick. One inside a word stays, and is shown as '. A hyphen, like any other punctuation, splits words.
- "A whole line" is read strictly. A parrot line never has a whole taught line inside it, even with more words around it. It also never equals a player's entry, or a line from any ballot of the same game.
- An entry needs only the parrot's words, and not its pairs.
- An entry with a whole taught line inside it is refused, with no cap on tries, though that confirms a guess at a lesson.
- While the table is teaching, `/undo` takes back the latest line that its player's name has in this scene, and shows it to them alone. That line then counts as never taught, in every rule here. Any other lesson with the same words stays.
- If the line was taught before the player last sat down, they're told only "The parrot forgets a line that was taught before you sat down." That goes for the real player too, since nothing tells who is behind a name.
- A player who was done and takes a line back is waited for again, until they have three lines or type `/done`, and everyone who's present is told so. The deadline stays, and they get no warning if it has already been given. An `/undo` that's refused changes nothing.
- Words that differ only in their accents are listed in Unicode's order, as in "cote côte".
- The word list is hidden while players are teaching, and empty once the game has ended.
- Scraps are drawn once, as the writing begins, for each player who's present, even one who taught nothing. They come from this scene's lessons, even those of a teacher who has left.
- Each of a player's scraps is drawn in turn: any line that can still give one, all equally likely however often they were taught, and then either end that's allowed. They're shown in that order. A player gets fewer only when no further scrap is allowed beside those already drawn.
- A line gives a name at most one scrap in a game, whoever teaches it again, and none if that name has taught it in this game. A scrap counts only against the line that it was drawn from, even if another line starts or ends the same way.
- An end of a line isn't used if it has a whole line inside it that has been taught so far in this game, or if it has the same words, in the same order, as another of the player's scraps in this scene. The other end may still be used.
- Scraps are shown only during the writing, after the word list, and Enter and /words repeat them. With none, there's no heading.
- Under an entry, the reveal lists each of its author's scraps from this scene that's whole inside it, even if the author has left. They go author by author, and then by where they first begin in the entry, the shorter first on a tie. Each names the line that it was drawn from, and whoever first taught that line in this scene.
- With `--scraps 0`, no screen mentions scraps, and the TEACH line says "Only the parrot hears." Otherwise it says "Bits may be overheard."
- Until they leave, a player can change their entry or their vote while its step lasts. A step ends when everyone who's present and not just watching is done, or time is up. Those who aren't done are warned 20 seconds before.
- Players who write the same entry share one line on the ballot. None of them can vote for it, and each gets its full points.
- The parrot adds up to two lines, or three if there are six or more different entries. If no taught lines cross, it says just part of one. It doesn't learn from entries.
- A scene has no vote if nobody taught in it, nobody wrote an entry, or the parrot has nothing new to say.
- If several lessons have a phrase of the parrot's, the earliest gets the credit.
- A player is a name at a table, with no account or code. Anyone can sit down at any time, but whoever does so during the writing or the vote only watches until that scene ends, whether the seat is new or held. The table doesn't wait for a watcher.
- A watcher sees the word list and the ballot, with no scraps and no line marked "(yours)". They aren't told to type: their lines read "WRITE: The players are writing their lines." and "VOTE: Some of these really are the parrot's." One who's back in a held seat gets the same notice whatever it handed in, even if they first took that seat as a watcher.
- An absent player's seat and score are held until the game ends, and count toward the ten. A game ends early if fewer than two are present when a scene would begin.
- Leaders who tie share the win. If nobody scored, the parrot wins.
- A table and its game vanish when its last player leaves.
- Someone who connects when the server has no room left is told that the theater is full, and is disconnected.
- A table is flooded once the notices that its players cause come to over 16 KB in one step, plus 1 KB for each second. Then each player can cause only one in every 200 ms, and whoever sits down waits that long for their welcome. No notice is left out.
- A connection is closed if it's silent for 5 minutes before it's seated, or stops reading what it's sent.
