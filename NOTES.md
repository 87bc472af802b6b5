# Notes

## Open questions about the spec
- **What is "a whole line"?** We take the strict reading. A parrot line never has a whole taught line inside it, even with more words around it. It also never equals a player's entry, or a line from any ballot of the same game.
- **What is "the same punctuation"?** We give everyone none. Every line is cut down to lower-case words, so neither a comma nor a capital can give a player away. Two words are neighbors even if punctuation stood between them.
- **Must a player's entry follow the parrot's pairs too?** No, only its words. Players see the word list but not each other's taught lines, so a pair that sounds wrong is what a sharp listener has to go on.
- **Who is a player?** A name at a table. There are no accounts, so one person with two connections is two players, and anyone who knows the table can take an absent player's seat by giving that name.

## Rules that must always hold
1. Every two neighboring words in a parrot line were typed side by side at this table, earlier in this game.
2. The parrot never repeats a whole line.
3. My entry can use only words that the parrot knows, and nothing but its words tells others that it's mine before the reveal.
4. Nobody votes for their own entry, and nobody's vote counts twice.
5. I get points for spotting the parrot and for each player I fool, and for nothing else.
6. The reveal credits every parrot phrase to someone who really typed it.
7. A player who goes quiet, leaves or stops reading can't hold up the table.
