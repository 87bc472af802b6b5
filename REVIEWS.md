# Reviews

## 2027-01-09, at 3fdc131

I read the code and its claims, and played the built server over real sockets.

- 400 random games, four at a time, against a separate model, with 2 to 10 players, up to nine scenes, and 0, 1, 3 or 5 scraps. They had repeated lessons, shared entries, players who left and came back, and about 12,000 uses of `/undo`. Every reply to `/undo`, word list, scrap, ballot, credit and score agreed with the model.
- By hand: lines of 256 and 257 bytes, CRLF, lines that arrive in pieces, several scripts and their capitals, odd values of `--time`, `/undo` after the warning and after the deadline, five minutes of silence, a shutdown in mid-game, strangers, and floods of commands.

Nothing panicked, and no secret leaked beyond the gaps below. I didn't try network outages or a full server.

### Bugs, worst first

**1. One player can get another disconnected, and then take their seat.**
- Input: Ann, Bob and Cy start a game, and Bob teaches a line. Bob's client reads all the time, at 10 Mbit/s. Ann sends the three lines `a b c d`, `/done` and `/undo` 100,000 times over (2 MB), and reads her replies.
- Right answer: Bob stays. NOTES.md closes a connection that "stops reading what it's sent", and his never stops. No player should be able to throw out another.
- What happened: Bob got a stream of "Ann is done." and "Ann is teaching again.", and within a second "You fell too far behind. Please connect again." and a closed connection. A new connection then sat down as Bob, and its `/undo` removed his lesson. So the seat of a player who never left can be taken. It was the same at 1 and 2 Mbit/s. A client that read at the full speed of the loopback stayed, but was sent 8 MB of those notices.

**2. Case tells two names or tables apart, if they have a Turkish İ or ı.**
- Input: Ann chooses the table `İzmir`, and Bob `izmir`. Or `İpek` scores 2 points, drops out, and comes back as `ipek`.
- Right answer: one table, and her own seat with its points. NOTES.md says of names and tables that "Case doesn't tell two apart", and in a lesson İ already becomes i.
- What happened: Ann and Bob each sat alone, with no warning. `ipek` was given a new seat. `İpek` and `ipek` can also sit at one table at once. The tables `Işık` and `ışık` are apart too.

**3. Punctuation after a Greek word in capitals can change its spelling.**
- Input: teach `ΤΟ ΦΩΣ...ΚΑΙ ΤΟ ΝΕΡΟ`, and then enter `ΝΕΡΟ ΚΑΙ ΦΩΣ`.
- Right answer: the lesson is "το φως και το νερο", as it is with a comma for the dots, and the entry is accepted. All three of its words were taught, letter for letter, and NOTES.md says that punctuation just splits words.
- What happened: the parrot learned "φωσ", and the entry got "The parrot has never heard: φως." A colon with no space after it gives "φωσ" too.

### For the owner to decide

README.md or NOTES.md allows each of these. I tried them all, and each could hurt a player.

- **Anyone can replace an absent player's lessons.** While Ann was away in the teaching, Bob quit, sat down as her, took back both her lines, and taught "ann is a silly goose" under her name. When she came back, nothing told her. Should a held seat need a code?
- **A stranger can lock a table for a whole game.** Sitting down and quitting under eight names filled a two-player table, and a friend was then told "All 10 seats at that table are taken." Should a seat that never played be held?
- **A short drop can end a game.** In a game of two, Bob's connection dropped between scenes after Ann had pressed Enter, and the curtain fell at once. If everyone drops together, as on shared Wi-Fi, the table and its scores are gone. Should the table wait a little?
- **Lessons can be found out before the reveal.** Two listeners got "i demand a nicer ..." and "... nicer boat to sink", which is the whole line, and one person can be both with two connections. A refused entry also confirms a guess, with no cap on tries.
- **The limit of 256 bytes binds players, but not the parrot.** In Hindi, an entry of eight known words (277 bytes) got "That line is too long.", while the parrot put nine words (308 bytes) on a ballot, which gives that line away. Should the limit be higher, or bind both?
- **A scene can lose its vote while the parrot still has a line.** With the one lesson "my horse is on fire", and the entries "my horse is", "horse is on", "is on fire" and "my horse is on", it could "think of nothing new to say". "horse is on fire" was allowed.
