# Reviews

## 2027-01-09, at 3fdc131

I read the code and its claims, and played the built server over real sockets.

- 400 random games, four at a time, against a separate model, with 2 to 10 players, up to nine scenes, and 0, 1, 3 or 5 scraps. They had repeated lessons, shared entries, players who left and came back, and about 12,000 uses of `/undo`. Every reply to `/undo`, word list, scrap, ballot, credit and score agreed with the model.
- By hand: lines of 256 and 257 bytes, CRLF, lines that arrive in pieces, several scripts and their capitals, odd values of `--time`, `/undo` after the warning and after the deadline, five minutes of silence, a shutdown in mid-game, strangers, and floods of commands.

Nothing panicked, and no secret leaked beyond the gaps below. I didn't try network outages or a full server.

### Bugs, worst first

**1. One player can get another disconnected, and then take their seat.**
- Input: Ann, Bob and Cy start a game, and Bob teaches a line. Bob's client reads all the time, at 10 Mbit/s. Ann sends the three lines `a b c d`, `/done` and `/undo` 100,000 times over (2 MB), and reads her replies.
- Right answer: Bob stays. NOTES.md closes a connection that "stops reading what it's sent", and his never stops. No player should be able to throw out another.
- What happened: Bob got a stream of "Ann is done." and "Ann is teaching again.", and within a second "You fell too far behind. Please connect again." and a closed connection. A new connection then sat down as Bob, and its `/undo` removed his lesson. So the seat of a player who never left can be taken. It was the same at 1 and 2 Mbit/s. A client that read at the full speed of the loopback stayed, but was sent 8 MB of those notices.

**2. Case tells two names or tables apart, if they have a Turkish İ or ı.**
- Input: Ann chooses the table `İzmir`, and Bob `izmir`. Or `İpek` scores 2 points, drops out, and comes back as `ipek`.
- Right answer: one table, and her own seat with its points. NOTES.md says of names and tables that "Case doesn't tell two apart", and in a lesson İ already becomes i.
- What happened: Ann and Bob each sat alone, with no warning. `ipek` was given a new seat. `İpek` and `ipek` can also sit at one table at once. The tables `Işık` and `ışık` are apart too.

**3. Punctuation after a Greek word in capitals can change its spelling.**
- Input: teach `ΤΟ ΦΩΣ...ΚΑΙ ΤΟ ΝΕΡΟ`, and then enter `ΝΕΡΟ ΚΑΙ ΦΩΣ`.
- Right answer: the lesson is "το φως και το νερο", as it is with a comma for the dots, and the entry is accepted. All three of its words were taught, letter for letter, and NOTES.md says that punctuation just splits words.
- What happened: the parrot learned "φωσ", and the entry got "The parrot has never heard: φως." A colon with no space after it gives "φωσ" too.

### For the owner to decide

README.md or NOTES.md allows each of these. I tried them all, and each could hurt a player.

- **Anyone can replace an absent player's lessons.** While Ann was away in the teaching, Bob quit, sat down as her, took back both her lines, and taught "ann is a silly goose" under her name. When she came back, nothing told her. Should a held seat need a code?
- **A stranger can lock a table for a whole game.** Sitting down and quitting under eight names filled a two-player table, and a friend was then told "All 10 seats at that table are taken." Should a seat that never played be held?
- **A short drop can end a game.** In a game of two, Bob's connection dropped between scenes after Ann had pressed Enter, and the curtain fell at once. If everyone drops together, as on shared Wi-Fi, the table and its scores are gone. Should the table wait a little?
- **Lessons can be found out before the reveal.** Two listeners got "i demand a nicer ..." and "... nicer boat to sink", which is the whole line, and one person can be both with two connections. A refused entry also confirms a guess, with no cap on tries.
- **The limit of 256 bytes binds players, but not the parrot.** In Hindi, an entry of eight known words (277 bytes) got "That line is too long.", while the parrot put nine words (308 bytes) on a ballot, which gives that line away. Should the limit be higher, or bind both?
- **A scene can lose its vote while the parrot still has a line.** With the one lesson "my horse is on fire", and the entries "my horse is", "horse is on", "is on fire" and "my horse is on", it could "think of nothing new to say". "horse is on fire" was allowed.

## 2027-01-09, at a2e45f2

The code is the same as in the review above, so its three bugs stand. I looked where it didn't, with the built server over real sockets.

- Outages: 56 of them, from 25 to 55 seconds long, in quiet and with news on its way. `slow/outages.py` passes.
- Load: a full server, 20,000 connections cut off at random points, 4,000 tables running out of time together, and 120 nine-scene games on the same ten connections. No seat was left stuck, and memory leveled off. The slowest ballot took 0.12 s, and a table that flooded itself delayed another by at most 0.03 s.
- Chance: over 3,000 games, the places on the ballot, the scraps and the scenes came out about even.
- Text: 37,000 characters, each put in a lesson whose words were then typed back unchanged. Also names and lessons that look like HTTP, odd votes, a half-closed connection, and a restart on the same port.

Nothing panicked.

### Bugs, worst first

**1. An outage of 35 seconds can end a connection, and cost its player the scene.**
- Input: Ann, Bob and Cy reach the writing. Bob thinks for 19 seconds, and then his network drops for 35, cut as `lose_network` does in slow/outages.py. Nobody types meanwhile.
- Right answer: Bob stays, and can hand in his entry. NOTES.md says that "An outage of over a minute may end it", and this one is well short of that.
- What happened: about eight seconds after his network was back, the table was told "Bob has left.", and his connection was reset. He came back as a watcher, with no entry and no vote in that scene. It was the same with a 40-second outage after 15 seconds of quiet, and a 45-second one after 10. Every outage of 25 or 30 seconds was survived, and just one of the eight that lasted 55.

**2. The word list isn't in alphabetical order if its words have accents.** This one is small.
- Input: teach `un éclair à la vanille` and `le zèbre est à moi`.
- Right answer: "à éclair est la le moi un vanille zèbre". README.md says that everyone sees the words "in alphabetical order", and a writer who looks for "éclair" under E should find it.
- What happened: "est la le moi un vanille zèbre à éclair". Likewise, "übe" came after "zu", and the Ukrainian "є" and "і" after "я".

### For the owner to decide

README.md or NOTES.md allows each of these, or doesn't rule it out. I tried them all, and each could hurt a player.

- **A `/done` that comes a moment late passes the next step.** Bob's third lesson ended the teaching, and the `/done` that he typed after it passed the writing. Ann's entry then opened the vote, with no line of his. Should `/done` be ignored just after a step begins?
- **One silent player makes every step take its full time.** With `--time 3s`, an idle Cy made all 11 steps of a game run out, which would be 33 minutes at the usual limit. A stranger can do this, and nobody can remove them. Should the table stop waiting for someone who has missed a step?
- **Idle seats can keep the server full, and a held seat is no ticket back in.** With room for 64 (`STET_MEMORY=64M`), one loopback address took every free place at tables of one, and a seated connection has no idle limit. Bob dropped out of his game, lost his place to it, and got "The theater is full." Should idle lobbies be closed?
- **Memory can run out before the server is full.** At that same limit, I left one connection at each of 47 tables in scene 9 of the largest game, with lessons in Devanagari that nearly filled the line. In each of the next three such games, a seated player's connection was reset. A small game carried on. Should the room that's allowed for a connection cover a whole table?
- **A player whose network changes is locked out by their own name.** Bob's old connection went dead, and his new one got "Someone at that table already has that name.", with no hint to wait. The name came free after 62 seconds, a third of a step. Should the message say so?
- **A second connection can vote for its owner's entry.** Playing as both Ann and Cy, I gave Ann 3 points and the win. Is that acceptable on a public server?
- **Two ordinary spellings still make different words.** After the Turkish lesson `Işık bu gece yandı`, an entry was refused for `ışık`, as the parrot had learned "işık". And `don＇t`, with the full-width apostrophe (U+FF07), is taught as "don t", so `don't` is refused. Rule 9 in NOTES.md covers any apostrophe, but its list leaves this one out. Should either count as the same word?
