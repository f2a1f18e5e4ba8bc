# Notes

## Open questions
1. Is it right that a full server holds fewer folders than it did? The store only lets the smallest changes through once it's full, so a dispute over 100 folders needs memory that's kept free for it. `ADD` therefore stops at about 48,000 folders with `STET_MEMORY=30M`, and not 66,000, and at about 195,000 with `100M`, and not 223,000. Data that an earlier version filled to its limit has no such room, so until it's given more memory, a dispute over more than a few dozen folders may fail.

## Rules that must always hold
1. No folder goes to two stations, even after a repair or a renaming.
2. Following synonyms and moves from any name ends at one accepted name. An edit that would make a loop is refused.
3. No station is given a folder whose chain passes through a disputed name or genus, however that name has been respelled. Closing the last such dispute lets the folder go.
4. The folder that leaves the queue is the first by accepted family, genus and epithet, whatever their case or hybrid signs. Only another station's repaired folders are passed over, to keep rule 1.
5. Nothing that the server has confirmed is lost, even if a station drops or the power fails.
6. A folder keeps its label, and only goes from waiting to out to reported, or from damaged to waiting when it's repaired. A report can be repeated, but not changed, and a repair is the one way in which it stops being final. Respelling a name isn't a change of label.
7. Only a curator edits the herbarium, and a station takes and reports folders only under its own name.
8. `DISPUTE` gets `OK` exactly when the name or genus is already known, and it never records a name.
9. `NAME` changes nothing but how that one name is spelled, and that it and the rest of its chain are known. No other command changes a name's spelling.
10. While a genus is moved, none of its names is accepted, whenever it was recorded. So no folder is filed under it.
11. `SETTLE`, `UNMOVE` and a dispute about one name are never refused for their size.
12. A folder that has been reported as imaged stays imaged, and is never handed out again.
13. A damaged folder stays damaged until a curator sends `REPAIRED` for it, and keeps its id and label through the repair.
14. A line that's unfinished changes nothing.
15. No folder is added under a mixed name, whether as it's typed or as it's already spelled.

## Other rules
- A folder never goes to a second station, even if the first one breaks down or the folder is repaired. It stays with its station through any disconnect. If that station is retired, the folder is stuck until one signs in under the same name.
- The count of a station's stranded folders includes those that a dispute holds back. It leaves out damaged ones, so one that's repaired later is only logged at the next start.
- A repaired folder takes its place among the waiting folders that its station can get, by its accepted name as that then stands, and a dispute holds it back as usual. A folder can be damaged and repaired any number of times.
- Until a repaired folder is handed out again, a report changes nothing, and gets the reply that it got while the folder was damaged. `REMOVE` of it gets `ERR taken`, since it has been handed out.
- `REPAIRED` of a folder whose status isn't `damaged` gets `ERR undamaged`, even if it has just been repaired.
- A report counts even if a dispute opened after the folder was handed out. But the folder isn't sent to its station again until the dispute is closed.
- Folders with the same accepted name go out in order of id, compared byte by byte.
- A folder's id is 1 to 64 ASCII letters, digits or any of `-_./:`, and its case counts.
- A name is exactly three words, with no author or subspecies. Each has up to 64 bytes of letters, digits, hyphens, periods, apostrophes and hybrid signs.
- The family is part of a name. So moving a species to another family is recorded as a synonym, and a dispute under one family doesn't reach the same species or genus under another unless a chain passes through both.
- The hybrid sign is `×`, or an `x` that stands alone. An `x` that's joined to its word is a letter, so `xCupressocyparis` sorts under X, and isn't `×Cupressocyparis`.
- Names that differ only in case or hybrid signs are the same name. Every reply shows it as `NAME` last spelled it, or else as it was first spelled, also for a folder that's out or reported.
- Accents count, so `Isoetes` and `Isoëtes` are two names. An accented letter sorts after the plain one and before the next, so `ë` comes between `ez` and `f`. Outside the Latin alphabet the accent sorts ahead of any letter, so `ά` comes between `α` and `αα`. Letters such as `ø`, `ł` and `æ`, which Unicode doesn't split into a letter and an accent, come after `z`.
- Case follows Unicode's default rules, which pair `I` with `i`. So the Turkish `ı` is a letter apart from both.
- Only letters make a name mixed, so a Cyrillic combining mark doesn't. Nor does the micro sign `µ`, which has no script, though it's the same letter as the Greek `μ` once case is ignored.
- Rule 15 is about a folder's label. Its chain can still lead to a mixed name, by a link or a move that's already saved, or by a `MOVE` in which only an epithet clashes with the new family. `SYNONYM` records its first name even if that's mixed.
- On a full server, a request that would be refused anyway gets its usual reply, such as `ERR exists`. A dispute over more than 100 folders is still tried, since rule 11 doesn't let its size refuse it.
- `ADD`, `SYNONYM` and `NAME` record any name that's new, with no dispute of its own. It's accepted unless its genus is moved. `SYNONYM` does so because a synonym table is often loaded before its folders.
- A move records a name in the new family only when a chain needs it. So it records none for a name that has a link of its own, even one that's new in that `SYNONYM`, and a genus can be moved to a family in which it's still unknown.
- A name that a move records takes its family as `MOVE` spelled it, and its other words as the old name is then spelled. Respelling the old name later doesn't respell the new one.
- A name in a moved or disputed genus is still unknown until it's recorded, so `CHAIN`, `ACCEPT`, `DISPUTE` and `SETTLE` of it get `ERR missing`.
- A name can't lose its own link while its genus is moved, since `ACCEPT` gets `ERR moved`. `SYNONYM` can point it at the new family, and that link then outlasts `UNMOVE`.
- A name that's been recorded is known for good, even if it has no folders. So is every name in saved data, including one that an earlier version recorded by `DISPUTE` alone.
- `DISPUTE` of a name that isn't known gets `ERR missing`. One about a known name is never refused for its size, and can be repeated.
- A folder that's disputed while it's out still has the status `out`, and isn't counted or listed as `held`.
- Only `SETTLE` closes a dispute, and a genus's dispute is separate from those of its names. Linking, accepting, moving or unmoving neither closes one nor copies it.
- An accepted name can have 10,000 names under it, counting itself, and 25,000 folders, counting those that are done. An edit that would pass either gets `ERR crowded`. That includes `MOVE`, and `NAME` of a new name in a moved genus. A move that would also make a loop gets `ERR cycle`.
- A genus has no quota of its own, so only the machine's memory and disk limit an edit to one.
- A saved move to a family with no letter stays until `UNMOVE` or another `MOVE`. `GENUS` shows one to `-` just as it shows no move.
- Stations are served in the order that they asked: one gets a new folder only when each station ahead of it has one. It doesn't wait for them if its next folder is a repaired one, which they can't have. One that disconnects, or closes its sending side while it waits, loses its place.
- A station whose time has run out stays in line for as long as the queue has folders that it can get. So `NEXT 0` may wait for the stations ahead to take theirs.
- A station has one connection at a time, and a second gets `ERR busy`. A connection that dies without closing keeps its seat and its place in line for a few minutes.
- A station has one unreported folder at a time, apart from any that a dispute held back while it was out. It gets those again, ahead of the queue, once they're released. If it then has several to report, they come in order of id.
- A station that closes its sending side while `NEXT` waits gets no more replies, not even `ERR unfinished`. Otherwise anything after the last newline is an unfinished line, even a space. One of over 1,024 bytes, not counting a last CR, gets `ERR long`.
