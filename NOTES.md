# Notes

## Rules that must always hold
1. No folder goes to two stations, even after a repair or a renaming.
2. Following synonyms and moves from any name ends at one accepted name. An edit that would make a loop is refused.
3. No station is given a folder whose chain passes through a disputed name or genus, however that name has been respelled. Closing the last such dispute lets the folder go.
4. The folder that leaves the queue is the first by accepted family, genus and epithet, whatever their case or hybrid signs. Only another station's repaired folders are passed over, to keep rule 1.
5. Nothing that the server has confirmed is lost, even if a station drops or the power fails.
6. A folder keeps its id and its label, and only goes from waiting to out to reported. A report can be repeated, but not changed, so an imaged folder is never handed out again. A damaged one stays damaged until a curator sends `REPAIRED` for it, which is the only way back to waiting.
7. Only a curator edits the herbarium, and a station takes and reports folders only under its own name.
8. `DISPUTE` gets `OK` exactly when the name or genus is already known, and it never records a name.
9. `NAME` changes nothing but how that one name is spelled, and that it and the rest of its chain are known. That isn't a change of any folder's label. No other command changes a name's spelling.
10. While a genus is moved, none of its names is accepted, whenever it was recorded. So no folder is filed under it.
11. No quota ever refuses `DISPUTE`, `SETTLE` or `UNMOVE`, however many names and folders it affects. This rule is only about quotas, so a large one can still fail for lack of memory or disk space.
12. A line that's unfinished changes nothing.
13. No folder is added under a mixed name, whether as it's typed or as it's already spelled.

## Other rules
### Names
- A name has no author or subspecies. Each of its words has up to 64 bytes of letters, digits, hyphens, periods, apostrophes and hybrid signs.
- The family is part of a name. So moving a species to another family is recorded as a synonym, and a dispute under one family doesn't reach the same species or genus under another unless a chain passes through both.
- Every reply shows a name as `NAME` last spelled it, or else as it was first spelled, also for a folder that's out or reported.
- An accented letter sorts after the plain one and before the next, so `ë` comes between `ez` and `f`. Outside the Latin alphabet the accent sorts ahead of any letter, so `ά` comes between `α` and `αα`. Letters such as `ø`, `ł` and `æ`, which Unicode doesn't split into a letter and an accent, come after `z`.
- Case follows Unicode's default rules, which pair `I` with `i`. So the Turkish `ı` is a letter apart from both.
- Only letters make a name mixed, so a Cyrillic combining mark doesn't. Nor does the micro sign `µ`, which has no script, though it's the same letter as the Greek `μ` once case is ignored.
- A folder's chain can lead to a mixed name, by a link or a move that's already saved, or by a `MOVE` in which only an epithet clashes with the new family. `SYNONYM` records its first name even if that's mixed.
- A name that's been recorded is known for good, even if it has no folders. It starts with no dispute of its own, and is accepted unless it's given a link or its genus is moved.
- `MOVE` can get `ERR crowded`, and so can `NAME` of a new name in a moved genus. A move that would also make a loop gets `ERR cycle`.

### Moves and disputes
- A move records a name in the new family only when a chain needs it. So it records none for a name that has a link of its own, even one that's new in that `SYNONYM`, and a genus can be moved to a family in which it's still unknown.
- A name that a move records takes its family as `MOVE` spelled it, and its other words as the old name is then spelled. Respelling the old name later doesn't respell the new one.
- A name in a moved or disputed genus is unknown until it's recorded, so `CHAIN`, `ACCEPT`, `DISPUTE` and `SETTLE` of it get `ERR missing`.
- A name can't lose its own link while its genus is moved. `SYNONYM` can point it at the new family, and that link then outlasts `UNMOVE`.
- `GENUS` shows a saved move to `-` just as it shows no move.
- `DISPUTE` and `SETTLE` can be repeated. Only `SETTLE` closes a dispute, and linking, accepting, moving or unmoving never copies one.
- A folder that's disputed while it's out keeps the status `out`, and its report counts. But it isn't sent to its station again until the dispute is closed.
- On a full server, a request that would be refused anyway gets its usual reply, such as `ERR exists`.

### Folders and stations
- Folders with the same accepted name go out in order of id, compared byte by byte.
- A repaired folder takes its place by its accepted name as that then stands. Until it's handed out again, a report gets the reply that it got while the folder was damaged. A folder can be damaged and repaired any number of times.
- Stations are served in the order that they asked: one gets a new folder only when each station ahead of it has one. It doesn't wait for them if its next folder is a repaired one, which they can't have. One that disconnects, or closes its sending side while it waits, loses its place.
- A station whose time has run out stays in line for as long as the queue has folders that it can get. So `NEXT 0` may wait for the stations ahead to take theirs.
- A station's connection that dies without closing keeps its seat and its place in line for a few minutes.
- A station has one unreported folder at a time, apart from any that a dispute held back while it was out. It gets those again, ahead of the queue, once they're released. If it then has several to report, they come in order of id.
- The count of a station's stranded folders includes those that a dispute holds back. It leaves out damaged ones, so one that's repaired later is only logged at the next start.
- A station that closes its sending side while `NEXT` waits gets no more replies, not even `ERR unfinished`. Otherwise anything after the last newline is an unfinished line, even a space. One of over 1,024 bytes, not counting a last CR, gets `ERR long`.
