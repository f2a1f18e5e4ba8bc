# Reviews

## 2027-01-07, at 5bb5c5b
**No bug found.** All of this was tried on the built server:
- 103 random runs of 700 requests from a curator and three stations, with kills in between. Every reply matched a model written for this review.
- 30 stations and 6 curators at once, through 16 kills and shutdowns, with about 9,000 hand-outs and 4,400 repairs. No confirmed folder or image report was lost, and no folder went to two stations, went out again once imaged, or got past a genus that stayed disputed.
- Strangers, malformed and oversized lines, hybrid signs, accents, the longest waits, half a line before a disconnect, and a station that floods the server while it waits.
- Data from the three earlier builds, data reached through a link, a second server on the same data, data that's replaced while in use, cut or corrupted files, and writes that fail.
- 200,000 synonyms and 200,000 folders, which took 120 MB and restarted in 2 seconds.

### For the owner to decide
These follow from the written rules or from a limit of the store, but could hurt a user. Each was seen.

1. **A repaired folder waits for one station.** North reports F1 as damaged, and a curator sends `REPAIRED F1`. South's `NEXT 0` gets `NONE` while `COUNT` says `waiting=1`, and `REMOVE F1` gets `ERR taken`. If north is retired, F1 isn't photographed until a station signs in under that name. This is the open question in NOTES.md.
2. **A late repeat is taken as new.** Once a repaired F1 is out again, a resent `DAMAGED F1` marks it as damaged again. Once it's damaged again, a resent `REPAIRED F1` sends it out unmended. Both get `OK`. README.md warns only of the second. The first needs a station that sends `NEXT` before it has the reply to its report.
3. **A dispute doesn't stop a folder that's already out.** With F1 out, `DISPUTE Poaceae Poa` gets `OK`, `LIST held` doesn't show F1, and `IMAGED F1` gets `OK`. Nobody is told that it was photographed under a disputed name.
4. **A dispute misses other forms of the same name.** After `DISPUTE Isoetaceae Isoetes`, a folder of `Isoetaceae Isoëtes lacustris` still goes out. After `MOVE Aceraceae Acer = Sapindaceae` and `DISPUTE Aceraceae Acer`, so does one labeled `Sapindaceae Acer rubrum`.
5. **A journal that's cut short after a crash is accepted.** With state.1 cut in half after `kill -9`, as by a bad copy, the server started with 29 of 50 folders and without its dispute, and gave south a folder that north had imaged. The log mentions only 6 torn bytes. After a clean stop, the same cut is refused with exit code 4.
6. **A genus can grow too large to settle.** With `STET_MEMORY=200M`, a disputed genus took 400,000 folders in about 54 MB. `SETTLE` of it then ran out of memory and reset the connection, also after a restart, so they all stayed held. NOTES.md says that memory limits such an edit, but its rule 11 says that `SETTLE` is never refused for its size.
7. **Two edits are slower than a user might expect.** A `MOVE` of 5,000 names and 20,000 folders, which README.md says takes under a second, took 0.7 seconds with ordinary names and 2 with the longest. Linking 2,000 names into one chain, each to a new accepted name, took 32 seconds in all. Real chains are far shorter.

## 2027-01-07, at 8cb33f8
**No bug found.** This review looked where the one above didn't, again on the built server:
- A station's own folder released just before its wait ends, waits of 11 minutes, and lines of 200 and 900 stations, which were served in order.
- Disputing, moving, settling and unmoving a genus of 1,000,000 folders while stations and curators worked. Their changes waited up to 28 seconds, and none failed. Also a shutdown during such an edit, and a curator who disconnects during a smaller one.
- 39 kills and shutdowns under load, 14 of them just after a rewrite of the journal began, and 15 with a new process taking over by `STET_TAKE_OVER`. None of about 98,000 confirmed folders or 76,000 reports was lost, and no folder went to two stations.
- Each data file deleted or emptied in turn. The server either refused to start or still counted every folder. Also memory filled to its limit, and restarts while it was full.
- 6,000 folders with odd ids and near-identical names. Paging through `LIST`, and the order of hand-outs before and after all were repaired, matched a separate sort.
- Files of 20,000 requests piped in, Unicode spaces, lines at the size limit, a renamed station, and two tokens for one station.

### For the owner to decide
These are in addition to the seven above. Each was seen, and none breaks a written rule.

1. **Full memory can stop a dispute while its folders still go out.** With `STET_MEMORY=100M`, `ADD` began to get `ERR down` at about 135,000 folders. So did `DISPUTE` of a genus with one folder, which a station was then given, and `SETTLE` of a genus with 30. After 52,000 more hand-outs, every station's `NEXT` got `ERR down` too, with 82,000 folders waiting. README.md says that it's safe to send the request again, but only the log says that memory is the cause.
2. **A renamed station strands its folder.** With F1 out, `north` became `North` in `STATIONS`, and the server started without a warning. North's `NEXT 0` gets `NONE`, `IMAGED F1` gets `ERR unsent`, `REMOVE F1` gets `ERR taken` and `REPAIRED F1` gets `ERR undamaged`. So F1 stays `out` until the old name is put back. The open question in NOTES.md covers only repaired folders.
3. **A last line with no newline is dropped.** When a file of `ADD` lines that doesn't end in a newline is piped in, its last folder isn't added. Every reply is `OK`, so a curator only notices by counting them.
4. **A name that's missing its family can be accepted.** `ADD W1 Poa annua L.` and `ADD W2 Salix alba x fragilis` each get `OK`, since they have three words. They're filed under the families Poa and Salix, where a dispute about the real name doesn't reach them.
5. **A letter from another alphabet makes a second name that looks the same.** After `DISPUTE Rosaceae Rosa canina`, a folder whose `canina` begins with a Cyrillic `са`, as from a scanned label, is still `waiting`.
