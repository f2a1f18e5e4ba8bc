# Reviews

## 2027-01-07, at 5bb5c5b
**No bug found.** All of this was tried on the built server:
- 103 random runs of 700 requests from a curator and three stations, with kills in between. Every reply matched a model written for this review.
- 30 stations and 6 curators at once, through 16 kills and shutdowns, with about 9,000 hand-outs and 4,400 repairs. No confirmed folder or image report was lost, and no folder went to two stations, went out again once imaged, or got past a genus that stayed disputed.
- Strangers, malformed and oversized lines, hybrid signs, accents, the longest waits, half a line before a disconnect, and a station that floods the server while it waits.
- Data from the three earlier builds, data reached through a link, a second server on the same data, data that's replaced while in use, cut or corrupted files, and writes that fail.
- 200,000 synonyms and 200,000 folders, which took 120 MB and restarted in 2 seconds.

### For the owner to decide
These follow from the written rules or from a limit of the store, but could hurt a user. Each was seen.

1. **A repaired folder waits for one station.** North reports F1 as damaged, and a curator sends `REPAIRED F1`. South's `NEXT 0` gets `NONE` while `COUNT` says `waiting=1`, and `REMOVE F1` gets `ERR taken`. If north is retired, F1 isn't photographed until a station signs in under that name. This is the open question in NOTES.md.
2. **A late repeat is taken as new.** Once a repaired F1 is out again, a resent `DAMAGED F1` marks it as damaged again. Once it's damaged again, a resent `REPAIRED F1` sends it out unmended. Both get `OK`. README.md warns only of the second. The first needs a station that sends `NEXT` before it has the reply to its report.
3. **A dispute doesn't stop a folder that's already out.** With F1 out, `DISPUTE Poaceae Poa` gets `OK`, `LIST held` doesn't show F1, and `IMAGED F1` gets `OK`. Nobody is told that it was photographed under a disputed name.
4. **A dispute misses other forms of the same name.** After `DISPUTE Isoetaceae Isoetes`, a folder of `Isoetaceae Isoëtes lacustris` still goes out. After `MOVE Aceraceae Acer = Sapindaceae` and `DISPUTE Aceraceae Acer`, so does one labeled `Sapindaceae Acer rubrum`.
5. **A journal that's cut short after a crash is accepted.** With state.1 cut in half after `kill -9`, as by a bad copy, the server started with 29 of 50 folders and without its dispute, and gave south a folder that north had imaged. The log mentions only 6 torn bytes. After a clean stop, the same cut is refused with exit code 4.
6. **A genus can grow too large to settle.** With `STET_MEMORY=200M`, a disputed genus took 400,000 folders in about 54 MB. `SETTLE` of it then ran out of memory and reset the connection, also after a restart, so they all stayed held. NOTES.md says that memory limits such an edit, but its rule 11 says that `SETTLE` is never refused for its size.
7. **Two edits are slower than a user might expect.** A `MOVE` of 5,000 names and 20,000 folders, which README.md says takes under a second, took 0.7 seconds with ordinary names and 2 with the longest. Linking 2,000 names into one chain, each to a new accepted name, took 32 seconds in all. Real chains are far shorter.
