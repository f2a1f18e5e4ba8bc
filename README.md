# Herbarium imaging folder queue

This server is for a herbarium that's photographing its specimen folders. It hands them to imaging stations in taxonomic order, so that neighboring images in the archive are neighboring plants.

Curators add the folders, and record which names are synonyms of others and which are disputed. Following a name's synonyms gives its *chain*, which ends at its *accepted* name. Stations get folders in order of accepted family, genus and epithet, and report each one as imaged or damaged. A folder whose chain passes through a disputed name or genus is held back until the dispute is closed, and no folder goes to two stations.

## Running it
Build the server, give each curator and station a name and a token, and start it. It saves everything in the directory `data`.

    stet build
    export CURATORS=ann:replace-this-curator-token
    export STATIONS=north:replace-this-north-token,south:replace-this-south-token
    tmp/main --listen 127.0.0.1:7000 --data data

Make real tokens from 16 random bytes or more. Connections aren't encrypted, so use a network that you trust.

Clients send lines of text over plain TCP, so `nc 127.0.0.1 7000` or any program like it can connect. The command below does the same with bash alone. Run it in a second terminal, and sign in as a curator within a minute. Type each line that's marked with `>`, without the mark. The other lines are the replies.

    bash -c 'exec 3<>/dev/tcp/127.0.0.1/7000; cat <&3 & trap "kill $!" EXIT; cat >&3'
    > CURATOR replace-this-curator-token
    OK ann
    > ADD F1 Aceraceae Acer rubrum
    OK
    > ADD F2 Lamiaceae Mentha x piperita
    OK
    > ADD F3 Asteraceae Aster laevis
    OK
    > SYNONYM Aceraceae Acer rubrum = Sapindaceae Acer rubrum
    OK
    > DISPUTE Asteraceae Aster laevis
    OK

In a third, connect as a station. It gets F2 first, because F1 now sorts under Sapindaceae and F3 is held back.

    bash -c 'exec 3<>/dev/tcp/127.0.0.1/7000; cat <&3 & trap "kill $!" EXIT; cat >&3'
    > STATION replace-this-north-token
    OK north
    > NEXT
    OK F2 Lamiaceae Mentha ×piperita = Lamiaceae Mentha ×piperita
    > IMAGED F2
    OK
    > NEXT
    OK F1 Aceraceae Acer rubrum = Sapindaceae Acer rubrum
    > DAMAGED F1
    OK
    > NEXT 1
    NONE
    > COUNT
    OK waiting=0 held=1 out=0 imaged=1 damaged=1

Ctrl-C ends a client or stops the server. The server exits with 2 for a bad setting, 3 if another server is using its data, 4 if the data is damaged, and 1 for any other failure.

## The protocol
### Lines and signing in
A request is one line of UTF-8, of up to 1,024 bytes. The first is `CURATOR token` or `STATION token`, where the token is the rest of the line, and so can have up to 1,016 bytes. A reply is one line too, except for a listing, which is `OK n` and then n lines.

Every line needs its newline, even the last one in a file that's piped in. If a client closes its sending side partway through a line, that line may have been cut short. So it gets `ERR unfinished` and changes nothing, and the earlier lines are answered as usual.

### Requests
A *name* is a family, a genus and an epithet. A *genus* is the first two of those words. An *id* is 1 to 64 ASCII letters, digits or any of `-_./:`, and its case counts.

| Who | Request | What it does |
|-|-|-|
| Station | `NEXT [seconds]` | Waits its turn for a folder, and gets `OK id label = accepted name`. It gets `NONE` if the time runs out with no folder for it, or the server stops |
| Station | `IMAGED id`, `DAMAGED id` | Reports its folder. Until then, `NEXT` gives the same folder again, even on a new connection |
| Curator | `ADD id name` | Adds a folder, under the name on its label |
| Curator | `REMOVE id` | Removes a folder that hasn't been handed out |
| Curator | `REPAIRED id` | Puts a damaged folder back in its place in the queue, for the station that reported the damage |
| Curator | `NAME name` | Records a name that's new. One that's known is shown from now on as it's spelled here, which can only change such things as its case and hybrid signs |
| Curator | `SYNONYM name = name` | Makes the first name a synonym of the second, in place of any link that it had |
| Curator | `ACCEPT name` | Makes a name accepted again |
| Curator | `MOVE genus = family` | Makes each name in the genus a synonym of the same genus and epithet in that family, in place of any move that it had. That covers names that are recorded later, but a link from `SYNONYM` wins over it |
| Curator | `UNMOVE genus` | Ends its move, if it has one. Names with no link of their own are accepted again, and those that the move recorded stay known |
| Curator | `DISPUTE name`, `SETTLE name` | Opens or closes a dispute about a known name |
| Curator | `DISPUTE genus`, `SETTLE genus` | Opens or closes a dispute about a whole genus, which covers names that are recorded later. It's separate from the names' own disputes |
| Both | `CHAIN name` | Lists the names from this one to the accepted one, with `disputed` after each that is, and then `genus-disputed` if its genus is |
| Both | `GENUS genus` | Gives `OK moved=family disputed=yes`, with `-` for no move and `no` for no dispute |
| Both | `FOLDER id` | Gives `OK id status station label = accepted name`, with `-` for no station |
| Both | `LIST status [id]` | Lists up to 100 such lines, by id, starting after `id` |
| Both | `COUNT` | Counts the folders of each status: `waiting`, `held`, `out`, `imaged` and `damaged` |

### Names
A name is *known* once `ADD`, `SYNONYM` or `NAME` has recorded it, or a move has led a chain to it. To dispute one before its folders arrive, send `NAME` first, and check its spelling, since `NAME` records a mistyped name too. A genus is known once any of its names is.

Any three words are taken as a name, so `Poa annua L.` is filed under the family Poa. A dispute about `Poaceae Poa` doesn't hold that folder back.

Names that differ only in case or hybrid signs are the same name. The hybrid sign is `×`, or an `x` that stands alone. Accents count, and an `x` that's joined to its word is a letter. So if `Isoetes` and `Isoëtes` are both in use, or `xpiperita` and `×piperita`, they're two names. A dispute about one doesn't hold the other's folders until a curator makes the other a synonym of it.

A name is *mixed* if its words, taken together, have both a Latin letter and a Greek or Cyrillic one, as a scanned label's may. Hybrid signs aren't letters. `ADD` and `NAME` of a mixed name get `ERR bad`, even if it's known. So does `SYNONYM` if its second name is mixed, and `MOVE` if the genus's second word and the new family are. One that's already saved can still be looked up, disputed, or made a synonym of the right name. Other look-alikes aren't caught, such as `1` for `l`, `rn` for `m`, a letter from another script, or a name that's Cyrillic throughout.

### Folders and their stations
No folder goes to two stations, so the others pass over a repaired one. Until it's handed out again, it's `waiting` or `held`, its line still shows its station, and a report changes nothing. After that it can be reported as imaged, or as damaged again.

For the same reason, a station that's renamed or removed in `STATIONS`, even by a change of case, strands any folders that it has out, or that are repaired and not yet out again. As the server starts, it logs `stranded station=NAME folders=N` for each such station, and then runs as usual. Putting the name back frees them.

A station named `-` is shown just as no station is, so choose another name.

### Errors
A request that fails gets `ERR` and one of these words. It has changed nothing, unless the word is `down`.

| Word | What it means |
|-|-|
| `bad` | An argument is missing, extra or malformed, the line isn't UTF-8, a name is mixed, or a move's family has no letter in it, such as `-` |
| `denied` | The sign-in failed, or the request is for the other role |
| `missing` | There's no such folder, or the name or genus isn't known |
| `exists` | A folder already has that id |
| `taken` | The folder can't be removed, because it has been handed out, even if it has since been repaired |
| `unsent` | The folder wasn't handed to this station |
| `reported` | The folder has already been reported with the other outcome |
| `undamaged` | The folder can't be repaired, because its status isn't `damaged` |
| `cycle` | The synonym or the move would make a chain loop, or the move leads back to its own family, directly or through other moves |
| `moved` | The name can't be accepted, because its genus is moved |
| `crowded` | An accepted name would have over 10,000 names under it, counting itself, or over 25,000 folders, counting those that are done |
| `busy` | The station is already connected, or this address has tried too many wrong tokens |
| `unknown` | The line is blank, or there's no such request |
| `long` | The line has over 1,024 bytes |
| `unfinished` | The client closed its sending side partway through the line |
| `full` | The server has too many clients |
| `down` | The change couldn't be saved, as when the disk or the memory is full |

The server closes the connection after a failed sign-in, and after any of the last six.

### Sending a request again
A change is confirmed only once it's on disk. After `ERR down` or no reply, the change may or may not have happened, and you can send the request again. If it had happened, `ADD` then gets `ERR exists`, `REMOVE` gets `ERR missing`, and `REPAIRED` gets `ERR undamaged`.

Two requests aren't safe to repeat late. A `DAMAGED` that's resent after the repaired folder is out again counts as new. So does a `REPAIRED` that's resent after the folder has been reported as damaged again.

## Limits
### Large genera
A genus can be any size, but an edit to one is saved as a single change, and every client waits for it. That takes under a second for 5,000 ordinary names and 20,000 folders, and more time and memory in proportion.

### When memory is full
All the data is kept in memory. The server's limit is `STET_MEMORY` if that's set, and otherwise its container's or the machine's. Once the data takes 70% of that, less 4.5 MB, `ADD`, `SYNONYM`, `MOVE` and `NAME` of a new name get `ERR down`. With `STET_MEMORY=30M`, that's after about 48,000 folders that each have their own name.

The rest is kept free so that hand-outs and reports still work, and so do `DISPUTE` and `SETTLE` of a name or genus that affects **up to 100 folders**. A larger dispute, or one that covers many hundreds of names, works only if it fits. If memory runs out altogether, any change may get `ERR down` or have its connection reset.

A genus can outgrow the memory that `SETTLE` needs, since folders can still be added while it's disputed. They then all stay held until the server is given more memory. Data that an earlier version filled to its limit has no memory kept free, so it needs more before disputes over more than a few dozen folders work.

To tell that memory is the cause, look in the log, which goes to standard error, for `can't save a change: memory is full` or `task stopped: Memory`. To give the server more, restart it on the same data with a higher limit, as in `STET_MEMORY=2G`. The machine or container has to have that much to spare.

### Copying the data
Data that's copied after a crash and cut short can open with later changes missing, so a folder could then go to a second station. After a clean stop, the same cut is refused. So stop the server cleanly before you copy its data.

## What's proved
`stet prove` proves the rules below for any series of changes to a herbarium that started empty. The proofs trust the library that stores the data. A request that the rules accept can still fail for lack of memory or disk space, and that none crashes or hangs is only tested.

**Every change keeps these rules,** and so must any that's added later:
- Once a folder has a station, it never gets another, and it's never removed.
- A folder only goes from waiting to out to reported, or from damaged to repaired to out again. So one that's imaged stays imaged. Its label is always the same name, though `NAME` may respell it.
- A folder only leaves the queue if no dispute holds it back, and it's the first that its station can get. A station can't get another's repaired folder.
- Following synonyms and moves from any known name ends at an accepted name.
- While a genus is moved, none of its names is accepted, and no folder is filed under it.

The first three are also checked before each change is saved.

**A station's requests keep these:**
- The folder that's chosen for a station is never one that's imaged or damaged. It has no name in its chain that's disputed, or is in a disputed genus.
- When its turn comes, a station gets a folder that it hasn't reported yet, if it has one that no dispute holds back.
- Otherwise it gets the first waiting folder, if there is one, by accepted family, genus and epithet, and then by id. That leaves out held folders, and other stations' repaired ones.
- A report is accepted exactly when the folder is out with that station, or it repeats that station's report. One about a repaired folder that's still waiting or held changes nothing, and is accepted or refused just as it was while the folder was damaged.
- Taking or reporting a folder changes no other folder, and no name or genus.

**A curator's edits keep these:**
- An edit that's accepted adds, removes or repairs that folder, or sets that spelling, link, move or dispute. Every other spelling, link, move and dispute stays as it was, and so does every other folder's label, station and report.
- A damaged folder stays damaged through every edit but `REPAIRED` of its own id. That's accepted exactly when the folder is damaged, and keeps its id, label and station.
- Only `ADD`, `SYNONYM`, `NAME` and `MOVE` record a name. It's either one that was typed, or one that a move leads a chain to, spelled from the move and the old name.
- `NAME` changes no folder at all, nor where one sorts or whether a dispute holds it back.
- No folder is added under a name that's shown as mixed. Which letters make a name mixed is only tested.
- `ADD` is refused exactly when its name would be shown as mixed, its id is taken or its name would be *crowded*, which means that its accepted name would have over 10,000 names or 25,000 folders under it.
- `SYNONYM` is refused exactly when it would make a loop or leave the name crowded, and `NAME` exactly when the name is new and would be crowded.
- `MOVE` is refused exactly when the genus isn't known, the moves would lead back to it, a chain would loop, or one of its names would be crowded.
- `REMOVE` is accepted exactly when the folder is there and hasn't been handed out, `ACCEPT` exactly when the name is known and its genus isn't moved, and `DISPUTE`, `SETTLE` and `UNMOVE` exactly when the name or genus is known.

**These hold for any client that has signed in:**
- A request is only carried out if it was read from a line that had its newline.
- Only a curator can make those edits. Only a station can take or report a folder, and only under its own name.
- An edit, a report or a hand-out only counts as done once the store has said that it's saved. That the client isn't told `OK` any sooner, or after a failed save, is only tested.

## What's only tested
`stet test --thorough --scripts` runs all the tests. The proofs about edits and folders start once a request has been read, and its names' case and hybrid signs have been dropped. They end with the change that's about to be saved, before a reply is worded. So the rest is only tested:
- Each line calls the right edit and gets the right reply, including `CHAIN`, `GENUS`, `FOLDER`, `LIST` and `COUNT`. src/model.tests compares the replies with a plain model's, and src/scenes/against_model.tests does that for the whole server, across restarts.
- A name that's typed as mixed gets `ERR bad`, and so does a move to a family with no letter. Both come as the line is read, before the refusals that are listed above.
- An unfinished line gets its reply, at whichever byte the input is cut.
- The log reports stranded folders.
- Case and hybrid signs are ignored. That's tried on generated names, and on every letter in Unicode that has a case.
- A refused edit leaves nothing behind, and a saved change survives crashes and disk faults.
- Data from earlier versions opens. A name that was recorded by `DISPUTE` alone is still known and disputed, and data from before genera gives the same answers. A folder that was damaged before there were repairs can be repaired, and a saved mixed name or move to `-` can be put right.
- Only the right token signs in, a station has one connection at a time, and no token is sent back, logged or saved.
- Stations get their turns in the order that they asked, and none is left waiting or told `NONE` while there's a folder for it. test/many_stations.py has 200 of them work at once on the built server.
- A large edit can be saved as one change. On the built server, test/largest_group.py tries the largest group that the quotas allow, test/genera.py a genus of 60,000 folders, and slow/huge_genus.py, which is run by hand, one of 400,000. test/repairs.py damages and repairs 25,000 folders.
- A full server still takes a dispute over 100 folders, and edits that add no data. test/full_memory.py tries the first with 30 MB and the longest names, and test/edits_when_full.py tries the second.
- A second server won't start on data that's in use.
