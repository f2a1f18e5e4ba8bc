# Herbarium imaging folder queue

A TCP server that keeps a herbarium's specimen folders and its synonym table. Imaging stations wait for the next folder, and get them in order of accepted family, genus and epithet. A folder whose chain of synonyms passes through a disputed name is held back until the dispute is closed.

## Running it
Build it with `stet build`, and give each curator and station a name and a token:

    export CURATORS=ann:replace-this-curator-token
    export STATIONS=north:replace-this-north-token,south:replace-this-south-token
    tmp/main --listen 127.0.0.1:7000 --data data

Make real tokens from 16 random bytes or more. Connections aren't encrypted, so use a network that you trust. Here is a curator, and then a station, each typing into a connection to that port:

    > CURATOR replace-this-curator-token
    OK ann
    > ADD F1 Aceraceae Acer rubrum
    OK
    > ADD F2 Lamiaceae Mentha x piperita
    OK
    > ADD F3 Asteraceae Aster laevis
    OK
    > SYNONYM Aceraceae Acer rubrum = Sapindaceae Acer rubrum
    OK
    > DISPUTE Asteraceae Aster laevis
    OK

    > STATION replace-this-north-token
    OK north
    > NEXT
    OK F2 Lamiaceae Mentha ×piperita = Lamiaceae Mentha ×piperita
    > IMAGED F2
    OK
    > NEXT
    OK F1 Aceraceae Acer rubrum = Sapindaceae Acer rubrum
    > DAMAGED F1
    OK
    > NEXT 1
    NONE
    > COUNT
    OK waiting=0 held=1 out=0 imaged=1 damaged=1

## The protocol
A request is one line of UTF-8, of up to 1,024 bytes. The first is `CURATOR token` or `STATION token`. A *name* is a family, a genus and an epithet.

| Who | Request | What it does |
|-|-|-|
| Station | `NEXT [seconds]` | Waits its turn for a folder, and gets `OK id label = accepted name`. It gets `NONE` if the time runs out or the server stops |
| Station | `IMAGED id`, `DAMAGED id` | Reports its folder. Until then, `NEXT` gives the same folder again, even on a new connection |
| Curator | `ADD id name` | Adds a folder, under the name on its label |
| Curator | `REMOVE id` | Removes a folder that hasn't been handed out |
| Curator | `SYNONYM name = name` | Makes the first name a synonym of the second, in place of any link that it had |
| Curator | `ACCEPT name` | Makes a name accepted again |
| Curator | `DISPUTE name`, `SETTLE name` | Opens or closes a dispute |
| Both | `CHAIN name` | Lists the names from this one to the accepted one, with `disputed` after each that is |
| Both | `FOLDER id` | Gives `OK id status station label = accepted name`, with `-` for no station |
| Both | `LIST status [id]` | Lists up to 100 such lines, by id, starting after `id` |
| Both | `COUNT` | Counts the folders of each status: `waiting`, `held`, `out`, `imaged` and `damaged` |

A listing is `OK n` and then n lines. A change is confirmed only once it's on disk. A refused request changes nothing, and gets `ERR` and a word that src/refusal.stet explains.

The server closes the connection after a failed sign-in, and after `ERR unknown`, `ERR long` (the line is too long), `ERR full` (there are too many clients) or `ERR down` (a change couldn't be saved). After `ERR down` or no reply, the change may or may not have happened, and it's safe to send the request again.

## What's proved
These hold after any series of changes, for the calls that return, and take the store library's word for its tables and indexes.
- Once a folder has a station, it never gets another, and it's never removed. Each change is also checked for this before it's saved.
- Following synonyms from any name ends at an accepted name. A link is refused as a loop exactly when it would make one.
- The folder that's chosen for a station has no disputed name in its chain.
- If any waiting folder is free of disputes, a folder is chosen. One that leaves the queue is the first of them by accepted family, genus and epithet.

The rest is only tested. That includes ignoring case and hybrid signs as a name is read, that each command makes the right edit and reply, sign-in, when each waiting station's turn comes, the quotas, and that confirmed changes survive crashes and disk faults.
