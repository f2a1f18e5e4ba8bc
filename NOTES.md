# Notes

## Open questions
- **May a folder ever go to a second station, if the first one breaks down or the folder is repaired?** The spec says that no folder goes to two, so here it never does. A folder stays with its station through any disconnect, and a repaired one has to be added under a new id.
- **What if a dispute opens after a folder was handed out?** The station may already be photographing it, so its report still counts. But the folder isn't sent to it again until the dispute is closed.
- **Is the family part of a name?** Here it is, so moving a species to another family is recorded as a synonym, and a dispute under one family doesn't reach the same species under another unless they're linked.

## Rules that must always hold
1. No folder goes to two stations.
2. Following synonyms from any name ends at one accepted name. An edit that would make a loop is refused.
3. No station is given a folder whose chain passes through a disputed name, and closing the dispute lets the folder go.
4. The folder that leaves the queue is the first by accepted family, genus and epithet, whatever their case or hybrid signs.
5. Nothing that the server has confirmed is lost, even if a station drops or the power fails.
