# Notes
README.md defines the terms that these rules use.

## Rules that must always hold
1. A missing scene is inferred only when no route avoids it, and never across a gap in which the server
   remembers that the tester left the story.
2. An inferred scene is always labeled as inferred, and never passes for one that was reported.
3. A choice undone by reloading never counts toward the final route, and nothing from an undone branch is in a
   path, even if the reload's own datagram was lost, or its scene has no valid name. This assumes a build that
   reports truly, in well-formed datagrams, and repeats its reloads. The final route is as of the latest report
   that arrived.
4. A choice's popularity counts only testers who were offered it. A tester counts at most once in it, and in
   each count of `REGRETS`.
5. The same reports give the same answers, in whatever order and however often they arrive.
6. A story or a report that a writer has seen saved is never changed or lost.
7. Only writers can load or read a story, and only test builds can report.
8. A step of a playthrough's opening is never `unsure` or `undone`.
9. A tree accounts for every number from 1 to its last exactly once: as a report, as a recovered save, or
   within a `lost` line.
10. The server never starts with a key that no datagram could carry, and no message shows the key.
11. Lost reports may make a verdict `unclear`, or leave a choice without one, but never turn it into another
    verdict. This is as of the latest report that arrived, for a build that reports truly, repeats its
    reloads and follows the story's links.
12. A choice is `changed` only if it's undone, and the tester kept another in that scene while offered this one.
13. `PATH` has the same scenes as `ROUTE`, in the same order.
14. Every `LOAD` that a signed-in writer begins gets a reply, while they're listening and the server is running.

## Other rules
### Gaps
- A way through a gap needs a lost report for each scene and each choice on it. If none fits, it's a `jump`.
  But if one does, a detour keeps a scene from being inferred, even if the detour is too long for the gap.
- Only scenes are inferred, never choices or offers. A tester who's inferred to have crossed a scene
  doesn't count as offered its choices.

### Reloads
- Loading a save from an abandoned branch puts that branch back on the final route. Its choices then lose
  their verdicts, and a counterpart may have a lower number than the choice that it replaced.
- A reload may be in a scene that the story lacks. The way into and out of that scene is then a `jump`, even
  from or to another that the story lacks.
- A reload that names a report that isn't a save is shown after `unknown`.

### Counts
- Counts are of testers, over all their playthroughs. One who takes a choice, reloads and takes it again
  counts as both `undone` and `kept`.
- A choice that a lost reload may have undone is `unsure`. That's neither kept nor undone, so it lowers the
  popularity.
- A scene or an offer on an undone branch still counts as reached or offered.

### Reports that aren't saved
- A report is refused if a different one has its number, or if it follows a refused reload.
- A report can leave the story whatever it was refused for, even as `skipped` or `story_full`. It changes no
  answer if a saved report or a recovered save has its number.
- Reports that arrive before their story is loaded, or while the disk is full, are lost.

### Names and connections
- Names are case-sensitive, but it doesn't matter whether an accent is typed as a separate character.
- A wrong token or an unknown command closes a writer's connection.
- A `LOAD` gets `ERR try_later` if it's read and parsed, but there's no room to save it.
