# Notes

## Open questions about the spec
- Should a scene be inferred after `unknown`, if the tester left the story in an earlier gap than its own? None
  is. The lost reload may have gone back to a save in that gap, so the way may cross it, and rule 16 applies.
  Otherwise a tester who saved in a shortcut, and whose reload of it was lost, would be shown the long way round.
- Is a scene or a choice whose bytes aren't UTF-8, such as `wieża` in Windows-1250, a word that's no valid
  name, or is its datagram malformed? It counts as `(unnamed)`, since dropping its reload would break rule 3.

## Rules that must always hold
1. A missing scene is inferred only when no route avoids it.
2. An inferred scene is always labeled as inferred, and never passes for one that was reported.
3. A choice undone by reloading never counts toward the final route, even if the reload's own datagram
   was lost, or its scene has no valid name. This assumes a build that reports truly, in well-formed
   datagrams, and repeats its reloads. The final route is as of the latest report that arrived.
4. A choice's popularity counts only testers who were offered it, and each of them once.
5. The same reports give the same answers, in whatever order and however often they arrive.
6. A story or a report that a writer has seen saved is never changed or lost.
7. Only writers can load or read a story, and only test builds can report.
8. A step of a playthrough's opening is never `unsure` or `undone`. README.md defines the opening.
9. A tree accounts for every number from 1 to its last exactly once: as a report, as a recovered save, or
   within a `lost` line.
10. The server never starts with a key that no datagram could carry, and no message shows the key.
11. Lost reports may make a verdict `unclear`, or leave a choice without one, but never turn it into another
    verdict. This is as of the latest report that arrived, for a build that reports truly, repeats its
    reloads and follows the story's links. README.md defines the verdicts.
12. A choice is `changed` only if it's undone, and the tester kept another in that scene while offered this one.
13. A tester counts at most once in each count of `REGRETS`.
14. `PATH` has the same scenes as `ROUTE`, in the same order.
15. Nothing from a branch that a reload undid is in a path. This assumes what rule 3 does.
16. No scene is inferred across a gap in which the server remembers that the tester left the story.
    README.md defines leaving it.
17. Every `LOAD` that a signed-in writer begins gets a reply, while they're listening and the server is running.

## Other rules
- Popularity is kept over offered. A choice that a lost reload may have undone is `unsure`. That's neither
  kept nor undone, so it lowers the popularity.
- A gap's size doesn't narrow the routes from which scenes are inferred. A detour keeps a scene from being
  inferred, even if it's too long for the gap.
- Only scenes are inferred, never choices or offers. A tester who's inferred to have crossed a scene
  doesn't count as offered its choices.
- A way through a gap needs a lost report for each scene and each choice on it. If none fits, it's a `jump`.
- A scene or an offer on an undone branch still counts as reached or offered.
- Counts are of testers, over all their playthroughs. One who takes a choice, reloads and takes it again
  counts as both `undone` and `kept`.
- Loading a save from an abandoned branch puts that branch back on the final route. Its choices then lose
  their verdicts, and a counterpart may have a lower number than the choice that it replaced.
- `REGRETS` and `TAKEBACKS` take about as long as `SCENES` at worst, however many reloads a playthrough has.
- A path has `?` for a gap even if inferred scenes fill it, since `ROUTE` still has its `lost` line.
- `PATH` takes about as long as `ROUTE`.
- A report that names a scene or a choice that the story lacks is refused whole, even if that choice was
  only offered, and leaves a gap. So is one whose number is taken, or that follows a refused reload.
- A report can leave the story whatever it was refused for, even as `skipped` or `story_full`. It changes no
  answer if a saved report or a recovered save has its number.
- `unknown` is still followed by `jump` where the story has no way there, whether or not the tester left it.
- A reload counts even if the story lacks its scene. The way into and out of that scene is a `jump`, even
  from or to another that the story lacks.
- A reload that names a report that isn't a save is shown after `unknown`.
- Reports that arrive before their story is loaded, or while the disk or memory is full, are lost.
- Names are case-sensitive, but it doesn't matter whether an accent is typed as a separate character.
- A wrong token, an unknown command, a line over 1,024 bytes, a story over 200,000 lines or 16 MiB, or ten
  idle minutes close a writer's connection. So does a line that takes over 60 s to arrive, with no reply
  unless it's part of a `LOAD`.
- A `LOAD` gets `ERR try_later` if it's read and parsed, but there's no room to save it.
