# Notes

## Open questions about the spec
- **What is "popularity"?** Here it's the testers who kept a choice on a final route, out of the
  testers who were offered it. Counting everyone who tried it would make a choice that all of them
  regret look popular. That count is shown too, as `taken`.
- **Does the number of lost reports narrow the "possible routes"?** Here it doesn't. A scene is
  inferred only if no route in the story avoids it, even when the detour is too long for the gap.
- **What if a lost reload may have undone a choice?** Here that choice is `unsure`. It counts
  neither toward the final route nor as undone.

## Rules that must always hold
1. A missing scene is inferred only when no route avoids it.
2. An inferred scene is always labeled as inferred, and never passes for one that was reported.
3. A choice undone by reloading never counts toward the final route, even when reports were lost.
4. A choice's popularity counts only testers who were offered it, and each of them once.
5. The same reports give the same answers, in whatever order and however often they arrive.
6. A story or a report that a writer has seen saved is never changed or lost.
7. Only writers can load or read a story, and only test builds can report.
