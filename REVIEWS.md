# Reviews

## 2027-01-07, at aed06cd
**No bug found.**

### What was tried
All of this was against the built server, over real sockets.
- **Answers.** 13,000 playthroughs of 3,000 random stories, with loops, hidden choices, debug jumps and
  reloads, and with datagrams lost, repeated and shuffled. `TREE`, `ROUTE`, `PATH`, `CHOICES`, `UNDONE`,
  `REGRETS`, `TAKEBACKS`, `SCENES` and `UNREACHED` all matched a model written for this review.
- **Odd input.** Scenes named `END` and `scene`, CR LF, a byte-order mark, bytes that aren't UTF-8, a story cut
  short or inside another, report numbers at their limits, and unusual keys and tokens.
- **Strangers and crowds.** Wrong tokens and keys, 800 silent connections, and 20 writers loading one name at once.
- **Saved data.** 20 kills and shutdowns while reports arrived lost nothing that a writer had seen. A data file
  that lacked reports, or was damaged or missing, stopped the server from starting. So did a second server on
  the same folder. A folder reached through a link worked.
- **Size.** slow/largest.sh, twelve 11 MB stories, 200,000 testers, and a 103 MB path read slowly for 80 s. None
  of 2,000 datagrams a second was lost during several of the largest answers at once.

### For the owner to decide
None of these breaks a rule as it's written, but each could mislead or hold up a writer. The examples use
README.md's `zamek`, with `next skarbiec` added below `loch`. A semicolon separates lines.

1. **A scene can be inferred although the build reported another.** A build with a shortcut that the story lacks
   sends `1 scene karczma walcz uciekaj; 2 choice karczma walcz uciekaj; 3 scene most; 4 scene tunel;
   5 scene skarbiec`. Report 4 is refused and shown as lost, so `PATH` is
   `karczma > most > ? > loch (inferred) > skarbiec`. The tester never entered `loch`. Only `STATUS` hints at
   it, and only until a restart. Should a refused report be told apart from a lost one?
2. **`UNREACHED` can list a scene that a tester chose to enter.** After `1 scene karczma walcz uciekaj;
   2 save karczma; 3 choice karczma uciekaj walcz; 5 reload karczma 2 0`, it lists `las`, since nothing is
   inferred after a branch's last report. It also lists `las` when `3 scene las nowy` is refused for its unknown
   choice, and if that was the last report, `PLAYTHROUGHS` says `lost=0`.
3. **A build's mistakes give wrong answers that only `STATUS` shows, or nothing does.** If reloads aren't repeated
   and one is lost, the undone choice counts as `kept`. If a count starts again under the same playthrough's name,
   the two plays are joined: one to `las` and then one to `loch` gave `karczma > las > ? > loch`. README.md warns
   of both, but a playthrough that's been spoiled can't be marked or removed.
4. **A `LOAD` that takes over 60 s to send is dropped with no reply,** even if a line arrives every 5 s. A writer
   who types a story by hand would meet this. NOTES.md's list of what closes a connection doesn't have it.
5. **A long answer is still worked out after its writer hangs up.** With 12 abandoned `SCENES` of the largest
   story running, `CHOICES` took 17 s. A writer who gives up and retries slows everyone's answers.
6. **A lost reload has no `unknown` if nothing before it arrived.** With only `7 reload most 6 4`, `TREE` begins
   `kept - lost 5`, although reload 4 is among those five, and may have undone some. No count is affected.
7. **The server starts with a token that's too long to send.** With one of 1,020 bytes, `AUTH` gets
   `ERR too_long`. README.md gives the limit, but only a key is checked at the start.

### Slips that the proofs miss
In a scratch copy, `stet prove` passed with all four of these slips. The program has none of them.
- Answering every datagram with `Udp.reply`. The claim in src/main.stet rules out only `Udp.send`. Tests catch it.
- Saving only the first datagram of each batch, which loses reloads that arrived.
- Removing `(inferred)` from a path as its line is put together.
- Leaving out every `unknown` step.
