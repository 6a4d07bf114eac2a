# Reviews
The bug and the questions below have since been mended or settled. README.md says what holds today.

## 2027-01-07, at aed06cd
**No bug found.**

### What was tried
All of this was against the built server, over real sockets.
- **Answers.** 13,000 playthroughs of 3,000 random stories, with loops, hidden choices, debug jumps and
  reloads, and with datagrams lost, repeated and shuffled. `TREE`, `ROUTE`, `PATH`, `CHOICES`, `UNDONE`,
  `REGRETS`, `TAKEBACKS`, `SCENES` and `UNREACHED` all matched a model written for this review.
- **Odd input.** Scenes named `END` and `scene`, CR LF, a byte-order mark, bytes that aren't UTF-8, a story cut
  short or inside another, report numbers at their limits, and unusual keys and tokens.
- **Strangers and crowds.** Wrong tokens and keys, 800 silent connections, and 20 writers loading one name at once.
- **Saved data.** 20 kills and shutdowns while reports arrived lost nothing that a writer had seen. A data file
  that lacked reports, or was damaged or missing, stopped the server from starting. So did a second server on
  the same folder. A folder reached through a link worked.
- **Size.** slow/largest.sh, twelve 11 MB stories, 200,000 testers, and a 103 MB path read slowly for 80 s. None
  of 2,000 datagrams a second was lost during several of the largest answers at once.

### For the owner to decide
None of these breaks a rule as it's written, but each could mislead or hold up a writer. The examples use
README.md's `zamek`, with `next skarbiec` added below `loch`. A semicolon separates lines.

1. **A scene can be inferred although the build reported another.** A build with a shortcut that the story lacks
   sends `1 scene karczma walcz uciekaj; 2 choice karczma walcz uciekaj; 3 scene most; 4 scene tunel;
   5 scene skarbiec`. Report 4 is refused and shown as lost, so `PATH` is
   `karczma > most > ? > loch (inferred) > skarbiec`. The tester never entered `loch`. Only `STATUS` hints at
   it, and only until a restart. Should a refused report be told apart from a lost one?
2. **`UNREACHED` can list a scene that a tester chose to enter.** After `1 scene karczma walcz uciekaj;
   2 save karczma; 3 choice karczma uciekaj walcz; 5 reload karczma 2 0`, it lists `las`, since nothing is
   inferred after a branch's last report. It also lists `las` when `3 scene las nowy` is refused for its unknown
   choice, and if that was the last report, `PLAYTHROUGHS` says `lost=0`.
3. **A build's mistakes give wrong answers that only `STATUS` shows, or nothing does.** If reloads aren't repeated
   and one is lost, the undone choice counts as `kept`. If a count starts again under the same playthrough's name,
   the two plays are joined: one to `las` and then one to `loch` gave `karczma > las > ? > loch`. README.md warns
   of both, but a playthrough that's been spoiled can't be marked or removed.
4. **A `LOAD` that takes over 60 s to send is dropped with no reply,** even if a line arrives every 5 s. A writer
   who types a story by hand would meet this. NOTES.md's list of what closes a connection doesn't have it.
5. **A long answer is still worked out after its writer hangs up.** With 12 abandoned `SCENES` of the largest
   story running, `CHOICES` took 17 s. A writer who gives up and retries slows everyone's answers.
6. **A lost reload has no `unknown` if nothing before it arrived.** With only `7 reload most 6 4`, `TREE` begins
   `kept - lost 5`, although reload 4 is among those five, and may have undone some. No count is affected.
7. **The server starts with a token that's too long to send.** With one of 1,020 bytes, `AUTH` gets
   `ERR too_long`. README.md gives the limit, but only a key is checked at the start.

### Slips that the proofs miss
In a scratch copy, `stet prove` passed with all four of these slips. The program has none of them.
- Answering every datagram with `Udp.reply`. The claim in src/main.stet rules out only `Udp.send`. Tests catch it.
- Saving only the first datagram of each batch, which loses reloads that arrived.
- Removing `(inferred)` from a path as its line is put together.
- Leaving out every `unknown` step.

## 2027-01-07, at e227ee8
**One small bug,** which changes no count and no path. The examples use README.md's `zamek`. A semicolon
separates lines.

### Bug: there's no `jump` between two scenes that the story lacks
A build has the scenes `tunel` and `grota`, which the story lacks, and a tester saves in both. The build sends
this for `zamek ewa 1`:

```text
1 scene karczma walcz uciekaj
2 scene tunel
3 save tunel
4 scene grota
5 save grota
6 reload tunel 3 0
7 reload grota 5 0
```

Reports 2 to 5 are refused, and the two saves are recovered from the reloads.

- **The right answer:** `TREE` has `kept - jump` just above `kept 5 save grota recovered`, and `ROUTE` ends with
  `- jump`. NOTES.md says of a reload's scene that the story lacks, "The way into and out of that scene is a
  `jump`", and this is the way out of `tunel` and into `grota`.
- **What the program did:** `TREE` is `kept 1 scene karczma; kept - lost 1; kept - jump;
  kept 3 save tunel recovered; kept - lost 1; kept 5 save grota recovered; undone 6 reload tunel 3;
  kept 7 reload grota 5`. `ROUTE` is `1 scene karczma; - lost 1; - jump; - lost 1`. So the move reads as an
  ordinary gap on the story's links. With `most` in place of `grota`, the `jump` is there.

### What was tried
This review looked where the last one didn't. All of it was against the built server, over real sockets.
- **Builds that send nonsense.** In 12,000 playthroughs of random reports, with clashing numbers, false reloads and
  missing scenes, every command answered. Each tree accounted for every number, and `ROUTE`, `PATH`, `CHOICES`
  and `TAKEBACKS` agreed with the trees.
- **Strangers' datagrams.** Empty ones and ones of 65,507 bytes were counted and dropped. Two floods with a wrong
  key, 760,000 datagrams in all, lost no report and held up no writer.
- **Saved data.** Nothing that had been saved was lost by six kills and shutdowns during a rewrite of the log,
  by writes that failed for a while, or by full memory. `STATUS` showed the datagrams that couldn't be saved.
  Data from the first version, 0d4eed8, opens and gives the same answers as new data.
- **Long work.** An answer that took 88 s arrived, and so did the reply to a `LOAD` that waited behind it. A
  shutdown during such an answer took 3.5 s. No report was lost at 20,000 datagrams a second, or at 1,000 a second
  while an 11 MB story loaded.
- **Starting, and names.** Ports in use, IPv6, a new folder with Polish letters and a space, and 100-byte names
  for the story, the tester and the playthrough at once.

### For the owner to decide
1. **One badly spelled scene name can hide the rest of a playthrough.** Say that a tester saves in a scene that
   the build calls `tunel/a`, makes a choice, and reloads with `8 reload tunel/a 5 0`. That line is malformed, and
   the build rightly repeats it, so the datagrams that follow are dropped too. The undone choice stays `kept`, and
   `PLAYTHROUGHS` says `reloads=0`. A reload in `tunel`, which the story also lacks, would have counted. `STATUS`
   shows `datagrams malformed`, with no tester or story. A blank line also makes a datagram malformed.
2. **A full story can need well over README.md's "under 1 GB".** One playthrough of 1,000,000 reports, each with
   five choices on offer and the longest names, took 0.8 GB to hold and 2.7 GB to answer.
3. **An answer that runs out of memory resets the connection, with no `ERR`.** With `STET_MEMORY=1G` and a
   playthrough of 1,000,000 reports, that happened to `TREE` each time that `CHOICES` and `SCENES` ran beside it.
   Full memory also loses reports. NOTES.md mentions neither.
4. **A last line with no line end is ignored.** If a script sends a story whose `END` has none, and then closes
   its sending side, it gets no reply and the story isn't loaded.
5. **"The same story" is uneven about order.** Loading one again with its choices or its later scenes reordered
   gets `OK`, and changes nothing. With two `next` lines swapped, it gets `ERR name_taken`.
