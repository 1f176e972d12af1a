# Reviews

## 2027-01-09, of cf4c19b

Two bugs, both of which keep the registry from publishing on a large register. I saw no wrong reply
and no lost data. Everything was run on the built program, over loopback.

### Bugs

**1. Idle notaries lock the registry out, if the register is large and open files are limited.**

- Input: start on an empty folder with `ulimit -n 1024` (hard and soft), `STET_MEMORY=8G` and
  `--listen-registry`. Connect notaries until one gets `busy`, which takes 702, and have each send
  `LATEST` every 15 s. On the registry's address, keep appending eight records of 1 MiB of random
  bytes.
- Right answer: every append is published. NOTES.md's rule 7 says so however many notaries are
  connected, and README.md promises two places that no notary can take. Neither names a limit on
  open files.
- What it did: at 15,048 records (15 GB) the append got `ERR down` after 10 s, and so did all three
  retries. Once the notaries had left, it was published.
- I then grew that folder to 21,000 records and restarted. 675 notaries were served, and the next got
  no reply, not even `busy`. On the registry's address, `AUTH` got **no reply in 30 s, three times out
  of three,** until the notaries left. The server had all 1,024 files open.
- Under that limit, bug 2's folder of 80 million records doesn't start at all, even with 1 GiB. It
  exits with 1 and "too many files are open".

**2. With 256 MiB, the largest append is refused well before 80 million records.**

- Input: start on an empty folder with `STET_MEMORY=256M` and `--listen-registry`, and don't restart.
  Append eight records of 1 MiB, and then batches of 3,000, each record being 64 random hex digits and
  ` deed`. Make every 25th append 8 MiB of random bytes on new parcels of 64 bytes, by turns in 8
  records and in 3,000. From 210,008 records on, take the other places with callers that confirm
  100,000 separate blocks, send `FETCH 0 8` 3,000 times, and read 1 MiB every few seconds. I had six
  such callers at first, and replaced those that timed out.
- Right answer: every append is published. TICKET.md and rule 11 promise that, and README.md says that
  it holds up to 80 million records, with the first refusal at 88 million.
- What it did: the first 895 appends of 8 MiB were published. **At 66,066,592 records,** 34 minutes in,
  one of 3,000 records got `ERR down` after 20 s, and the log said that memory had run out. So did
  five more, at 67.8, 68.9, 72.5, 74.1 and 75.6 million, which makes 6 of the last 131.
- That was one run. After a restart at 75.6 million, all 59 up to 80 million were published, so try a
  fix from an empty folder.

### For the owner to decide

- **Should notaries be able to delay an append by 12 minutes?** README.md's worst case is a minute.
  I had 3 million records, and every notary kept sending histories of 240 parcels that have no
  entries. An append of 8 MiB in 3,000 records took 15 s among 102 notaries, and 230 s among 1,510.
  With no `STET_MEMORY` on a machine of 24 GiB, it took 730 s among 2,986, and signing in took up to
  20 s. The machine had other work too. Each was published in the end, and no token is needed to
  cause this.
- **Should the registry's two places need a token?** Two callers that only sent `LATEST` there kept
  the registry at `ERR busy`. NOTES.md names this gap.
- **Should a damaged record stop a fetch that skips it?** With one bit flipped in a table file,
  `FETCH 0 105015 0` ended in `ERR down` after 27,137 blocks, where a fetch with no limit got about as
  far. README.md names this gap. So a damaged plan hides the short entries after it, until the notary
  guesses where to go on.
- **Should a log that's cut far back exit with 4?** I cut the larger `state.` file in half after
  105,000 records and a kill. The server rightly refused to start, but with 2, even without
  `--published`. NOTES.md gives 4 for damage, and README.md's steps for recovering from a refusal
  can't work there. It's the store's own way of starting, so I don't count it as a bug.

### What I tried that was right

- A strict notary of my own checked 212,867 blocks, in random fetches, limits, histories, extensions,
  resumptions and restarts. Records were empty, 1 MiB, not UTF-8, or looked like replies, and parcels
  were prefixes of each other. No node was missing, wrong or spare.
- Numbers and lines at their limits, CR LF, half-closed connections, badly framed and oversized
  appends, repeated appends, and callers with no token.
- Two racing publishers through 40 kills and shutdowns. All 573 acknowledged editions were kept.
- Each data file removed, emptied, halved or with a bit flipped. The folder behind a link, swapped or
  deleted while in use, and opened by a second server.
- Plans over lines of 8 to 32 KB a second, a brief flood of connections, and the numbers of places.
- Two of the largest appends at once among callers that hoard, from 256 MiB to 3 GiB, on a small
  register.

I didn't try a full disk, a power failure, guesses from a public address, or a folder from before
histories.

## 2027-01-09, of 74d7673

I looked where the review above didn't, and found no new bug. The code hasn't changed, so its two
bugs are still open, and I didn't run them again. Everything was run on the built program, over
loopback. Disk faults, the clock and a public address were faked by intercepting the server's calls.

### For the owner to decide

- **Should README.md say how to take a backup?** It only says "Keep backups", and a copy of a running
  server's folder can be useless, with no warning. I ran `cp -a` on a folder of 13 GB while the
  registry appended two plans a second. It exited with 0, but the server refused the copy with 4, for
  a missing table file, **three times out of three.** It refused two copies by `tar` too, though `tar`
  did warn. A copy of the stopped server was fine. So were quick copies of a small folder, so an
  operator's early trials would pass. The startup log suggests `stet deploy backup`, which this
  toolchain lacks. No copy gave a wrong reply, so I don't count it as a bug.
- **Should `stale` stop the appends that were sent behind it?** At length n, a clerk sends
  `APPEND n 1` with `12/3 grant` and `APPEND n+1 1` with `12/3 mortgage`, without waiting, as
  README.md's example does. Another clerk has just appended one record. The first gets `ERR stale`,
  and then the mortgage is published without its grant, for good. That follows the protocol, but
  README.md doesn't warn of it.
- **Should a trickling append keep its place on the registry's address?** NOTES.md says that only
  silence closes it. With both places taken, a third caller displaced an append that came at 100
  bytes a second, which got `ERR busy` after 62 s. At 1,000 bytes a second it was published. That's
  the library's way of holding off callers.

### What I tried that was right

- A full disk, with three sizes of record, and a restart while it was full. Appends got `ERR down`,
  reads stayed right, and appends went on once there was room. Also failed reads, writes and syncs,
  and syncs of 8 s. No acknowledged edition was lost, and nobody saw one before it was synced.
- Folders written by the server at f97d377, from before histories. I stopped the first start with
  four kinds of signal, gave it 64 MiB, refused it by `--published`, and went back to the earlier
  server. With 50 million records and 256 MiB, it took 12 minutes to listen. Each history was whole.
- A register of plans and long entries, grown from empty to 32 GB in 256 MiB among callers that hoard.
  All 4,096 appends of 8 MiB were published. So was every append among 4 to 998 busy notaries, on that
  register with a cold or slow disk, and among up to 102 on one of 45 million records.
- Floods of callers that linger, stay silent or drop a download, and a million wrong tokens, with
  1,024 open files on a small register. The registry always published within a second.
- A backup copied over a newer folder, the clock ten years ahead and behind, and a jump of a day.
- Guesses from a public address, with padded tokens too. Records that look like HTTP, TLS or STUN,
  odd spaces in parcels' names, odd settings, and overlapping addresses.
- Notaries that read 3 to 50 KB a second, and one that resumed through 100,000 editions.

I didn't try a real power failure, or a container's memory limit, which also counts the sockets.
