# Ranges With Their Proofs

This is a TCP server for a land registry's journal, which is enormous and only ever grows. The
registry appends to it, and notaries download the parts that they need. Each part comes with the few
checksums that let a notary check it as it arrives, and with none that the notary already has. The
server also shows that a newer journal extends an older one, so an interrupted download can go on
after the journal has grown. The checksums catch accidents and not forgery, since nothing is signed.

This page defines its words, and gives an example, the protocol, and what's proved and tested. It
then tells an operator how to run a server, back it up and recover it. NOTES.md has the rules that
must always hold.

## The words that it uses

- The *register* is the journal. It's a list of *records*, and each may be empty or hold any bytes.
- A *block* is one record at its position in the register. Blocks are numbered from 0.
- An *append* adds some records all at once, and publishes the length that the register then has.
- An *edition* is the register at a published length. A length in the middle of an append isn't one.
- A *node* is the checksum of one block, or of two neighboring nodes, so the nodes form a tree.
- An edition's *root* is one checksum that sums up all of it. Later appends never change it.
- A *caller* is anyone who connects. A *notary* is one who reads, and the *registry* and its *clerks*
  are those who append.
- A caller *confirms* an edition or some blocks by telling the server that it has checked them. The
  server then leaves out the nodes that the caller got or computed for those.
- A *parcel* is a piece of land, which a record names by its first word. Its *history* is all of the
  blocks that name it.

## An example

Build the server, and start it with a token that lets the registry append:

    stet build
    TOKENS=registry:choose-a-long-secret tmp/main --listen 127.0.0.1:9000 --data data

It keeps the register in the folder `data`, which mustn't exist yet if you want the replies below.
In another bash shell, define a command that sends some requests and prints the replies:

    ask() { (exec 3<>/dev/tcp/127.0.0.1/9000; printf "$1" >&3; timeout 1 cat <&3); }

The registry signs in, and publishes three records and then two more. Each record follows a line
with its size, and each reply names the new edition's length and root:

    $ ask 'AUTH choose-a-long-secret\nAPPEND 0 3\n3\nash\n5\nbirch\n5\ncedar\nAPPEND 3 2\n7\ndogwood\n3\nelm\n'
    OK
    EDITION 3 73d44bd11f94ccc1
    EDITION 5 cc32adc719456d9c

A notary asks for the nodes that lead to edition 3, checks them against its root, and confirms it.
It then fetches one block, beginning at block 1, which comes with the one node that it still lacks:

    $ ask 'EXTEND 3\nCONFIRM EDITION 3 73d44bd11f94ccc1\nFETCH 1 1\n'
    NODE 1 0 5e94fd16cf48efcb
    NODE 0 2 975d71cfcc09e2b0
    EDITION 3 73d44bd11f94ccc1
    OK
    NODE 0 0 21ee0714614c9af6
    BLOCK 1 5
    birch
    END

It comes back later, says what it has verified, and moves on to edition 5. After that, blocks 2 and
3 need no nodes at all:

    $ ask 'CONFIRM EDITION 3 73d44bd11f94ccc1\nCONFIRM BLOCKS 1 1\nEXTEND 5\nCONFIRM EDITION 5 cc32adc719456d9c\nFETCH 2 2\n'
    OK
    OK
    NODE 0 3 203d543ebb2baeb4
    NODE 0 4 f72c0f0f48c6af92
    EDITION 5 cc32adc719456d9c
    OK
    BLOCK 2 5
    cedar
    BLOCK 3 7
    dogwood
    END

A notary on a slow line asks for blocks 2 to 4, but for no record of over 5 bytes:

    $ ask 'CONFIRM EDITION 5 cc32adc719456d9c\nFETCH 2 3 5\n'
    OK
    NODE 0 3 203d543ebb2baeb4
    NODE 1 0 5e94fd16cf48efcb
    BLOCK 2 5
    cedar
    SKIPPED 3 7
    BLOCK 4 3
    elm
    END

The registry records three deeds, and a notary who has checked edition 8 asks for all that's on the
parcel 12/3:

    $ ask 'AUTH choose-a-long-secret\nAPPEND 5 3\n10\n12/3 grant\n9\n7/1 grant\n13\n12/3 mortgage\n'
    OK
    EDITION 8 2fc80d309f8994f2
    $ ask 'CONFIRM EDITION 8 2fc80d309f8994f2\nHISTORY 0 8 12/3\n'
    OK
    NODE 0 4 f72c0f0f48c6af92
    NODE 1 3 4cf908d947d847f7
    NODE 2 0 cdef9c2df4e93120
    BLOCK 5 10
    12/3 grant
    NODE 0 6 84062611db60ce37
    BLOCK 7 13
    12/3 mortgage
    END

## The tree

The node `(level, index)` covers the 2^level blocks that begin at index × 2^level. An edition's
*peaks* are the largest nodes that fit in it, one for each 1 bit of its length. So the peaks of 7
are (2, 0), (1, 2) and (0, 6).

| The checksum of | is XXH64 of | with seed |
|-|-|-|
| a node at level 0 | its record | 0 |
| a higher node | its left child and its right child | 1 |
| an edition, which is its *root* | its length, and its peaks from left to right | 2 |

Each length or checksum in those inputs is 8 bytes, big-endian.

**To check an edition,** compute its peaks from the nodes that you have verified and those that were
sent, and compare the root. The nodes that are sent cover only blocks after your own edition, so a
match shows that the new one extends yours.

**To check a block,** take its checksum, and combine that with each node that came with it, in order.
You arrive at a node that you have verified, and the two must be equal.

After a match, keep every node that you were sent or computed. test/notary.stet is such a caller.

## The protocol

A request is a line. Numbers are decimal, and a checksum is 16 hex digits. Requests may be sent
without waiting, and are answered in order, but keep reading while you send.

| Request | Reply |
|-|-|
| `LATEST` | `EDITION length root` |
| `ROOT length` | The same, for any published length |
| `EXTEND length` | `NODE level index checksum` for each node that leads from your edition to that one, and then its `EDITION` line |
| `CONFIRM EDITION length root` | `OK`. Send it once you have checked that edition, which then becomes yours |
| `FETCH first count` | For each block, its `NODE` lines, `BLOCK number size`, that many bytes and a newline. Then `END` |
| `FETCH first count limit` | The same, but a block whose record has more than `limit` bytes has just the line `SKIPPED number size` |
| `HISTORY first count parcel [parcel ...]` | As for `FETCH` with no limit, for just the blocks of that range that are on those parcels, lowest first |
| `CONFIRM BLOCKS first count` | `OK`. Send it once you have checked those blocks |
| `AUTH token` | `OK`. The token is the rest of the line, so it may have spaces inside, and up to 1,019 bytes |
| `APPEND length count`, and for each record a line with its size, its bytes and a newline | The new `EDITION` line, once it's on disk. `length` has to be the latest, so a retry can't append twice |

A connection begins in the empty edition, with nothing confirmed. If a block doesn't match, confirm
those that you checked before it, drop the rest of the reply, and fetch again from there.

**To skip large records,** give `FETCH` a limit, from 0 to 2^48 − 1. It's for that request alone.
Each block of the range is then either sent or named as skipped, in order, and `END` comes last even
if all were skipped. A skipped block has no nodes, and the blocks after it don't rely on it. You
haven't checked it, so **confirm only the blocks that you got,** and fetch it whenever you like. No
checksum covers the size in a `SKIPPED` line. The server still reads a skipped record from its disk,
so a damaged one ends the reply with `down`.

**To resume,** confirm each edition that led to yours, oldest first, and then each run of blocks
that you checked in those, in any order. An edition led to yours if you checked an `EXTEND` from it
to yours, or to another that did. Don't confirm one that you only checked separately, or the server
will leave out nodes that you lack.

Over 100,000 such requests may be refused as `scattered`. To need fewer, leave out any earlier
edition if you have checked its last block, or the block after that. If that's still too many, leave
out other earlier editions or runs, and you'll be sent some nodes again.

### Histories

A record's first word is its bytes before the first space, tab, carriage return or newline, or all
of them if it has none. If that's 1 to 64 bytes, each from `!` to `~` in ASCII, it's the record's
*parcel*. Any other record has none, and is still accepted. Names match byte for byte. A record has
only one parcel, so **a deed on several parcels needs an entry for each.**

**The checksums verify each block that's sent, but not that a history is complete.** For that you
have the server's word, which it gives with `END`. A reply that ends any other way may lack blocks.

Each block comes after just the nodes that it needs, given what you have confirmed and the blocks
before it in the reply. It's sent even if you have confirmed it. A history may be of any length, and
confirms nothing, so it's never refused as `scattered`. If you confirm its blocks, confirm only
those that you got, and not the range. To resume a history, or to ask what's new, raise `first`.

### Refusals

A refusal is `ERR` and a word. After one of the first six, the server closes the connection, and acts
on nothing that was sent behind it. So if an append is refused, none that follows it on that
connection is published. A connection that begins as HTTP, TLS or STUN does is closed with no reply,
since a web page can make a browser send those.

| Word | Why |
|-|-|
| `syntax` | It isn't a request, a count is 0, a number is over 2^48 − 1, a name couldn't be a parcel, or the line is over 1,024 bytes |
| `denied` | The token is wrong, an append came without one, or the registry has to use its own address |
| `large` | An append has over 3,000 records or 8 MiB, or a record has over 1 MiB |
| `busy` | The server has no room for another caller, or your public IP address has tried too many short tokens |
| `down` | The disk is full, failing or damaged, or memory is short. It can come between two blocks of a reply |
| `stale` | An append names a length that isn't the latest |
| `unpublished` | No edition has that length |
| `diverged` | The edition of that length has another root, so yours is damaged or of another register |
| `older` | You have already confirmed a longer edition |
| `range` | The blocks aren't all in your edition |
| `scattered` | The connection is at its *quota*, of 100,000 separate runs of blocks and earlier editions |

## What's proved

`stet prove` checks the proofs. They assume that the libraries work as documented, and that the data
folder is undamaged and was written by this server. Nothing checks the whole tree as the server runs.
The proofs also leave out two things:

- **That a good request succeeds.** It's only tested that a reply gets to its end, and that a valid
  append is accepted. A panic isn't ruled out either, and would end that connection.
- **Reading requests and writing lines.** That includes an append's records, passing on what a caller
  confirms, and the numbers printed in a `NODE`, `EDITION` or `SKIPPED` line. Those are only tested.

**These are proved of how nodes are chosen,** at every length (src/knowledge.stet,
src/reply_proofs.stet, src/fetch_proofs.stet and src/resume_proofs.stet). A caller *holds* the nodes
that it got or computed for the editions and blocks that it has confirmed, and for the blocks
already sent in the same reply.

- A block's nodes lead from it to a node that the caller holds. They never rely on a block that a
  fetch skipped or a history passed over.
- An edition's nodes let the caller compute each of its peaks, they cover only newer blocks, and none
  comes twice.
- No node is chosen that the caller holds or can compute from those it holds.
- The server keeps track of that correctly. A new caller holds nothing. Each block or edition adds
  the nodes that came with it, and only what can be computed from those, the block and what was held.
- A confirmation is only refused as `scattered` at the quota.
- A caller that resumes as above, in at most 100,000 requests, stays within the quota. If it leaves
  out no run, and only editions whose last or next block it has checked, it's taken to hold just
  what it held before.

**These are proved of the saved register,** through every change that the program can make
(src/register.stet, src/indexing.stet and src/parcel.stet):

- Every node and root is the checksum that the table under "The tree" gives. No node is missing, and
  the latest length has a root.
- No root, node or record is changed or removed, and a length that was passed over never gets a root.
- An append only succeeds once its records are saved as the next blocks, in order, after the length
  that it named. They go in one change, and a retry can't add them a second time.
- The index lists each block that it covers under that block's parcel, and has nothing else. Once it
  covers the whole register, it always does. Indexing an older folder changes nothing but the index.

**These are proved of the replies** (src/reading.stet, src/fetch.stet, src/history.stet and
src/checksum_proofs.stet):

- A fetch or a history that goes beyond the caller's edition is refused. No other fetch is, unless a
  read fails.
- A fetch that ends in `END` has each block of its range, once and in order. A block is skipped just
  when its record is over the limit, and none is if there's no limit.
- A history that ends in `END` has each block of its range that's on the named parcels, once and in
  order, and no other. There's no `END` after a failed read, or for blocks that aren't indexed yet.
- Each block that's sent comes after just its chosen nodes, with their stored checksums. If it
  arrives undamaged, it checks out against a node that the caller holds.
- The reply that's made for `EXTEND` is just the chosen nodes with their stored checksums, and then
  that length's root. A length that's unpublished, or older than the caller's edition, is refused.

**These are proved of appending** (src/main.stet, src/talk.stet and src/publishing.stet). Apart from
indexing an older folder, only an append changes the register, and only after a token was accepted
on that connection. Once an append is refused, or a line can't be parsed, nothing later on that
connection is acted on. With `--listen-registry`, a public connection never has a token checked, and
never appends. That each connection is rightly marked as public or not is only tested.

**These are proved of starting** (src/main.stet and src/published.stet). No port is opened until
each edition given by `--published` has been found in the saved register, with that root. Unless a
read fails, a register that has them all passes that check.

## What's checked as it runs

The store refuses any change that shrinks the register, alters or removes a root, node or record,
removes an entry from the index, or gives a root to any length but the one that it grows to.

## What's only tested

`stet test` runs the server on a simulated network, disk and clock, in the scenes of src/scenes/.
With `--scripts` it also runs the built program, by the scripts in test/.

- The scenes check parsing, how each line is spelled, and that each request reaches the right
  function with its own connection's confirmations. They check the replies to `LATEST`, `ROOT` and
  `CONFIRM`, and the other refusals. A strict caller that shares no code with the server checks
  generated downloads and histories, with limits, appends, interruptions and several batches, and
  complains of any node too many or too few.
- They check that a wrong token is refused, and that a token never reaches a reply, the log or the
  disk. They also try the time limits and the limit on guesses.
- They check that one of several racing appends wins, and that an append is whole or absent, and
  kept once it's acknowledged, through crashes, power failures and a bad disk.
- They check that a slow clerk or notary holds nobody up, and that a damaged table file ends a reply
  between blocks.
- On generated backups and restores, they check how `--published` is read. That includes a refused
  start's exit status and message, and that it leaves the register as it was.
- They check that the first start indexes all of an older folder, through kills and a bad disk, and
  that the server still serves a damaged one. test/million.stet tries such a start with a million
  records, and the speed of a short history.
- test/downloads.stet tries the size limits, the quota, a download through a kill and 40 callers at
  once. It checks that a new caller is served during others' downloads.
- test/addresses.stet and test/full_server.stet check that the registry can publish while notaries
  hold every place, with all the memory that they can or with the core kept busy. An append that's
  short of memory has to be tried again, and refused in the end.
- test/crowd.stet checks that the largest append takes under 10 seconds among 1,510 notaries, for
  each kind of request.
- test/files.stet checks the callers' share of open files, appends among idle notaries and a flood
  with a low limit, and the warning in the log.
- test/backup.sh runs the steps under "Backups and recovery" as they're shown.

The rest is only measured by hand. That's the speeds given below, the memory for tens of millions of
records, the open files that a large register needs, and an append's delay while notaries pour bytes
into closing connections.

## Running a server

The register is on disk, and the server uses one core. It has a number of *places*, which its memory
and its limit on open files decide. Each caller takes one, and a caller without a place gets `busy`.

### Tokens

Anyone who can reach the port may read. `TOKENS` lists those who may append, as
`name:token,name:token`, and without it nobody may. There's no TLS, so append over a network that
you trust. Make each token random and at least 16 bytes long, since guesses are hardly limited: a
public IP address gets 30 wrong tries at shorter tokens and then one every 2 seconds. There's no
limit on longer ones, or for a local or private IP address, since one guesser behind a proxy could
then lock out the registry. A token may not sign in if it has over 1,019 bytes, or if its `AUTH`
line looks like HTTP, as one that ends in ` HTTP/1.1` does.

### The registry's own address

With one address, notaries can take every place, and the registry then gets `busy`.
`--listen-registry HOST:PORT` adds a second address, which you keep private. It has 2 places that no
notary can take, and the public address has 2 fewer. It answers every request, on the same register,
and an append there still needs a token. The public address then refuses every token as `denied`,
even the right one, and those tries count against nobody. The server prints `listening on ADDRESS`
and `registry listening on ADDRESS`, or exits with 1 if it can't have both.

Both addresses share one core, so the notaries take turns and give way to an append. Nobody waits
for a clerk or a notary whose line is slow. On the registry's address the largest append takes under
10 seconds, from connecting to its `EDITION` line, however many notaries there are and whatever
requests they make, within the limit below. Among 1,510 who asked for histories flat out, it took
0.2 s. Among 2,987 it took up to 1 s while they sent a byte at a time, and up to 2 s while they
downloaded from 42 million records that weren't cached.

**The limit is that bytes poured into a closing connection don't wait for their turn.** With
12 GiB, 1,500 notaries each sent a bad line and then poured bytes into the closing connection, over
and over. At 1.25 GB a second in all, the slowest append took 1.3 seconds, but at 2 GB a second it
took 12.5. So count on the 10 seconds only while the notaries send at most 1.25 GB a second in all.

### Open files

The server keeps all of the register's files open, and each caller takes one more. So **callers get
at most a quarter of the hard limit** (`ulimit -Hn`). A limit of 1,024 gives at most 192 places in
all, and 4,096 gives 960. The rest is for the register, which needs **a limit of 512, plus 48 for
each GB of records, plus 16 for each million:**

| Records | 10,000 | A million | 10 million | 50 million | 80 million |
|-|-|-|-|-|-|
| Of 200 bytes each | 513 | 538 | 768 | 1,792 | 2,560 |
| Of 10 KB each | 517 | 1,008 | 5,472 | 25,312 | 40,192 |
| Of 1 MiB each | 1,016 | 50,860 | 503,989 | 2,517,895 | 4,028,324 |

That's for 256 MiB, and a server with more memory needs fewer. With 8 GiB, 21,000 records of 1 MiB
fitted in a limit of 1,024. It's worked out from registers of up to 24 GB and 81 million records.

Once the server has three quarters of its limit open for anything but its callers, it logs `the
limit of N open files is too low for this register`, at startup or when it gets there, and then
hourly. Raise the limit and restart, since appends may get `down` from then on. With a limit that's
lower still, it logs that it has reached the limit on open files, and exits with 1.

### Memory

`STET_MEMORY=1G` sets the server's limit, which is otherwise the container's or the machine's. It
takes as many callers as leave room for the largest append: 6 with 256 MiB, one more for each
further 6 MiB up to 304 MiB, and from there one more for each 8 MiB. A low limit on open files can
make that fewer.

| Memory | 256 MiB | 304 MiB | 512 MiB | 1 GiB |
|-|-|-|-|-|
| Places in all | 6 | 14 | 40 | 104 |
| With `--listen-registry`, on the public address | 4 | 12 | 38 | 102 |
| And on the registry's own | 2 | 2 | 2 | 2 |

With under 256 MiB it takes up to 8 in all, and a large append may not fit. If memory runs out
while an append is being stored, the server tries it again, up to 100 times and a tenth of a second
apart, and then answers `down`. Any other request that runs out can end its connection with no reply.

The store takes more memory as the register grows. Whatever the notaries hold, the largest append
fits in **256 MiB up to 50 million records, and in 512 MiB up to 80 million.** That rests on
measurements by hand. Each register grew from empty with no restart, each record was on a new parcel
of 64 bytes, and every 25th append was of 8 MiB. Every other place was held by a caller that had
confirmed 100,000 separate blocks and read records of 1 MiB slowly.

| Memory | Places in all | Grown to | Appends of 8 MiB | Refused |
|-|-|-|-|-|
| 256 MiB | 6 | 51 million records | 694 | 0 |
| 512 MiB | 40 | 81 million records | 1,102 | 0 |

With 256 MiB, appends have been refused from 66 million records. Nothing larger than the table's
81 million was measured in this way.

### Speed, and what histories cost

The server keeps an index of parcels on disk, so a history's work follows the number of blocks sent
and parcels named. This is what that costs, measured on one machine with a million records of 200
bytes:

| | Before histories | Six records to a parcel | Each with a new name of 64 bytes |
|-|-|-|-|
| Records appended a second | 180,000 | 106,000 | 99,000 |
| Disk space, apart from the store's reserve | 257 MB | 265 to 290 MB | 328 MB |
| Most memory while appending, with 1 GiB | 87 MB | 135 MB | 150 MB |
| The first start on an older folder | | 4 to 6 s | 5 to 8 s |

The extra memory is the store's caches, which were already allowed for. With ten million records and
256 MiB, the first start took 81 s. An append of over about 2,500 records makes the store log
how many rows it edited, which needs no action.

Ten entries among the million took 0.3 ms, and ten one-block fetches 0.5 ms. A history of them all
took 9 s, or 11 to 17 s across 365 parcels, where `FETCH` took 3 s.

### The data folder

A folder with no data starts an empty register, so set `DATA_THERE=1` after the first run, and the
server will refuse that. Keep backups, as described below, since a damaged file stops the server
from starting, or stops the reads that meet it and in the end all appends.

**A folder from before the server had histories** has no index. The first start indexes its records
by parcel before it listens, and if it's killed, the next goes on from there. The earlier server
refuses the folder after that, so take a backup first. If a damaged file or a full disk stops the
indexing, the server logs that and listens anyway. A history that goes beyond what was indexed then
gets `down`, until you have mended the cause and restarted.

## Backups and recovery

**Never copy the folder of a running server.** The store replaces its files as it goes, so such a
copy is often refused as damaged, even though `cp` reported no error and smaller copies worked.

These steps are for bash, and go on from the example above. **To take a backup,** note the latest
edition in a new folder. With `--listen-registry`, have `ask` use that address, which has room.

    mkdir backup && ask 'LATEST\n' | sed 's/EDITION //; s/ /:/' > backup/edition

Stop the server, by Ctrl-C or SIGTERM, and **wait until it has exited.** Then copy all of its folder,
and note each file's checksum:

    mkdir backup/data && cp -a data/. backup/data &&
      find data -type f -exec sha256sum {} + > backup/sums && sync

Start the server again, and keep the folder `backup` on another machine.

**To check that a copy is whole,** wherever and whenever you like, compare it with those checksums.
This prints `whole` only if every file is there, just as the server left it:

    (cd backup && sha256sum --quiet --check sums) && echo whole

The original may already have been damaged, so try the copy too. A server changes the folder that
it opens, so **never start one on the backup itself.** This should print `listening on`:

    mkdir trial && cp -a backup/data/. trial &&
      DATA_THERE=1 tmp/main --listen 127.0.0.1:9100 --data trial --published "$(< backup/edition)"

From another shell, have it read each record of that edition. This should print `END`. It doesn't
read all of the tree or the parcels' index, so it can miss damage that the original had there.

    IFS=: read length root < backup/edition
    (exec 3<>/dev/tcp/127.0.0.1/9100
      printf "CONFIRM EDITION $length $root\nFETCH 0 $length 0\n" >&3; grep -m1 -E '^E' <&3)

Then stop that server, and remove `trial`.

**To restore a backup,** stop the server, and move any folder `data` out of the way. Never copy a
backup over it. This prints `restored` if the new folder is whole:

    mkdir data && cp -a backup/data/. data && sha256sum --quiet --check backup/sums && sync &&
      echo restored

Start the server with your usual options, and with **the last edition that the registry knows it
published,** which may be later than the backup's. If it's refused, see "Data that's behind", below.

    DATA_THERE=1 TOKENS=registry:choose-a-long-secret \
      tmp/main --listen 127.0.0.1:9000 --data data --published 8:2fc80d309f8994f2

### Data that's behind

After a restore, or with a log that was cut short, the server can't tell that it has lost editions.
It would publish those lengths again with other roots, and notaries would get `diverged`. So start
it with the last edition that the registry knows it published, as in
`--published 5:cc32adc719456d9c`. If the data has that edition with that root, as its latest or an
earlier one, the server starts as usual. Otherwise it listens on nothing, leaves the register as it
was, names that edition and the data's latest on standard error, and exits with 2. A malformed value
exits with 2 as well. **Editions after the one named aren't protected,** so keep the option up to date.

To recover from a refusal:

1. Start without the option, with `--listen` on an address that notaries can't reach.
2. Send the lost appends again, in order, with the same records and the same lengths. Each should
   give the root that it gave before.
3. Restart with the option, on the usual addresses.

## The source

| In src/ | What it has |
|-|-|
| tree, checksum | The tree's shape, and its checksums |
| spans, knowledge | What a caller has verified, and which nodes it needs |
| register | The stored tables, and appending |
| parcel, indexing | A record's parcel, and which blocks are on each |
| upgrading | Indexing an older folder at startup |
| published | The edition that the data must have at startup |
| protocol | Requests and replies on the wire |
| reading, fetch, history, batch | The notaries' requests, and the batches in which a long reply is sent |
| publishing | The registry's requests |
| talk | One connection's loop |
| turns | The queue in which callers wait, and give way to an append |
| places, callers | How many callers the server takes, and how many it has |
| open_files | The warning that the limit on open files is too low |
| entrances, main | Each address's listener, and starting up |
| reply_proofs, fetch_proofs, checksum_proofs, resume_proofs | Only proofs, about the nodes of any reply, a fetch with a limit, checking a block, and a caller that resumes |
| scenes/, main.tests | The tests of the whole server, with a file for each subject, and the ways to start it |

In test/, notary.stet is the strict caller, earlier.stet writes a folder from before histories, and
helpers/ has what the scripts share.
