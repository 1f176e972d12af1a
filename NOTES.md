# Notes

## Rules that must always hold

1. I can check each block of a range or a history as soon as it and its nodes have arrived.
2. I am never sent a node that I have confirmed, or can compute from those that I have confirmed and
   the blocks that were sent before it in the same reply. A skipped block isn't one of those.
3. An edition's root never changes, and nor does any record in it.
4. I can check that a newer edition extends mine, and what I verified under mine still counts.
5. An append is published whole or not at all, and one that was acknowledged is never lost.
6. Only the registry can append.
7. Within the limits that README.md gives, the registry can connect to its own address and publish
   promptly, however many notaries are connected and whatever they send.
8. A server that's told of an edition never serves or appends to a register that lacks it.
9. A history that ends in `END` has every block of my parcels in that range, once and in order, and
   no other, whenever they were appended.
10. In a fetch's reply that ends in `END`, each block of my range is either sent or named as skipped,
    once and in order. It's skipped just when it's over my limit.
11. With 256 MiB or more and up to 50 million records, the registry's largest append fits, whatever
    the notaries hold. With 512 MiB, that holds up to 80 million.
12. Once an append of mine is refused, nothing that I sent behind it on that connection is published.

## Other rules

- The server takes a caller's word for what it has verified, apart from comparing an edition's root,
  and remembers it for that connection alone. A false confirmation only leaves that caller short of
  nodes. A node that was sent but not confirmed comes again in a later reply, as it may have arrived
  damaged.
- To compare an old root with a newer edition, begin a new connection, and `EXTEND` to the old length
  first.
- A notary that confirms every edition and fetches few blocks reaches its quota after 100,000 appends.
  It must then reconnect and confirm less, and is sent some nodes again.
- After `ERR down` or no reply, an append may or may not have been published. Send it again: `stale`
  means that it, or someone else's, got there first, and fetching those blocks on a new connection
  shows which.
- The callers at each address take turns, and a new one joins them at once, so none waits for
  another's fetch or history to end, even one that sends no block. They give way to an append and to
  the store's upkeep, for up to 20 ms at a time. At most 8 of their reads are under way at once, so a
  stalled disk holds them all up.
- A form feed doesn't end a record's first word, so a `HISTORY` line that has one gets `syntax`,
  though other requests take it for a space.
- A connection is closed after a minute of silence, or if a request takes over two minutes to arrive.
  The registry's own address has no such limit on a request.
- Anyone who can reach the registry's address can take its two places, with or without a token. While
  both are taken, a new caller there can displace an append that brings under 16 KB a minute, which
  gets `busy`.
- A shutdown cuts off a download that lasts more than a few seconds longer. The caller resumes it.
- A start is refused unless the data has every edition that a `--published` names, as there may be
  several. It opens the store first, so on a folder with no data it leaves an empty register, which
  `DATA_THERE=1` accepts from then on. With `DATA_THERE=1` it creates nothing. Data that's too damaged
  to open exits with 4, but a log that's cut far back exits with 2.
- Tokens are read at startup, so withdrawing one takes a restart.
