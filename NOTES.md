# Notes

## Open questions about the spec

- **Who may read, and who may append?** The spec names no accounts. Anyone who can reach the port
  may read the whole register, and only a holder of a token may append.
- **Is a forged block in scope?** No. The spec asks for ordinary checksums, and roots are not signed.
- **How long is a caller remembered?** For one connection. A caller that comes back says again what
  it has verified, so the server never leaves out a node that the caller has lost meanwhile.
- **Is a node that was sent, but not confirmed, sent again?** Not within one reply, where each block
  builds on the blocks that were sent before it. A later reply does send it again, since it may have
  arrived damaged.
- **How do records relate to blocks?** Each record is one block, of any size up to a limit.
- **When is a length published?** At the end of each append, which may hold many records. The
  lengths in the middle of an append are not editions.
- **What if the first start on an older folder can't read or save it all?** A damaged file or a full
  disk didn't stop the server before, so it logs that and listens. A history that goes beyond the
  records that were indexed gets `down`, until a later start has indexed the rest.

## Rules that must always hold

1. I can check each block of a range or a history as soon as it and its nodes have arrived.
2. I am never sent a node that I have confirmed, or can compute from those that I have confirmed and
   the blocks that were sent before it in the same reply. A skipped block isn't one of those.
3. An edition's root never changes, and nor does any record in it.
4. I can check that a newer edition extends mine, and what I verified under mine still counts.
5. An append is published whole or not at all, and one that was acknowledged is never lost.
6. Only the registry can append.
7. Within the limits that README.md gives, the registry can connect to its own address and publish
   promptly, however many notaries are connected and whatever they send.
8. A server that's told of an edition never serves or appends to a register that lacks it.
9. A history that ends in `END` has every block of my parcels in that range, once and in order, and
   no other, whenever they were appended.
10. In a fetch's reply that ends in `END`, each block of my range is either sent or named as skipped,
    once and in order. It's skipped just when it's over my limit.
11. With 256 MiB or more and up to 50 million records, the registry's largest append fits, whatever
    the notaries hold. With 512 MiB, that holds up to 80 million.
12. Once an append of mine is refused, nothing that I sent behind it on that connection is published.

## Other rules

- The server takes a caller's word for what it has verified, apart from comparing an edition's root.
  A false confirmation only leaves that caller short of nodes.
- To compare an old root with a newer edition, begin a new connection, and `EXTEND` to the old length
  first. A connection never goes back to an older edition.
- A notary that confirms every edition and fetches few blocks reaches its quota after 100,000 appends.
  It must then reconnect and confirm less, and is sent some nodes again.
- A record may be empty, and may hold any bytes.
- After `ERR down` or no reply, an append may or may not have been published. Send it again: `stale`
  means that it, or someone else's, got there first, and fetching those blocks on a new connection
  shows which.
- Downloads and histories take turns, and a new caller joins them at once, so none waits for
  another's to end. That includes a fetch that skips every block.
- Notaries give way to an append and to the store's upkeep, for up to 20 ms at a time. They never
  wait for a clerk or another notary whose line is slow.
- At most 8 reads of the register are under way for each address, so a stalled disk holds up all of
  its callers.
- A form feed doesn't end a record's first word, so a `HISTORY` line that has one gets `syntax`,
  though other requests take it for a space.
- A connection is closed after a minute of silence, or if a request takes over two minutes to arrive.
  The registry's own address has no such limit on a request. But while both of its places are taken,
  a new caller there can displace an append that brings under 16 KB a minute, which gets `busy`.
- A line that isn't a request, such as `AUTH` with no token, gets `syntax` on the public address too.
- Anyone who can reach the registry's address can take its two places, with or without a token.
- A shutdown cuts off a download that lasts more than a few seconds longer. The caller resumes it.
- If `--published` is given more than once, the data has to have each of those editions.
- A start that `--published` refuses still opens the store. So on a folder with no data it leaves an
  empty register, which `DATA_THERE=1` accepts from then on. With `DATA_THERE=1` it creates nothing.
- Data that's too damaged to open exits with 4, with or without `--published`. But a log that's cut
  far back exits with 2.
- Tokens are read at startup, so withdrawing one takes a restart.
