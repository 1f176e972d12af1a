# Ranges With Their Proofs

A TCP server that sends any range of a growing register with just the checksum tree nodes that the
caller still needs to verify it.
