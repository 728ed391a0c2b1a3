# Transfers that finish together

A TCP server that shares upload capacity among groups of files. SPEC.md says what it's for.
