# Bitmap font proofing server

A TCP server for the X Font Service Protocol 2.0. SPEC.md says what it's for.
