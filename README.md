# Robot cell placement server

A TCP server that hands stacking robots their next placement. SPEC.md describes it.
