# Traceability Model Builder

An HTTP service where regulatory staff define item types and required chains of evidence, and edits
cast suspicion on exactly the links they affect. SPEC.md has the brief.
