# Quorum Bell Board

An HTTP service that counts the members in a legislature's chamber. SPEC.md says what it's for.
