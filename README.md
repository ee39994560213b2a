# Merged Dialing Plan

A call switch for sites whose extensions clash. SPEC.md says what it's for.
