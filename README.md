# Rival Steam Companies

A pipe-laying contest in a frozen town, for a terminal. SPEC.md has the brief.
