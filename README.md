# Totals Under Changing Tags

An HTTP service that counts a fan fiction archive's stories and thanks by tag, while volunteers merge, separate and nest the tags. SPEC.md is the brief.
