# lanelog
A write-ahead log that lets forty bowling lanes recover every acknowledged roll after a power cut. SPEC.md describes it, and NOTES.md lists its rules.
