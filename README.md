# Ship To Shore Outbox
A bounded outbox for a research ship's satellite link, as a library for a daemon written in C.
SPEC.md says what it's for, and NOTES.md lists the rules that it has to keep.
