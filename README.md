# Generator Test Windows

An HTTP service that keeps a small hospital's generator tests within their minimum and maximum
spacing. SPEC.md is the brief, and NOTES.md has the rules.
