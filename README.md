# Library Updates by Courier

An HTTP service that plans what traveling drives carry to school libraries with no internet
connection. SPEC.md describes it, and NOTES.md lists its rules.
