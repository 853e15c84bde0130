# A Manual That Parses

An HTTP service that publishes an invented language's grammar and manual together. SPEC.md says
what it's for, and NOTES.md has its rules.
