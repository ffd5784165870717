# turns
Hands out turns among weighted members, smoothly interleaved. SPEC.md says what it's to do, and
NOTES.md has the rules that must always hold.
