# Partial Session Record Stitcher
A collector that joins partial usage records from several mobile gateways into whole data sessions. SPEC.md is the brief, and NOTES.md has the rules.
