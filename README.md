# Leaflet Walking Routes

A command that plans leaflet rounds for a few helpers. SPEC.md describes it.
