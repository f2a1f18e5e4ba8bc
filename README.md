# Herbarium imaging folder queue

A TCP server that hands specimen folders to imaging stations in taxonomic order. SPEC.md describes it.
